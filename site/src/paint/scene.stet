// Puts together the picture that fills the window.
import browser
import ../rules/geometry { Point, ease, point, turned }
import ../rules/hair { Hair }
import ../rules/shave { Shave }
import ./barber
import ./camera { Camera }
import ./ink { Pen }
import ./figure
import ./locks
import ./sky
import ./tint { Tint }

// What a picture needs besides the shave itself. None of it affects the rules.
pub data Scene {
  camera: Camera,
  window: Point,
  // Seconds since the page opened, which keep the hair swaying while the shave is stopped.
  clock: F64 = 0.0,
  // Seconds since the shave's last tick.
  since_tick: F64 = 0.0,
  // The barber faces right at 1 and left at -1, and is turning round in between.
  facing: F64 = 1.0,
  // One for each lock, once there has been a frame.
  tints: List<Tint> = [],
}

// The picture is now of another moment, so nothing lingers from the last.
pub fn Scene.start_afresh(edit self) {
  @since_tick = 0.0
  @tints.clear()
}

pub fn Scene.fade_locks(edit self, hair: Hair, seconds: F64) {
  spin = hair.spin()
  @tints = List.filled_by(
    hair.locks.size,
    i => (@tints.get(i) else Tint {}).after(hair.locks[i].role(spin), seconds),
  )
}

// The razor is drawn between ticks, so that it moves smoothly at any frame rate.
pub fn Scene.rider(self, shave: Shave) -> Point {
  shave.razor.position + shave.razor.velocity * min(@since_tick, 0.02)
}

pub fn Scene.turn_barber(edit self, velocity: Point, seconds: F64) {
  sideways = turned(velocity, -@camera.angle).x
  way = if sideways.abs() > 120.0 { sideways } else { @facing }
  @facing = (@facing + (seconds * 12.0).copysign(way)).clamp(-1.0, 1.0)
}

pub fn Scene.paint(self, pen: Pen, shave: Shave, ice: HTMLCanvasElement, is_folded: Bool) {
  zoom = @camera.zoom(@window)
  ink.placed(pen, @window / 2.0, -@camera.angle, () => {
    pen.scale(zoom, zoom)
    pen.translate(-@camera.center.x, -@camera.center.y)
    pen.global_alpha = 1.0 - @apart(shave)
    sky.paint_night(pen, shave.sunward())
    pen.global_alpha = 1
    sky.paint_stars(pen, shave.sunward(), shave.turn, shave.turning_speed())
    @paint_customer(pen, shave, ice)
    locks.paint_clippings(pen, shave, shave.seconds() + @since_tick)
    @paint_barber(pen, shave, is_folded)
  })

  // The sun goes behind everything, but comes last so that the night can't rub it out.
  pen.global_composite_operation = :destination_over
  @paint_sun(pen, shave)
  pen.global_composite_operation = :source_over
}

// How far a broken comet's halves have drifted, from 0 to 1.
fn Scene.apart(self, shave: Shave) -> F64 {
  if shave.outcome() == :split { ease(0, 3, @since_tick) } else { 0.0 }
}

fn Scene.paint_customer(self, pen: Pen, shave: Shave, ice: HTMLCanvasElement) {
  if shave.outcome() == :split {
    figure.paint_split(pen, shave, ice, @clock, @tints, @apart(shave))
  } else {
    sight = @window.length() / 2.0 / @camera.zoom(@window) + 300.0
    figure.paint(pen, shave, ice, @clock, @tints, root => (root - @camera.center).length() < sight)
  }
}

// The sun is too far off to have a place in the comet's frame, so it keeps to the window's edge.
fn Scene.paint_sun(self, pen: Pen, shave: Shave) {
  toward = turned(shave.sunward(), -@camera.angle)
  comet = @camera.on_screen(point(0, 0), @window)
  middle = (@window / 2.0).mix(comet, ease(2000, 3000, @camera.span))
  at = middle + toward * (0.44 / toward.over(@window).length())
  sky.paint_sun(pen, at, min(@window.x, @window.y) * (0.02 + 0.1 * shave.warmth()))
}

fn Scene.paint_barber(self, pen: Pen, shave: Shave, is_folded: Bool) {
  dive = turned(shave.razor.velocity, -@camera.angle).y / 1100.0
  ink.placed(pen, @rider(shave), @camera.angle + dive * @facing, () => {
    pen.scale(max(@facing.abs(), 0.2).copysign(@facing), 1)
    barber.paint(pen, shave.razor, is_folded, @clock)
  })
}
