// The camera turns to keep the ground below the razor.
import math { pi }
import ../rules/anatomy
import ../rules/geometry { Point, angle_of, ease, mix, point, shortest_turn, turned }

// `center` is in the middle of the window, and a square of the window's area is `span` paces wide.
// At an angle of 0 the comet is upright.
pub data Camera { center: Point, angle: F64, span: F64 }

// It draws back as the razor climbs, and the horizon lurches while the spin is too fast.
pub fn chasing(razor: Point, dizziness: F64, clock: F64) -> Camera {
  (up, height) = (anatomy.up(razor), ease(-50, 650, anatomy.altitude(razor)))
  sway = (clock * 2.1).sin() + 0.4 * (clock * 4.7).sin() + 0.6 * dizziness.sign()
  lurch = 0.12 * ease(0.8, 2.5, dizziness.abs()) * sway
  Camera {
    center: razor + up * mix(-30, -390, height),
    angle: angle_of(up) + pi / 2.0 + lurch,
    span: mix(1250, 1850, height),
  }
}

// The whole comet is in view, to the right of the menu, or above it in a tall window.
pub fn beside_menu(window: Point) -> Camera {
  is_wide = window.x > window.y
  zoom = if is_wide { min(window.y / 2900.0, window.x / 4200.0) } else { window.y / 6400.0 }
  shift = if is_wide { point(-0.2 * window.x, 0) } else { point(0, 0.29 * window.y) }
  Camera {
    center: point(0, -60) + shift / zoom,
    angle: 0,
    span: (window.x * window.y).sqrt() / zoom,
  }
}

pub fn whole_comet(window: Point) -> Camera {
  zoom = min(window.y / 3300.0, window.x / 2200.0)
  Camera { center: point(0, 0), angle: 0, span: (window.x * window.y).sqrt() / zoom }
}

// `haste` is the time that has passed, in units of the time that the camera lags by.
pub fn Camera.ease_toward(edit self, goal: Camera, haste: F64) {
  share = 1.0 - (-haste).exp()
  @center = @center.mix(goal.center, share)
  @angle += shortest_turn(goal.angle - @angle) * share
  @span = mix(@span, goal.span, 1.0 - (-0.5 * haste).exp())
}

// Pixels to a pace.
pub fn Camera.zoom(self, window: Point) -> F64 { (window.x * window.y).sqrt() / @span }

pub fn Camera.on_screen(self, at: Point, window: Point) -> Point {
  window / 2.0 + turned(at - @center, -@angle) * @zoom(window)
}

test "the ground is straight below the razor on every side of the comet" {
  (razor, window) = (geometry.direction(F64(each(0..7))) * 1200.0, point(1280, 800))
  lens = chasing(razor, 0.5, 3)
  drop = lens.on_screen(anatomy.below(razor), window) - lens.on_screen(razor, window)
  expect drop.x.abs() < 0.001 and drop.y > 0.0
}

expect chasing(point(0, -1200), 2.5, 0.5).angle > 0.1
