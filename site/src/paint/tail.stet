// Paints the finished tail as a hand scroll.
import browser
import math { pi }
import ../rules/geometry { Point, direction, ease, mix, point }
import ../rules/hair { Clipping }
import ../rules/orbit
import ../rules/scroll { Scroll, Stroke }
import ../rules/shave { Shave }
import ./brush { scatter }
import ./figure
import ./ink { Pen, black }
import ./locks
import ./sky

const height = 640.0

// The left margin holds the title and the tips of the first strokes, and the right the whole
// of the mirror, whose rim could otherwise hide a young cowlick's stroke.
const left_margin = 800.0
const right_margin = 570.0

fn x_of(place: Int) -> F64 { left_margin + F64(place) / F64(scroll.per_pixel) }

pub fn size_for(shave: Shave) -> Point {
  point(x_of(Scroll(shave.hair.tail).length) + right_margin, height)
}

// The canvas gets `sharpness` pixels across each of the scroll's.
pub fn paint(pen: Pen, shave: Shave, ice: HTMLCanvasElement, is_retouched: Bool, sharpness: F64) {
  // The brush makes one stroke for each clipping, in the order of cutting, and no other. Each is
  // given the place that the layout has for it.
  claim paint_stroke.calls.size == shave.hair.tail.size
  claim before paint_stroke(_, _, _, stroke) {
    shave.hair.tail.get(paint_stroke.calls.size) == stroke.clipping
      and Scroll(shave.hair.tail).strokes.get(paint_stroke.calls.size) == stroke
  }

  // So it does with their vapour, which is all laid first, so that it can't wash a stroke out.
  claim paint_vapour.calls.size == shave.hair.tail.size
  claim before paint_vapour(_, _, _, stroke) {
    shave.hair.tail.get(paint_vapour.calls.size) == stroke.clipping
      and Scroll(shave.hair.tail).strokes.get(paint_vapour.calls.size) == stroke
      and paint_stroke never called
  }

  (layout, size) = (Scroll(shave.hair.tail), size_for(shave))
  ink.fresh_sheet(pen, size * sharpness)
  pen.scale(sharpness, sharpness)
  paint_paper(pen, size)
  paint_sun(pen, shave, layout)
  for stroke in layout.strokes { paint_bleed(pen, layout, stroke) }
  for stroke in layout.strokes { paint_vapour(pen, shave, layout, stroke) }
  for stroke in layout.strokes { paint_stroke(pen, shave, layout, stroke) }
  ink.placed(pen, point(size.x - 310.0, 285), 0, () => paint_mirror(pen, shave, ice))
  paint_title(pen, shave)
  if is_retouched { paint_retouched(pen) }
  paint_mounting(pen, size)
}

// The tail meanders and fans out as it leaves the comet. Locks that grew side by side have lanes
// side by side, so each pass of the razor shows as one sweep across the tail.
fn lane_at(behind: F64, clipping: Clipping) -> F64 {
  spread = ease(-200, 1100, behind)
  middle = 315.0 + 75.0 * spread * (behind / 330.0).sin()
  middle + mix(45, 165, spread) * (F64(clipping.lock) * 0.43 + F64(clipping.tick) * 0.008).sin()
}

// Where a stroke starts, and the angle that it leaves at.
pub fn pose_of(layout: Scroll, stroke: Stroke) -> (Point, F64) {
  behind = x_of(layout.length) - x_of(stroke.place)
  y = lane_at(behind, stroke.clipping)
  slope = (lane_at(behind + 260.0, stroke.clipping) - y) / 260.0
  (point(x_of(stroke.place), y), pi - slope + 0.1 * (scatter(stroke.clipping.tick, 1) - 0.5))
}

// Each stroke bleeds into the damp paper, and less so where they're crowded.
fn paint_bleed(pen: Pen, layout: Scroll, stroke: Stroke) {
  (at, angle) = pose_of(layout, stroke)
  radius = 40.0 + F64(stroke.clipping.length) / 450.0
  strength = min(0.11, 14.0 / F64(layout.strokes.size))
  ink.placed(pen, at, angle, () => {
    pen.scale(3, 0.8)
    brush.bloom(pen, point(radius * 0.5, 0), radius, ink.midnight, strength)
  })
}

fn paint_vapour(pen: Pen, shave: Shave, layout: Scroll, stroke: Stroke) {
  wisp = locks.wisp_of(stroke.clipping, shave.comet.follicles)
  along_stroke(pen, layout, stroke, () => {
    wisp.paint_vapour(pen)
    wisp.paint_bristles(pen)
  })
}

fn paint_stroke(pen: Pen, shave: Shave, layout: Scroll, stroke: Stroke) {
  wisp = locks.wisp_of(stroke.clipping, shave.comet.follicles)
  along_stroke(pen, layout, stroke, () => wisp.paint_strands(pen))
}

fn along_stroke(pen: Pen, layout: Scroll, stroke: Stroke, paint_wisp: fn()) {
  (at, angle) = pose_of(layout, stroke)
  ink.placed(pen, at, angle, () => {
    pen.scale(1.25, 1)
    paint_wisp()
  })
}

// The sun hangs over the part of the tail that was cut as the comet passed it.
fn paint_sun(pen: Pen, shave: Shave, layout: Scroll) {
  if shave.progress() < orbit.perihelion { return }
  nearest = orbit.perihelion * F64(shave.comet.last_tick())
  place =
    layout.strokes.first_where(it => F64(it.clipping.tick) >= nearest)?.place else layout.length
  sky.paint_sun(pen, point(x_of(place) - 100.0, 150), 80)
}

fn paint_mirror(pen: Pen, shave: Shave, ice: HTMLCanvasElement) {
  rim = brush.arc(point(0, 0), point(228, 228), 0.3, 1.3)
    + brush.arc(point(0, 0), point(230, 230), 1.34, 2.4)
  handle = List.filled_by(9, i => direction(0.87) * (228.0 + 20.0 * F64(i)))
  brush.ribbon(pen, handle, black.at(0.92), along => 20.0 + 18.0 * along)
  brush.dot(pen, handle[8], 19, black.at(1))
  brush.dot(pen, point(0, 0), 228, ink.white.at(1))
  brush.wet(pen, rim, 17, black.at(0.92))
  for i in 0..40 {
    bead = direction(F64(i) * pi / 20.0) * 237.0
    brush.blot(pen, bead, 13, black.at(0.92), i)
    brush.dot(pen, bead, 4, ink.gold.at(1))
  }

  pen.rotate(0.2)
  pen.image_smoothing_quality = :high
  if shave.outcome() == :split {
    pen.scale(0.13, 0.13)
    figure.paint_split(pen, shave, ice, 0, [], 1)
  } else {
    pen.scale(0.16, 0.16)
    figure.paint(pen, shave, ice, 0, [], _ => true)
  }
}

fn paint_paper(pen: Pen, size: Point) {
  pen.fill_style = ink.paper.at(1)
  pen.fill_rect(0, 0, size.x, size.y)
  pen.fill_style = ink.gray.at(0.06)
  for i in 0..6000 {
    pen.fill_rect(size.x * scatter(i, 1), size.y * scatter(i, 2), 1.0 + 9.0 * scatter(i, 3), 1)
  }
}

fn paint_title(pen: Pen, shave: Shave) {
  pen.fill_style = black.at(0.9)
  pen.font = "italic 28px {ink.typeface}"
  pen.fill_text("The tail of", 80, 245)
  pen.fill_text("in {shave.hair.tail.size.with_noun("stroke", "strokes")}", 80, 340)
  pen.font = "bold 44px {ink.typeface}"
  pen.fill_text(shave.comet.customer.name, 78, 298, 290)

  // The shop's seal is a curl.
  pen.fill_style = ink.vermilion.at(0.9)
  pen.fill_rect(82, 368, 54, 54)
  curl = List.filled_by(30, i => point(109, 395) + direction(F64(i) * 0.45) * (22.0 - F64(i) * 0.7))
  brush.wet(pen, curl, 5, ink.paper.at(1))
}

// This goes beside the seal.
fn paint_retouched(pen: Pen) {
  pen.fill_style = ink.vermilion.at(1)
  pen.font = "bold 36px {ink.typeface}"
  pen.fill_text("Retouched", 152, 408, 210)
}

fn paint_mounting(pen: Pen, size: Point) {
  pen.line_join = :miter
  for (width, color) in [
    (44, ink.gold.toward(black, 0.2)),
    (38, ink.indigo.toward(ink.gray, 0.65)),
  ] {
    pen.line_width = width
    pen.stroke_style = color.at(1)
    pen.stroke_rect(14, 0, size.x - 28.0, size.y)
  }

  pen.fill_style = ink.vermilion.toward(black, 0.55).at(1)
  for x in [0.0, size.x - 18.0] { pen.fill_rect(x, 0, 18, size.y) }
}
