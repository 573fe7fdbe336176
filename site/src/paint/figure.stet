// Paints the whole customer, in one piece or in two.
import browser
import ../rules/anatomy { neck_y }
import ../rules/geometry { Point, point }
import ../rules/neck
import ../rules/shave { Shave }
import ./brush
import ./collar
import ./face
import ./ink { Pen }
import ./land
import ./locks
import ./tint { Tint }

// `ice` is the sheet that `land.prepare` made for this comet.
pub fn paint(
  pen: Pen,
  shave: Shave,
  ice: HTMLCanvasElement,
  clock: F64,
  tints: [Tint],
  is_in_sight: fn(Point) -> Bool,
) {
  land.paint(pen, ice)
  collar.paint_cracks(pen, neck.share_cracked(shave.damage))
  face.paint(pen, shave, clock)
  locks.paint_standing(pen, shave, clock, tints, is_in_sight)
}

// The head and the belly tumble away from each other as `apart` goes from 0 to 1.
pub fn paint_split(
  pen: Pen,
  shave: Shave,
  ice: HTMLCanvasElement,
  clock: F64,
  tints: [Tint],
  apart: F64,
) {
  for side in [-1.0, 1.0] {
    ink.placed(pen, point(0, 190.0 * side * apart), -0.22 * side * apart, () => {
      pen.save()
      clip_to_half(pen, side)
      land.paint(pen, ice)
      collar.paint_cracks(pen, 1)
      pen.restore()
      if side < 0.0 { face.paint(pen, shave, clock) }
      locks.paint_standing(pen, shave, clock, tints, root => (root.y - neck_y) * side > 0.0)
    })
  }
}

fn clip_to_half(pen: Pen, side: F64) {
  far = 2000.0
  pen.begin_path()
  brush.follow(
    pen,
    collar.fault()
      + [point(far, neck_y), point(far, far * side), point(-far, far * side), point(-far, neck_y)],
  )
  pen.clip()
}
