// Paints what's round the customer's neck: a barber's bib, and the cracks.
import browser
import ../rules/anatomy { neck_y }
import ../rules/geometry { Point, direction, point }
import ./brush { curve, scatter }
import ./ink { Pen, black }

pub fn paint_bib(pen: Pen) {
  ink.placed(pen, point(0, neck_y + 85.0), 0, () => {
    for side in [1.0, -1.0] {
      pen.scale(side, 1)
      band = curve([(215.0, -25.0), (120.0, 30.0), (-10.0, 34.0)])
      hem = curve([(170.0, 5.0), (160.0, 190.0), (90.0, 340.0), (-12.0, 370.0)])
      brush.fill(pen, hem + band.reversed(), ink.white.at(0.85))
      for x in [28.0, 78.0, 124.0] {
        fold = curve([(x, 45.0), (x, 180.0), (x * 0.7, 370.0 - x * 0.6)])
        brush.dry(pen, fold, 20, black.at(0.4), x.to_int_clamped())
      }

      brush.wet(pen, hem, 11, black.at(0.9))
      brush.wet(pen, band, 20, black.at(0.9))
    }
  })
}

// The jagged line along which the neck would part, from left to right.
pub fn fault() -> List<Point> {
  List.filled_by(25, i => point(F64(i - 12) * 19.0, neck_y + (scatter(i, 1) - 0.5) * 40.0))
}

// A crack creeps in from each side, and the two meet when the share reaches 1.
pub fn paint_cracks(pen: Pen, share: F64) {
  if share == 0.0 { return }
  steps = (2.0 + 11.0 * share).to_int_clamped(2, 13)
  for side, path in [fault(), fault().reversed()] {
    brush.bloom(pen, path[steps - 1], 130, ink.vermilion, 0.5 * share.sqrt())
    brush.dry(pen, path[..steps], 20.0 + 36.0 * share, black.at(0.85), side)
    brush.wet(pen, path[..steps], 8.0 + 16.0 * share, black.at(1))
    for step in 0..steps { paint_branch(pen, path[step], steps - step, step * 2 + side) }
  }
}

fn paint_branch(pen: Pen, from: Point, age: Int, seed: Int) {
  way = direction((if seed % 4 < 2 { -1.57 } else { 1.57 }) + scatter(seed, 2) - 0.5)
  branch = List.filled_by(
    min(age + 1, 4 + seed % 7),
    i => from + way * (F64(i) * 18.0) + point(scatter(seed, i) * 20.0 - 10.0, 0),
  )
  brush.dry(pen, branch, 11, black.at(0.75), seed)
  brush.wet(pen, branch, 4, black.at(0.85))
}
