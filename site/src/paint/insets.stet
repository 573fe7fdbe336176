// The two small round pictures: the customer's face, and a chart of the whole haircut.
import browser
import ../rules/anatomy { head }
import ../rules/geometry { Point, limited, point }
import ../rules/shave { Shave }
import ./brush
import ./face
import ./ink { Pen }
import ./land
import ./locks
import ./scene { Scene }

const pixels = 320.0

// These are in paces.
const chart_radius = 1750.0
const mark_radius = 105.0

fn look_at(pen: Pen, center: Point, angle: F64, span: F64) {
  ink.fresh_sheet(pen, point(pixels, pixels))
  pen.translate(pixels / 2.0, pixels / 2.0)
  pen.scale(pixels / span, pixels / span)
  pen.rotate(-angle)
  pen.translate(-center.x, -center.y)
}

pub fn paint_portrait(pen: Pen, shave: Shave, picture: Scene) {
  look_at(pen, head.center + point(0, 85), shave.dizziness().clamp(-3.0, 3.0) * -0.14, 700)
  face.paint(pen, shave, picture.clock)
}

// The chart is the same way up as the main picture. It leaves the cowlicks to be hunted for.
pub fn paint_chart(pen: Pen, shave: Shave, picture: Scene, ice: HTMLCanvasElement) {
  look_at(pen, point(0, 0), picture.camera.angle, 2.0 * chart_radius)
  sunward = shave.sunward()
  brush.dot(pen, sunward * chart_radius, 260, ink.gold.at(1))
  pen.stroke_style = ink.paper.toward(ink.midnight, 0.3).at(1)
  for lobe in anatomy.lobes {
    line(pen, lobe.center, lobe.center - sunward * 3000.0, 2.0 * lobe.radius)
  }

  land.paint(pen, ice)
  spin = shave.hair.spin()
  for index, follicle in shave.comet.follicles {
    lock = shave.hair.locks[index]
    if follicle.is_cowlick or lock.length == 0 { continue }
    pen.stroke_style = locks.tint_of(lock, spin, faded: picture.tints.get(index)).color().at(1)
    line(pen, follicle.root, follicle.stem(lock.length).to, 22)
  }

  // The razor can fly beyond the chart's rim, and its mark then waits there.
  mark = limited(shave.razor.position, chart_radius - mark_radius)
  brush.dot(pen, mark, mark_radius, ink.black.at(1))
  brush.dot(pen, mark, 55, ink.white.at(1))
}

fn line(pen: Pen, from: Point, to: Point, width: F64) {
  pen.line_width = width
  pen.begin_path()
  brush.follow(pen, [from, to])
  pen.stroke()
}
