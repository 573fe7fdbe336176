// Paints a comet's ice. That takes thousands of strokes, so it's done once, on a sheet of its own.
import browser
import ../rules/anatomy { Lobe, belly, head }
import ../rules/geometry { Point, direction, point, turned }
import ../rules/landforms { Cave }
import ../rules/terrain { Terrain }
import ./brush { scatter }
import ./collar
import ./contours
import ./ink { Pen, black }

const size = terrain.node(terrain.columns - 1, terrain.rows - 1) - terrain.corner
const pixels_per_pace = 1.2

pub fn prepare(ground: Terrain) -> HTMLCanvasElement? {
  sheet = try document.create_element("canvas").as<HTMLCanvasElement>()
  pen = try sheet.get_context("2d")
  ink.fresh_sheet(pen, size * pixels_per_pace)
  pen.scale(pixels_per_pace, pixels_per_pace)
  pen.translate(-terrain.corner.x, -terrain.corner.y)

  outline = contours.at_depth(ground, 0)
  for lobe in anatomy.lobes { paint_far_peaks(pen, lobe) }
  for cave in ground.caves { paint_cave_wall(pen, cave) }
  paint_frost(pen, outline)
  paint_ice(pen, ground, outline)
  for path in outline { paint_edge(pen, ground, path) }
  sheet
}

// Lays a prepared sheet down in the comet's frame.
pub fn paint(pen: Pen, sheet: HTMLCanvasElement) {
  pen.draw_image(sheet, terrain.corner.x, terrain.corner.y, size.x, size.y)
}

fn paint_far_peaks(pen: Pen, lobe: Lobe) {
  for i in 0..26 {
    angle = lobe.angle_at((F64(i) + scatter(i, 1)) / 26.0)
    (height, width) = (70.0 + 150.0 * scatter(i, 2).powi(2), 70.0 + 70.0 * scatter(i, 3))
    ink.placed(pen, lobe.at(angle, -20), angle, () => {
      mist = pen.create_linear_gradient(0, 0, height, 0)
      mist.add_color_stop(0, ink.gray.at(0))
      mist.add_color_stop(1, ink.gray.at(0.13))
      pen.fill_style = mist
      pen.begin_path()
      shoulder = (height * 0.6, -width * 0.35)
      brush.follow(pen, brush.curve([
        (0.0, -width),
        (height * 0.6, -width * 0.6),
        shoulder,
        (height * 1.2, 0.0),
        (height * 0.7, width * 0.4),
        (0.0, width),
      ]))
      pen.fill()
    })
  }
}

fn paint_cave_wall(pen: Pen, cave: Cave) {
  for leg in 2..cave.path.size {
    for step in 1..=6 {
      at = cave.path[leg - 1].mix(cave.path[leg], F64(step) / 6.0)
      brush.bloom(pen, at, 115, ink.paper.toward(ink.gray, 0.2), 0.9)
    }
  }

  brush.dot(pen, cave.chamber, 112, ink.paper.toward(ink.gray, 0.2).at(1))
  brush.bloom(pen, cave.chamber, 110, ink.white, 0.8)
}

// A pale rim sets the black skyline off from the night.
fn paint_frost(pen: Pen, outline: [List<Point>]) {
  pen.begin_path()
  for path in outline { brush.follow(pen, path) }
  pen.stroke_style = ink.paper.at(0.16)
  for width in [12, 26, 46, 76] {
    pen.line_width = width
    pen.stroke()
  }
}

fn paint_ice(pen: Pen, ground: Terrain, outline: [List<Point>]) {
  pen.save()
  pen.begin_path()
  for path in outline { brush.follow(pen, path) }
  pen.fill_style = ink.paper.toward(ink.white, 0.5).at(1)
  pen.fill()
  pen.clip()
  for path in outline { paint_washes(pen, ground, path) }
  for depth in [38.0, 85.0, 140.0] {
    for path in contours.at_depth(ground, depth) { paint_ridges(pen, path, 1.0 - depth / 190.0) }
  }

  for path in outline { paint_axe_cuts(pen, ground, path) }
  paint_pockmarks(pen, ground)
  collar.paint_bib(pen)
  pen.restore()
}

// The ink pools along the edge, and thins toward the middle to leave the face clear.
fn paint_washes(pen: Pen, ground: Terrain, path: [Point]) {
  for i in 0..path.size by 3 {
    (at, wetness) = (path[i], 0.12 + 1.2 * scatter(i / 15, 1).powi(2))
    inland = at - ground.outward(at) * (70.0 * scatter(i, 2))
    brush.bloom(pen, at, 70.0 + 150.0 * scatter(i, 3), black, 0.06 * wetness)
    brush.blot(pen, inland, 25.0 + 60.0 * scatter(i, 4), black.at(0.13 * wetness), i)
    brush.bloom(pen, at, 25.0 + 40.0 * scatter(i, 5), black, 0.5 * wetness)
  }
}

fn paint_ridges(pen: Pen, path: [Point], weight: F64) {
  for start in 0..path.size - 6 by 19 {
    luck = start + path.size
    ridge = path[start..min(start + 8 + luck % 13, path.size)]
    if scatter(luck, 1) > weight + 0.2 or (ridge[0] - head.center).length() < 300.0 { continue }
    brush.wet(pen, ridge, 46, black.at(0.16 * weight))
    brush.dry(pen, ridge, 22, black.at(0.55 * weight), luck)
    brush.wet(pen, ridge, 9.0 * weight, black.at(0.85))
  }
}

// These are made with the side of the brush, dragged down from the skyline.
fn paint_axe_cuts(pen: Pen, ground: Terrain, path: [Point]) {
  for i in 0..path.size by 2 {
    if scatter(i / 10, 6) < 0.4 { continue }
    inward = -(ground.outward(path[i]) * 1.5 + anatomy.up(path[i])).normalize_or_zero()
    step = turned(inward, 0.45) * (5.0 + 15.0 * scatter(i, 7).powi(2))
    cut = List.filled_by(8, n => path[i] + turned(step, -0.05 * F64(n)) * F64(n))
    brush.dry(pen, cut, 10.0 + 22.0 * scatter(i, 8), black.at(0.55), i)
    if i % 3 == 0 { brush.wet(pen, cut[..6], 16, black.at(0.7)) }
  }
}

fn paint_pockmarks(pen: Pen, ground: Terrain) {
  for i in 0..34 {
    lobe = if i % 3 == 0 { belly } else { head }
    angle = lobe.angle_at(F64(i) / 33.0)
    (at, radius) = (lobe.at(angle, -120.0 - 130.0 * scatter(i, 1)), 14.0 + 34.0 * scatter(i, 2))
    if ground.clearance(at) > -radius - 30.0 { continue }
    ink.placed(pen, at, angle, () => {
      (middle, radii) = (point(0, 0), point(radius * 0.55, radius))
      brush.fill(pen, brush.arc(middle, radii, 0, 2), black.at(0.2))
      brush.wet(pen, brush.arc(middle, radii, -0.6, 0.65), radius * 0.3, black.at(0.85))
      brush.wet(pen, brush.arc(middle, radii, 0.7, 1.4), 3, black.at(0.7))
    })
  }
}

// The skyline is a chain of overlapping strokes, each with its own weight, and dotted with moss.
fn paint_edge(pen: Pen, ground: Terrain, path: [Point]) {
  for start in 0..path.size by 9 {
    width = 6.0 + 20.0 * scatter(start, 1).powi(2)
    stroke = List
      .filled_by(16, n => path[(start + n) % path.size])
      .map(at => at - ground.outward(at) * (width * 0.25))
    brush.wet(pen, stroke, width + 9.0, black.at(0.14))
    brush.wet(pen, stroke, width, black.at(0.94))
  }

  for i, at in path {
    if scatter(i / 5, 2) < 0.8 { continue }
    nearby = at + direction(7.0 * scatter(i, 3)) * 15.0
    brush.blot(pen, nearby, 1.5 + 5.0 * scatter(i, 4), black.at(0.9), i)
  }
}
