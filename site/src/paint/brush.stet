// The marks that a brush can make.
import browser
import math { pi, tau }
import ../rules/geometry { Point, direction, point, to_the_right }
import ./ink { Ink, Pen }

// A number from 0 to 1 that looks random, but is the same on every frame.
pub fn scatter(index: Int, salt: Int) -> F64 {
  spread = fraction(F64(index) * 0.1031 + F64(salt) * 0.3719 + 0.17)
  stirred = spread * (spread + 33.33)
  fraction(stirred * stirred * 2.0)
}

pub fn fraction(value: F64) -> F64 { value - value.floor() }

// A smooth curve from the first corner to the last, which cuts the corners in between.
pub fn curve(corners: [(F64, F64)]) -> List<Point> {
  rounded(rounded(rounded(corners.map(((x, y)) => point(x, y)))))
}

fn rounded(path: [Point]) -> List<Point> {
  var smooth: List<Point> = [path[0]]
  for i in 1..path.size {
    smooth.push(path[i - 1].mix(path[i], 0.25))
    smooth.push(path[i - 1].mix(path[i], 0.75))
  }

  smooth.push(path[path.size - 1])
  smooth
}

// Adds a line through these points to the pen's path.
pub fn follow(pen: Pen, path: [Point]) {
  for i, at in path {
    if i == 0 { pen.move_to(at.x, at.y) } else { pen.line_to(at.x, at.y) }
  }
}

pub fn fill(pen: Pen, outline: [Point], color: Str) {
  pen.begin_path()
  follow(pen, outline)
  pen.fill_style = color
  pen.fill()
}

fn side_of(path: [Point], i: Int) -> Point {
  to_the_right(path[min(i + 1, path.size - 1)] - path[max(i - 1, 0)]).normalize_or_zero()
}

// A band along the path, whose width depends on the share of the path that's behind it.
pub fn ribbon(pen: Pen, path: [Point], color: Str, width: fn(F64) -> F64) {
  var outline = List.filled(2 * path.size, point(0, 0))
  for i, at in path {
    half = side_of(path, i) * (width(F64(i) / F64(path.size - 1)) / 2.0)
    outline[i] = at + half
    outline[outline.size - 1 - i] = at - half
  }

  fill(pen, outline, color)
}

// A loaded brush, which is pressed down early and lifted slowly.
pub fn wet(pen: Pen, path: [Point], width: F64, color: Str) {
  ribbon(pen, path, color, along => width * (0.08 + 2.4 * along.sqrt() * (1.0 - along)))
}

// A brush that's running out of ink, so that its bristles part and skip.
pub fn dry(pen: Pen, path: [Point], width: F64, color: Str, seed: Int) {
  bristles = (width / 2.2).to_int_clamped(3, 24)
  pen.stroke_style = color
  for bristle in 0..bristles {
    luck = seed * 31 + bristle
    offset = width * (F64(bristle) / F64(bristles - 1) - 0.5)
    lasts = (F64(path.size) * (0.55 + 0.55 * scatter(luck, 1))).to_int_clamped(0, path.size)
    pen.line_width = (0.5 + 1.7 * scatter(luck, 2)) * max(1.0, width / 60.0)
    pen.set_line_dash([20.0 + 110.0 * scatter(luck, 3), 3.0 + 12.0 * scatter(luck, 4), 7.0, 5.0])
    pen.begin_path()
    follow(
      pen,
      List.filled_by(
        lasts,
        i => path[i] + side_of(path, i) * (offset * (1.0 - 0.5 * F64(i) / F64(path.size))),
      ),
    )
    pen.stroke()
  }

  pen.set_line_dash(List<F64>())
}

pub fn dot(pen: Pen, at: Point, radius: F64, color: Str) {
  pen.begin_path()
  pen.arc(at.x, at.y, radius, 0, tau)
  pen.fill_style = color
  pen.fill()
}

// A puddle with a wandering edge.
pub fn blot(pen: Pen, at: Point, radius: F64, color: Str, seed: Int) {
  rim = List.filled_by(
    15,
    i => at + direction(F64(i) * tau / 14.0) * (radius * (0.65 + 0.6 * scatter(seed, i % 14))),
  )
  fill(pen, rounded(rounded(rim)), color)
}

// Ink dropped on wet paper, which fades to nothing at its edge.
pub fn bloom(pen: Pen, at: Point, radius: F64, color: Ink, strength: F64) {
  fade = pen.create_radial_gradient(at.x, at.y, 0, at.x, at.y, radius)
  fade.add_color_stop(0, color.at(strength))
  fade.add_color_stop(0.5, color.at(strength * 0.4))
  fade.add_color_stop(1, color.at(0))
  pen.fill_style = fade
  pen.fill_rect(at.x - radius, at.y - radius, 2.0 * radius, 2.0 * radius)
}

// Part of an ellipse, between two angles that are given in half turns.
pub fn arc(center: Point, radii: Point, from: F64, to: F64) -> List<Point> {
  List.filled_by(
    25,
    i => center + direction(pi * (from + (to - from) * F64(i) / 24.0)).times(radii),
  )
}
