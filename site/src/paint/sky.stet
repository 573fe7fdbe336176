// Paints the sun, the stars, and the night that trails behind the comet.
import browser
import ../rules/anatomy { belly, head }
import ../rules/geometry { Point, angle_of, direction, mix, point, turned }
import ./brush { scatter }
import ./ink { Pen }

const night_length = 3800.0
const twilight = 90.0

pub fn paint_sun(pen: Pen, at: Point, radius: F64) {
  brush.bloom(pen, at, radius * 4.5, ink.gold, 0.42)
  brush.dot(pen, at, radius, ink.gold.at(0.85))
  ring = brush.arc(at, point(1.06, 1.06) * radius, -0.7, 1.2)
  brush.dry(pen, ring, radius * 0.28, ink.gold.toward(ink.vermilion, 0.25).at(0.6), 3)
}

// The night is a dark wash over just the places that `anatomy.is_day` leaves out.
pub fn paint_night(pen: Pen, sunward: Point) {
  angle = angle_of(-sunward)
  (first, second) = (turned(head.center, -angle), turned(belly.center, -angle))
  top = min(first.y - head.radius, second.y - belly.radius) - twilight
  bottom = max(first.y + head.radius, second.y + belly.radius) + twilight
  ink.placed(pen, point(0, 0), angle, () => {
    wash = pen.create_linear_gradient(0, top, 0, bottom)
    for (inset, strength) in [(0.0, 0.0), (0.6, 0.1), (1.5, 0.55), (2.4, 0.74), (5.0, 0.84)] {
      share = inset * twilight / (bottom - top)
      wash.add_color_stop(share, ink.midnight.at(strength))
      wash.add_color_stop(1.0 - share, ink.midnight.at(strength))
    }

    // The wash begins inside the ice, at the lobes that cast its two edges.
    upper = if first.y - head.radius < second.y - belly.radius { first } else { second }
    lower = if first.y + head.radius > second.y + belly.radius { first } else { second }
    pen.begin_path()
    brush.follow(pen, [
      point(upper.x, top),
      point(night_length, top),
      point(night_length, bottom),
      point(lower.x, bottom),
      lower,
      upper,
    ])

    // Either lobe's shadow may fall across the neck, short of where that wash begins.
    for (center, radius) in [(first, head.radius), (second, belly.radius)] {
      pen.rect(center.x, center.y - radius, night_length - center.x, 2.0 * radius)
    }

    pen.fill_style = wash
    pen.fill()
    paint_dusk(pen, point(upper.x, top + twilight), 1)
    paint_dusk(pen, point(lower.x, bottom - twilight), 2)
    paint_water_marks(pen, top + 260.0, bottom - 260.0)

    // Some ink is lifted off again, so that the wash has no hard edge at either end.
    pen.global_composite_operation = :destination_out
    brush.bloom(pen, point(upper.x, top + 1.5 * twilight), 230, ink.black, 1)
    brush.bloom(pen, point(lower.x, bottom - 1.5 * twilight), 230, ink.black, 1)
    thin_out(pen, top, bottom)
  })
}

fn paint_water_marks(pen: Pen, top: F64, bottom: F64) {
  pen.save()
  pen.scale(3, 1)
  for i in 0..8 {
    at = point(330.0 + 600.0 * scatter(i, 7), mix(top, bottom, F64(i) / 7.0))
    brush.bloom(pen, at, 90.0 + 130.0 * scatter(i, 8), ink.white.toward(ink.indigo, 0.45), 0.16)
  }

  pen.restore()
}

// The brush runs out of ink, but only well beyond where the razor can go.
fn thin_out(pen: Pen, top: F64, bottom: F64) {
  fade = pen.create_linear_gradient(2000, 0, night_length - 50.0, 0)
  fade.add_color_stop(0, ink.black.at(0))
  fade.add_color_stop(1, ink.black.at(1))
  pen.fill_style = fade
  pen.fill_rect(2000, top - 50.0, night_length, bottom - top + 100.0)
}

// The wash's edges show the bristles of the wide brush that laid it.
fn paint_dusk(pen: Pen, start: Point, seed: Int) {
  for i in 0..22 {
    from = start + point(1500.0 * scatter(i, seed).powi(2), (scatter(i, seed + 2) - 0.5) * 150.0)
    streak =
      List.filled_by(6, n => from + point(F64(n) * (120.0 + 300.0 * scatter(i, seed + 4)), 0))
    brush.wet(pen, streak, 2.0 + 22.0 * scatter(i, seed + 6).powi(3), ink.midnight.at(0.17))
  }
}

// The stars hold still while the comet turns, so they wheel past faster as the spin grows.
pub fn paint_stars(pen: Pen, sunward: Point, turn: F64, turning_speed: F64) {
  for i in 0..520 {
    at = direction(F64(i) * 2.39996 - turn) * (500.0 + 2300.0 * scatter(i, 1))
    is_day = anatomy.is_day(at, sunward)
    if is_day and i % 3 != 0 { continue }
    pen.stroke_style = if is_day { day_star } else { night_star }
    pen.line_width = 1.5 + 3.5 * scatter(i, 2).powi(3)
    pen.begin_path()
    brush.follow(pen, [at, turned(at, 0.0002 + turning_speed * turning_speed.abs() * 0.2)])
    pen.stroke()
  }
}

const day_star = ink.gray.at(0.28)
const night_star = ink.white.at(0.9)
