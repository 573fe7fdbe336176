// Paints the barber, riding an open razor. Both face along the x axis, with the blade at the
// origin.
import browser
import ../rules/geometry { ease, point }
import ../rules/razor { Razor }
import ./brush { curve }
import ./ink { Pen, black }

pub fn paint(pen: Pen, blade: Razor, is_folded: Bool, clock: F64) {
  // A glow keeps him in sight against the night and the black cliffs.
  brush.bloom(pen, point(-10, -22), 115, ink.white, 0.85)
  brush.bloom(pen, point(10, 0), 75, ink.gold, ease(0.5, 1, blade.heat))
  ink.placed(
    pen,
    point(-26, -9),
    if is_folded or blade.is_overheated { -2.75 } else { 0.0 },
    () => paint_blade(pen, blade.heat),
  )
  handle = curve([(-20.0, -8.0), (-52.0, -10.0), (-88.0, -32.0)])
  brush.ribbon(pen, handle, black.at(1), along => 8.0 + 22.0 * along * (1.0 - along) + 3.0 * along)
  brush.dot(pen, point(-26, -9), 2.4, ink.gold.at(1))
  brush.dot(pen, point(-81, -28), 2.0, ink.gold.at(1))

  speed = min(blade.velocity.length() / razor.top_speed, 1.0)
  ink.placed(pen, point(-22, -13), 0.25 * speed, () => paint_rider(pen, speed, clock))
}

fn paint_blade(pen: Pen, heat: F64) {
  steel = [
    point(0, -3), point(66, -4), point(71, 3), point(67, 15), point(17, 14), point(12, 4),
    point(0, 3),
  ]
  brush.fill(
    pen,
    steel,
    ink.white.toward(ink.gold.toward(ink.vermilion, 0.4), ease(0.4, 1, heat)).at(1),
  )
  pen.close_path()
  pen.line_width = 1.6
  pen.stroke_style = black.at(1)
  pen.stroke()
  brush.wet(pen, curve([(68.0, -3.0), (30.0, -2.0), (-4.0, -1.0)]), 6, black.at(1))
  brush.wet(pen, curve([(19.0, 7.0), (40.0, 6.0), (66.0, 7.0)]), 4, ink.gray.at(0.4))
}

fn paint_rider(pen: Pen, speed: F64, clock: F64) {
  (flutter, trail) = ((clock * 11.0).sin() * (2.0 + 6.0 * speed), 24.0 + 34.0 * speed)
  scarf = curve([
    (4.0, -34.0),
    (-trail * 0.4, -35.0 + flutter),
    (-trail * 0.7, -33.0 - flutter),
    (-trail, -24.0 - 8.0 * speed + flutter),
  ])
  brush.wet(pen, scarf, 7, ink.gold.toward(ink.vermilion, 0.15).at(1))
  brush.wet(pen, curve([(0.0, -19.0), (14.0, -13.0), (13.0, -2.0)]), 8, black.at(1))
  brush.wet(pen, curve([(0.0, -19.0), (-4.0, -8.0), (-13.0, 3.0)]), 8, black.at(1))
  brush.wet(pen, curve([(-3.0, -11.0), (-2.0, -25.0), (5.0, -39.0)]), 18, black.at(1))
  brush.wet(pen, curve([(1.0, -31.0), (13.0, -24.0), (26.0, -29.0)]), 7, black.at(1))
  brush.dot(pen, point(6, -40), 6.5, black.at(1))
  brush.dot(pen, point(7, -40), 5, ink.white.at(1))
  brush.fill(pen, [point(-14, -41), point(5, -54), point(26, -43)], black.at(1))
}
