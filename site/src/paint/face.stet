// Paints the customer's face, which shows how the shave is going.
import browser
import ../rules/anatomy { head }
import ../rules/customers { Looks }
import ../rules/geometry { Point, direction, ease, limited, mix, point }
import ../rules/neck
import ../rules/shave { Shave }
import ./brush { arc, curve }
import ./ink { Pen, black }

// From 0 for delight to 1 for terror.
fn worry_of(shave: Shave) -> F64 {
  match shave.outcome() {
    some(:saved) => 0.0
    some(:split) => 1.0
    none => 0.45
      + 0.37 * ease(0.4, 1.5, shave.dizziness().abs())
      + 0.18 * neck.share_cracked(shave.damage)
  }
}

pub fn paint(pen: Pen, shave: Shave, clock: F64) {
  // The brows and the mouth are always painted, and with just that much worry.
  claim paint_brow called and paint_mouth called
  claim before paint_brow(_, shown) { identical(shown, worry_of(shave)) }
  claim before paint_mouth(_, shown, _) { identical(shown, worry_of(shave)) }

  worry = worry_of(shave)
  gaze = limited((shave.razor.position - head.center) * 0.05, 21)
  ink.placed(pen, head.center + point(0, 55), 0, () => {
    pen.scale(1.1, 1.1)

    // The right half is painted twice, once in a mirror.
    for side in [1.0, -1.0] {
      pen.scale(side, 1)
      brush.bloom(pen, point(165, 85), 95, ink.vermilion, 0.34 - 0.2 * worry)
      if worry == 0.0 or brush.fraction(clock / 4.3) > 0.97 {
        brush.wet(pen, curve([(58.0, -25.0), (115.0, -85.0), (178.0, -20.0)]), 20, black.at(0.92))
      } else {
        paint_open_eye(pen, worry)
        if shave.dizziness().abs() > 1.7 {
          paint_giddy_pupil(pen, clock)
        } else {
          paint_pupil(pen, gaze.times(point(side, 1)), worry)
        }
      }

      paint_brow(pen, worry)
      paint_looks(pen, shave.comet.customer.looks)
    }

    brush.wet(
      pen,
      curve([(-6.0, -10.0), (10.0, 35.0), (52.0, 78.0), (5.0, 100.0), (-28.0, 88.0)]),
      13,
      black.at(0.85),
    )
    paint_mouth(pen, worry, clock)
    paint_sweat(pen, worry, clock)
  })
}

const eye = point(116, -42)

fn paint_open_eye(pen: Pen, worry: F64) {
  radii = point(60, mix(38, 66, worry))
  brush.bloom(pen, eye + point(0, 16), 100, black, 0.25)
  brush.fill(pen, arc(eye, radii, 0, 2), ink.white.at(1))
  brush.wet(pen, arc(eye, radii, 0.92, 2.12), 16, black.at(0.95))
  brush.wet(pen, arc(eye, radii, 0.1, 0.9), 6, black.at(0.8))
  brush.wet(pen, arc(eye, radii * 1.35, 0.25, 0.7), 5, black.at(0.6 * worry))
}

fn paint_pupil(pen: Pen, gaze: Point, worry: F64) {
  brush.dot(pen, eye + gaze, mix(27, 14, worry), black.at(1))
  brush.dot(pen, eye + gaze + point(0, -7), 5, ink.white.at(1))
}

fn paint_giddy_pupil(pen: Pen, clock: F64) {
  spiral = List.filled_by(32, i => eye + direction(F64(i) * 0.45 - clock * 5.0) * (F64(i) * 1.5))
  brush.wet(pen, spiral, 10, black.at(1))
}

fn paint_brow(pen: Pen, worry: F64) {
  brow = curve([(40.0, mix(-112, -205, worry)), (110.0, mix(-160, -135, worry)), (215.0, -100.0)])
  brush.wet(pen, brow, 27, black.at(0.88))
  brush.dry(pen, brow, 44, black.at(0.7), 5)
}

fn paint_looks(pen: Pen, looks: Looks) {
  match looks {
    :freckles => for i in 0..7 {
      brush.blot(
        pen,
        point(165, 80) + direction(F64(i) * 2.4) * (F64(i) * 7.0),
        5.5,
        black.at(0.55),
        i,
      )
    }
    :lashes => for i in 0..4 {
      way = direction(-1.3 + 0.35 * F64(i))
      brush.wet(pen, List.filled_by(5, n => eye + way * (50.0 + 11.0 * F64(n))), 9, black.at(0.9))
    }
    :spectacles => {
      brush.ribbon(pen, arc(eye, point(88, 84), 1, 3), black.at(0.85), along => 10.0 - 5.0 * along)
      brush.wet(pen, curve([(-8.0, -64.0), (15.0, -62.0), (34.0, -48.0)]), 9, black.at(0.85))
    }
    :pearls => for at in arc(point(0, 250), point(190, 125), 0.1, 0.5)
        .chunks(4)
        .list()
        .map(run => run[0]) {
      brush.dot(pen, at, 18, black.at(0.85))
      brush.dot(pen, at - point(0, 2), 14, ink.white.at(1))
    }
    :whiskers => {
      whisker = curve([(6.0, 112.0), (110.0, 105.0), (150.0, 190.0), (190.0, 310.0)])
      brush.wet(pen, whisker, 30, black.at(0.75))
      brush.dry(pen, whisker, 56, black.at(0.7), 9)
    }
  }
}

fn paint_mouth(pen: Pen, worry: F64, clock: F64) {
  (frown, quiver) = (mix(-75, 30, ease(0, 0.7, worry)), 6.0 * ease(0.4, 0.8, worry))
  upper_lip = List.filled_by(25, i => {
    x = F64(i) / 12.0 - 1.0
    point(85.0 * x, 185.0 + frown * (x * x - 0.6) * 0.8 + quiver * (x * 9.0 + clock * 7.0).sin())
  })

  gape = 80.0 * ease(0.68, 1, worry)
  lower_lip = upper_lip.reversed().map(at => at + point(0, gape * (1.0 - (at.x / 85.0).powi(2))))
  brush.fill(pen, upper_lip + lower_lip, black.at(0.85))
  brush.wet(pen, upper_lip, 17, black.at(0.92))
}

fn paint_sweat(pen: Pen, worry: F64, clock: F64) {
  for i, x in [-245.0, 250.0, -205.0] {
    fall = brush.fraction(clock * 0.45 + F64(i) * 0.37)
    strength = ease(0.55, 0.75, worry - 0.1 * F64(i)) * ease(1, 0.7, fall) * ease(0, 0.1, fall)
    drop = curve([(0.0, -34.0), (24.0, 14.0), (0.0, 28.0), (-24.0, 14.0), (0.0, -34.0)])
    ink.placed(
      pen,
      point(x, -150.0 + 220.0 * fall),
      0,
      () => brush.fill(pen, drop, ink.indigo.at(0.5 * strength)),
    )
  }
}
