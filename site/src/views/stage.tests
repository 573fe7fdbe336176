// What's painted on the stage.
import math { pi }
import test_tabs { BrowserTab, TestColor, css, wait }
import ../helpers/flying {
  choose, fly_frames, follow_lesson, let_camera_settle, reading, seat_tuft, start_lesson,
}
import ../helpers/tabs { one_frame, open_shop, ticks_per_frame }
import ../paint/camera
import ../paint/collar
import ../paint/tail { role_shown }
import ../rules/anatomy
import ../rules/apprentice { Key }
import ../rules/booking
import ../rules/customers { Regular }
import ../rules/geometry { Point, angle_of, direction, point, to_the_right }
import ../rules/master { Master }
import ../rules/neck
import ../rules/shave { Shave }

with test_tabs

fn color_at(tab: BrowserTab, at: Point) -> TestColor { tab.color_at(css("#stage"), at.x, at.y) }

test "the locks that push with the spin are red, the others are blue, and the gauge has their sum" {
  set_time_limit(120s)
  shave = booking.book(Regular.tuft.customer())
  spin = shave.hair.locks.sum(lock => lock.leverage * lock.length)
  tab = seat_tuft()
  let_camera_settle()
  expect reading(tab, "Spin") == "A turn in {(32.0 * 4_400_000.0 / F64(spin)).round()} s"

  lens = camera.chasing(shave.razor.position, 0, 0)
  var seen = 0
  for index, follicle in shave.comet.follicles {
    if follicle.root.y > -800.0 { continue }
    lock = shave.hair.locks[index]
    spot = lens.on_screen(follicle.stem(lock.length / 3).to, point(800, 600))
    near = [-2.0, -1.0, 0.0, 1.0, 2.0].map(dx => color_at(tab, spot + point(dx, 0)))
    boldest = near.max_by(color => color.a) else panic("five pixels were read")
    expect role_shown(boldest) == (if lock.leverage * spin > 0 { :driving } else { :braking })
    seen += 1
  }

  expect seen > 15
}

test "Professor Rime's cowlicks, at 13 paces, can be seen as soon as he sits down" {
  set_time_limit(120s)
  shave = booking.book(Regular.rime.customer())
  tab = open_shop()
  choose(tab, "Professor Rime")
  let_camera_settle()
  lens = camera.chasing(shave.razor.position, 0, 0)
  cowlicks = shave.comet.follicles.filter(it => it.is_cowlick)
  expect cowlicks.map(it => it.first_lock.length / 100) == [13, 13]
  for cowlick in cowlicks {
    spot = lens.on_screen(cowlick.stem(900).to, point(800, 600))
    expect role_shown(color_at(tab, spot)) == :driving
  }
}

test "the night is painted on the side away from the sun" {
  set_time_limit(120s)
  tab = open_shop()
  wait(500ms)
  (lens, sunward) = (camera.beside_menu(point(800, 600)), direction(-0.28 * pi))
  night = color_at(tab, lens.on_screen(sunward * -1300.0, point(800, 600)))
  day = color_at(tab, lens.on_screen(sunward * 1500.0, point(800, 600)))
  expect night.a > 180 and night.r < 80
  expect day.r > 200 and day.b < 100
}

test "the head's shadow falls across the neck when the sun is nearly overhead" {
  set_time_limit(120s)
  tab = open_shop()
  wait(3500ms)
  beside_neck = camera.beside_menu(point(800, 600)).on_screen(point(340, 200), point(800, 600))
  expect color_at(tab, beside_neck).a > 150
}

// Whether it's day, if that's so for 100 paces on either side, which is clear of the twilight.
fn is_plainly_day(at: Point, sunward: Point) -> Bool? {
  (is_day, across) = (anatomy.is_day(at, sunward), to_the_right(sunward) * 100.0)
  is_plain = [at - across, at + across].all(it => anatomy.is_day(it, sunward) == is_day)
  if is_plain { is_day } else { none }
}

test "wherever the sun stands, the sky is dark where it's night and not where it's day" {
  set_time_limit(5m)
  tab = open_shop()
  choose(tab, "Lady Hoarfrost")

  // With reduced motion the master waits, which gives the camera time to settle.
  tab.set_reduced_motion(true)
  tab.click("Pause")
  tab.click("Back to the shop")
  wait(6s)
  tab.set_reduced_motion(false)

  lens = camera.beside_menu(point(800, 600))
  by_neck = [point(-340, 200), point(340, 200), point(-480, 200), point(480, 200)]
  far_out = List.filled_by(8, i => direction(F64(i) * pi / 4.0).times(point(1150, 1450)))
  var shave = booking.book(Regular.hoarfrost.customer()), barber = Master(), bearings = Set<Int>()
  while bearings.size < 48 {
    wait(one_frame)
    follow_lesson(edit shave, edit barber)
    expect shave.outcome() is none
    bearing = (angle_of(shave.sunward()) * 24.0 / pi).floor().to_int_clamped(-24, 23)
    if bearings.has(bearing) { continue }
    bearings.add(bearing)
    for at in by_neck + far_out {
      is_day = is_plainly_day(at, shave.sunward()) else continue
      color = color_at(tab, lens.on_screen(at, point(800, 600)))
      if is_day { expect color.a < 150 or color.r + color.b > 150 } else { expect color.a > 150 }
    }
  }
}

// Keeps the razor high up, to the right of the neck, until the neck's gauge has fallen this far.
fn neglect_until(tab: BrowserTab, edit shave: Shave, percent: Int) {
  while shave.tick == 0 or neck.percent_sound(shave.damage) > percent {
    keys: List<Key> = if shave.razor.position.y < 0.0 { [:up, :right] } else { [:up] }
    fly_frames(
      tab,
      edit shave,
      keys,
      if neck.percent_sound(shave.damage) > percent + 4 { 4 } else { 1 },
    )
  }

  expect reading(tab, "Neck") == "{percent}% whole"
}

// Where the neck's fault line is inked black, in paces to the right of its middle.
fn cracked_places(tab: BrowserTab, shave: Shave) -> List<F64> {
  // The pause lets the camera settle, and a tall window brings the neck into view.
  tab.press("escape")
  tab.resize(600, 1700)
  wait(3s)
  lens = camera.chasing(shave.razor.position, 0, 0)
  inked = collar.fault().filter(at => color_at(tab, lens.on_screen(at, point(600, 1700))).r < 40)
  tab.resize(800, 600)
  tab.click("Carry on")
  inked.map(at => at.x)
}

test "a whole neck has no cracks, and they reach farther in from both sides as it's hurt" {
  set_time_limit(5m)
  var shave = booking.book(Regular.tuft.customer())
  tab = seat_tuft()
  let_camera_settle()
  neglect_until(tab, edit shave, 100)
  expect cracked_places(tab, shave) == []
  neglect_until(tab, edit shave, 75)
  hurt = cracked_places(tab, shave)
  neglect_until(tab, edit shave, 25)
  worse = cracked_places(tab, shave)
  for side in [-1.0, 1.0] {
    first_tip = hurt.map(x => x * side).filter(x => x > 0.0).min()
    later_tip = worse.map(x => x * side).filter(x => x > 0.0).min()
    expect first_tip is some(first) and later_tip is some(later) and later < first - 50.0
  }

  // They only meet when the neck parts.
  expect not worse.has(0.0)
}

// How light the stage looks at a place, from 0 to 255, with the paper showing through it.
fn lightness(tab: BrowserTab, at: Point) -> Int {
  color = color_at(tab, at)
  (color.g * color.a + 233 * (255 - color.a)) / 255
}

// The places on the stage that are half way up a gray lock, and deep in the night.
fn gray_locks_at_night(shave: Shave) -> List<Point> {
  lens = camera.chasing(shave.razor.position, 0, 0)
  var spots = List<Point>()
  for i, lock in shave.hair.locks {
    at = shave.comet.follicles[i].stem(lock.length / 2).to
    is_dark = [-150.0, 150.0].all(
      aside => is_plainly_day(at + to_the_right(shave.sunward()) * aside, shave.sunward()) == false
    )
    if lock.role(shave.hair.spin()) != :resting or lock.length < 8000 or not is_dark { continue }

    // The barber's glow would light it up.
    spot = lens.on_screen(at, point(800, 600))
    is_in_view = 10.0 < spot.x < 790.0 and 10.0 < spot.y < 590.0
    if is_in_view and (at - shave.razor.position).length() > 150.0 { spots.push(spot) }
  }

  spots
}

test "gray locks stand out against the night" {
  set_time_limit(5m)
  var shave = booking.book(Regular.sleet.customer()), barber = Master()
  while gray_locks_at_night(shave).size < 6 {
    expect shave.outcome() is none
    follow_lesson(edit shave, edit barber)
  }

  tab = open_shop()
  choose(tab, "Auntie Sleet")
  start_lesson(tab)
  wait(one_frame * (shave.tick / ticks_per_frame))

  // The pause lets the camera settle. The night has a lightness of about 60.
  tab.press("escape")
  wait(3s)
  for spot in gray_locks_at_night(shave) {
    across = List.filled_by(9, i => lightness(tab, spot + point(F64(i - 4), 0)))
    expect (across.max() else 0) > 170
  }
}
