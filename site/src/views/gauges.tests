import test_tabs { BoundingBox, BrowserTab, TestColor, becomes_true, css, wait }
import ../helpers/albums { open_newest, stock }
import ../helpers/flying { choose, fly, follow_lesson, hold, reading, seat_tuft, start_lesson }
import ../helpers/layout { barber_boxes, check_barber_is_clear, is_in_window, windows }
import ../helpers/replays { take_up }
import ../helpers/tabs { frames_per_second, one_frame, open_shop }
import ../paint/camera
import ../paint/tail { role_shown }
import ../rules/anatomy
import ../rules/booking
import ../rules/chair { held }
import ../rules/customers { Regular }
import ../rules/entry { Entry, noon }
import ../rules/geometry { Point, point, turned }
import ../rules/hair
import ../rules/master { Master }
import ../rules/move { Move }
import ../rules/shave { Shave }

with test_tabs

// How far along its track a gauge's bar or needle ends, from 0 to 1.
fn level(tab: BrowserTab, gauge: Str) -> F64 {
  track = tab.bounding_box(css("[data-name={gauge}] .track"))
  mark = tab.bounding_box(css("[data-name={gauge}] i:last-child"))
  (mark.x + mark.width - track.x) / track.width
}

test "after 49 seconds of neglect, each gauge shows the state that the comet is in" {
  set_time_limit(5m)
  var shave = booking.book(Regular.tuft.customer())
  for _ in 0..49 * 60 { shave.advance(Move(anatomy.up(shave.razor.position))) }
  tab = seat_tuft()
  hold(tab, "up", 49s)

  expect reading(tab, "Neck") == "{100 - shave.damage / 1200}% whole"
  expect level(tab, "Neck").is_near(1.0 - F64(shave.damage) / 120_000.0, 0.02)
  expect level(tab, "Spin").is_near(0.5 + F64(shave.hair.spin()) / 22_000_000.0, 0.03)
  expect level(tab, "Blade").is_near(shave.razor.heat, 0.02)
  expect level(tab, "Orbit").is_near(0.7, 0.02)
}

test "the customer only asks for the red to be cut while some lock is red" {
  set_time_limit(5m)
  var shave = booking.book(Regular.tuft.customer()), barber = Master(), requests = 0, evens = 0
  tab = seat_tuft()
  start_lesson(tab)
  for _ in 0..frames_per_second * 30 {
    wait(one_frame)
    follow_lesson(edit shave, edit barber)
    has_red = shave.hair.locks.any(lock => lock.role(shave.hair.spin()) == :driving)
    if not has_red { evens += 1 }
    if tab.has_text(css(".customer"), "the red") {
      expect has_red
      requests += 1
    }
  }

  expect requests > 10 and evens > 10
}

test "on a phone that's held sideways, the customer's remark doesn't hide the razor" {
  set_time_limit(120s)
  var shave = booking.book(Regular.tuft.customer())
  tab = open_shop()
  tab.resize(667, 340)
  choose(tab, "Little Tuft")
  fly(tab, edit shave, [:right], 5)
  at = camera.chasing(shave.razor.position, 0, 0).on_screen(shave.razor.position, point(667, 340))
  expect not tab.bounding_box(css(".customer p"))
    .overlaps(BoundingBox { x: at.x, y: at.y, width: 1, height: 1 })
}

test "in a window of any shape, the barber is in view, with nothing over him" {
  set_time_limit(5m)
  tab = seat_tuft()
  tab.key_down("up")

  // This is the longest remark. The pause keeps it up.
  expect becomes_true(40s, () => tab.has_text(css(".customer"), "Your blade has folded!"))
  tab.press("escape")
  check_barber_is_clear(tab)
}

test "on a touch screen of any shape, Fold is clear of the barber and of the instructions" {
  set_time_limit(5m)
  tab = open_shop(has_touch: true)
  stock(tab, [Entry(held(:tuft, [:up]), noon())])
  if each(false, true) {
    open_newest(tab)
    tab.click("Watch it again")
    take_up(tab)
  } else {
    choose(tab, "Little Tuft")
    expect tab.is_visible("Hold Space or “Fold” to cut nothing.")
  }

  for (width, height) in windows[..] + [(901, 600), (1081, 600)] {
    tab.resize(width, height)
    button = tab.bounding_box("Fold")
    expect is_in_window(button, width, height)
    expect not button.overlaps(tab.bounding_box(css(".briefing")))
    expect not barber_boxes(point(F64(width), F64(height))).any(box => button.overlaps(box))
  }
}

// The chart is 3,500 paces across, and the same way up as the main picture.
fn chart_color(tab: BrowserTab, shave: Shave, at: Point) -> TestColor {
  width = tab.bounding_box(css(".chart")).width
  angle = camera.chasing(shave.razor.position, 0, 0).angle

  // It has a border of three pixels.
  spot = point(width, width) / 2.0 + turned(at, -angle) * ((width - 6.0) / 3500.0)
  tab.color_at(css(".chart"), spot.x, spot.y)
}

// Whether the white of the razor's mark is anywhere toward it, out to the chart's rim.
fn is_razor_charted(tab: BrowserTab, shave: Shave) -> Bool {
  way = shave.razor.position.normalize_or_zero()
  any step in 0..12 {
    chart_color(tab, shave, way * (1250.0 + 40.0 * F64(step)))
      == TestColor { r: 252, g: 249, b: 240, a: 255 }
  }
}

// With reduced motion the horizon doesn't lurch, so the chart's angle is known.
fn seat_calmly(name: Str) -> BrowserTab {
  tab = open_shop()
  tab.set_reduced_motion(true)
  choose(tab, name)
  wait(3s)
  tab
}

test "the razor stays on the chart all the way round the ceiling, even over the belly" {
  set_time_limit(5m)
  var shave = booking.book(Regular.tuft.customer()), furthest = 0.0
  tab = seat_calmly("Little Tuft")
  fly(tab, edit shave, [:up], 1)
  for _ in 0..16 {
    fly(tab, edit shave, [:up], 1)
    expect is_razor_charted(tab, shave)
    furthest = max(furthest, shave.razor.position.length())
    fly(tab, edit shave, [:up, :right], 2)
  }

  expect furthest > 1900.0
}

test "the chart shows each forest's locks in their colors, and leaves the cowlick out" {
  set_time_limit(5m)
  var shave = booking.book(Regular.tuft.customer()), forest_locks = 0, cowlicks = 0
  tab = seat_calmly("Little Tuft")
  fly(tab, edit shave, [:up], 45)

  // The pause lets the camera catch up.
  tab.press("escape")
  wait(2s)
  (follicles, locks, spin) = (shave.comet.follicles, shave.hair.locks, shave.hair.spin())
  for i, lock in locks {
    spot = follicles[i].stem(lock.length * 2 / 3).to
    is_crossed = any later in i + 1..locks.size {
      follicles[later].stem(locks[later].length).distance(spot) < 22.0
    }

    if lock.length < 10_000 or is_crossed { continue }
    shown = role_shown(chart_color(tab, shave, spot))
    if follicles[i].is_cowlick {
      expect lock.role(spin) == :driving and shown == :resting
      cowlicks += 1
    } else {
      expect shown == lock.role(spin)
      forest_locks += 1
    }
  }

  expect forest_locks > 30 and cowlicks == 1
}

// How much more red than green the chart's reddest lock has.
fn redness(tab: BrowserTab, shave: Shave) -> F64 {
  colors = shave.comet.follicles.map(it => chart_color(tab, shave, it.stem(6000).to))
  F64(colors.map(it => it.r - it.g).max() else 0)
}

test "on the chart, the red locks fade to gray over half a second once the haircut is even" {
  set_time_limit(5m)
  var shave = booking.book(Regular.tuft.customer())
  var barber = Master()
  var frames: List<Shave> = [shave]
  while not hair.is_even(shave.hair.spin()) {
    follow_lesson(edit shave, edit barber)
    frames.push(shave)
  }

  tab = seat_calmly("Little Tuft")
  start_lesson(tab)
  wait(one_frame * (frames.size - 2))
  full = redness(tab, frames[frames.size - 2])
  wait(one_frame)
  half = redness(tab, shave)
  tab.press("escape")
  wait(one_frame)

  // Vermilion has 152, but the chart's lines are too thin to cover a pixel exactly.
  expect full > 135.0 and (half / full).is_near(0.5, 0.05) and redness(tab, shave) < 20.0
}
