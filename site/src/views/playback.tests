import test_tabs { BrowserTab, css, role, wait }
import ../helpers/albums { browse }
import ../helpers/flying { finish, fly, hold, reading, seat_tuft, start_lesson, start_over }
import ../helpers/layout { check_barber_is_clear }
import ../helpers/replays { go_to, neglected_ticks, now, take_up, x_of }
import ../helpers/scrolls { check_mirror }
import ../rules/apprentice
import ../rules/booking
import ../rules/customers { Regular }
import ../rules/hair { Role }
import ../rules/master { Master }
import ../rules/move { Move }
import ../rules/neck
import ../rules/words

with test_tabs

test "a lesson plays again as it was flown, can be paused or left, and ends at its mirror" {
  set_time_limit(10m)
  var shave = booking.book(Regular.tuft.customer()), barber = Master()
  tab = seat_tuft()
  start_lesson(tab)
  wait(76s)
  tab.click("Watch it again")
  wait(2s)
  tab.click("Pause")
  expect tab.is_visible("My turn") and not tab.is_visible("Take it from here")
  wait(2s)
  expect reading(tab, "Orbit") == "68 s to go"
  tab.press("escape")
  wait(1s)
  tab.hide()
  tab.show()
  wait(2s)
  expect reading(tab, "Orbit") == "67 s to go" and tab.is_visible("Play")
  tab.click("Back to the mirror")

  tab.click("Watch it again")
  expect tab.is_visible(role(:img, "The face of Little Tuft"))
  for _ in 0..14 {
    // The player's keys can't jog it.
    hold(tab, "up", 5s)
    for _ in 0..300 { shave.advance(Move(barber.steer(shave))) }
    expect reading(tab, "Spin") == words.day_length(shave.turning_speed())
    expect reading(tab, "Neck") == "{neck.percent_sound(shave.damage)}% whole"
    expect reading(tab, "Blade") == words.blade_state(shave, false)
  }

  wait(5s)
  expect tab.is_visible("The master saved Little Tuft")
  expect tab.name_of(css("#scroll")) == "A tail of {shave.hair.tail.size} strokes"
  expect tab.stored(:local, "best-shaves") is none
  tab.click("Next customer")
  expect browse(tab) == []
}

// Holds Up all through Little Tuft's shave, and pauses its replay.
fn replay_neglect() -> BrowserTab {
  tab = seat_tuft()
  hold(tab, "up", 71s)
  expect tab.is_visible("Little Tuft came apart")
  tab.click("Watch it again")
  tab.click("Pause")
  tab
}

// The seconds at which each of the timeline's marks of this kind starts and ends.
fn marks(tab: BrowserTab, kind: Str, last_tick: Int) -> List<(F64, F64)> {
  whole = tab.bounding_box(css(".timeline"))
  scale = F64(last_tick) / 60.0 / whole.width
  tab.bounding_boxes(css(".timeline .{kind}")).map(box => {
    (((box.x - whole.x) * scale).round_to(1), ((box.x + box.width - whole.x) * scale).round_to(1))
  })
}

test "the timeline shows when a neglected neck cracked, and goes there by mouse, keys or finger" {
  set_time_limit(10m)
  tab = replay_neglect()
  expect tab.count(css(".timeline .cut")) == 0
  expect marks(tab, "cracking", neglected_ticks) == [(2.2, 8.6), (23.0, 65.1)]

  go_to(tab, 50, neglected_ticks)
  expect reading(tab, "Neck") == "47% whole"
  tab.press("left")
  expect reading(tab, "Neck") == "61% whole"
  for _ in 0..2 { tab.press("right") }
  expect reading(tab, "Neck") == "31% whole"

  // The keys stop at the ends, and a paused replay stays there.
  for _ in 0..4 { tab.press("right") }
  wait(6s)
  expect now(tab) == "65.1 s" and tab.is_visible("I said a little off the top.")
  expect tab.is_disabled("Take it from here")
  for _ in 0..15 { tab.press("left") }
  expect now(tab) == "0 s" and tab.is_visible("It's my first time round the sun.")

  // This has the longest remark.
  for _ in 0..13 {
    if not tab.has_text(css(".customer"), "Your blade has folded!") { tab.press("right") }
  }

  expect tab.has_text(css(".customer"), "Your blade has folded!")
  check_barber_is_clear(tab)

  // A finger holds a playing replay still, until it's lifted.
  tab.resize(390, 800)
  tab.tap("Play")
  tab.finger_down(css(".timeline"), x_of(tab, 10, neglected_ticks), 20)
  expect now(tab) == "10 s"
  tab.finger_move(css(".timeline"), x_of(tab, 50, neglected_ticks), -40)
  wait(2s)
  expect now(tab) == "50 s" and reading(tab, "Neck") == "47% whole"
  tab.finger_up()
  wait(5s)
  expect reading(tab, "Neck") == "31% whole"
}

const stroke_colors = ["rgb(208 56 32)", "rgb(34 92 164)", "rgb(74 74 78)"]

test "the timeline has the spin against the safe spin, and each cut in its stroke's color" {
  set_time_limit(10m)
  var shave = booking.book(Regular.tuft.customer()), spins = List<Int>()
  while shave.outcome() is none {
    shave.advance(Move(apprentice.steering([:right], shave)))
    spins.push(shave.hair.spin())
  }

  tab = seat_tuft()
  hold(tab, "right", 76s)
  tab.click("Watch it again")
  cuts = shave.hair.tail
  expect Role.all.all(role => cuts.any(it => it.role == role))
  expect tab.count(css(".timeline .cut")) == cuts.size
  for i, cut in cuts {
    mark = css(".timeline line:nth-of-type({i + 1})")
    expect tab.attribute(mark, "x1") == "{cut.tick + 1}"
    expect tab.attribute(mark, "stroke") == stroke_colors[Int(cut.role)]
  }

  // The band's top edge stands for the safe spin.
  top = (tab.attribute(css(".timeline .safe"), "y") else "").to_float() else panic("it has a top")
  points = (tab.attribute(css(".timeline .spin"), "points") else "").words().list()
  expect points.size > 700
  for text in points {
    (x, y) = text.cut(',')
    (tick, height) = (x.to_int() else 0, (y else "").to_float() else 99.0)
    expect (height / top).is_near(F64(spins[tick - 1]) / 4_400_000.0, 0.01) and height.abs() < 50.0
  }
}

test "where the master can't save the comet, the page offers an earlier moment, and waits there" {
  set_time_limit(10m)
  tab = replay_neglect()
  for (second, earlier) in [(60, 55), (40, 35)] {
    go_to(tab, second, neglected_ticks)
    expect tab.count(css(".verdict section")) == 0
    take_up(tab)
    expect tab.is_visible("The master can't save the comet from here, but he can from {earlier} s.")
    hold(tab, "up", 1s)
    expect now(tab) == "{second} s"
  }

  take_up(tab, "Take it from 35 s")
  tab.press("escape")
  tab.click("Carry on")
  wait(2s)
  expect tab.is_visible("The master would leave 66% of the neck.")
  expect reading(tab, "Neck") == "85% whole" and reading(tab, "Orbit") == "35 s to go"

  // He's neglected just as before, so the retouched shave has the same moments to take up.
  hold(tab, "up", 36s)
  expect tab.is_visible("Retouched")
  tab.click("Watch it again")
  for _ in 0..9 { tab.press("right") }
  take_up(tab)
  expect tab.is_visible("The master would leave 32% of the neck.")

  start_over(tab)
  expect tab.is_visible("Little Tuft is in the chair") and reading(tab, "Orbit") == "70 s to go"
}

test "a retouched scroll has the strokes up to the moment and then the new ones, and says so" {
  set_time_limit(10m)
  var shave = booking.book(Regular.tuft.customer())
  tab = seat_tuft()
  fly(tab, edit shave, [:right, :down], 5)
  var given_up = copy shave
  fly(tab, edit given_up, [:right, :down], 65)
  wait(5s)
  expect shave.hair.tail.size == 24 and given_up.hair.tail.size == 33

  // The replay is taken up while it plays.
  tab.click("Watch it again")
  wait(5s)
  take_up(tab)
  finish(tab, edit shave, [:left])
  check_mirror(tab, shave, is_retouched: true)
}

test "neither Ctrl with Right nor the right mouse button moves a replay" {
  set_time_limit(5m)
  tab = replay_neglect()
  go_to(tab, 40, neglected_ticks)
  tab.press("ctrl+right")
  expect now(tab) == "40 s"
  tab.point_at(css(".timeline"), x_of(tab, 10, neglected_ticks), 20)
  tab.right_click(css(".timeline"))
  expect now(tab) == "40 s"
}

test "playing on or going back to the mirror withdraws the master's offer" {
  set_time_limit(5m)
  offer = "Take it from 35 s"
  tab = replay_neglect()
  go_to(tab, 40, neglected_ticks)
  take_up(tab)
  expect tab.is_visible(offer)
  tab.click("Play")
  expect not tab.is_visible(offer)
  wait(2s)
  expect now(tab) == "42 s" and not tab.is_visible(offer)

  tab.click("Pause")
  go_to(tab, 40, neglected_ticks)
  take_up(tab)
  expect tab.is_visible(offer)
  tab.click("Back to the mirror")
  expect tab.is_visible("Little Tuft came apart") and not tab.is_visible("Retouched")
  tab.click("Watch it again")
  expect now(tab) == "0 s" and not tab.is_visible(offer)
  wait(2s)
  expect now(tab) == "2 s" and not tab.is_visible(offer)
}

test "My turn, in a lesson's replay, seats the customer afresh" {
  set_time_limit(5m)
  tab = seat_tuft()
  start_lesson(tab)
  wait(76s)
  tab.click("Watch it again")
  wait(10s)
  expect now(tab) == "10 s" and tab.count(css(".timeline")) == 1
  tab.click("My turn")
  expect tab.is_visible("Little Tuft is in the chair") and reading(tab, "Orbit") == "70 s to go"
  expect tab.is_visible("Fold") and tab.count(css(".timeline")) == 0
}
