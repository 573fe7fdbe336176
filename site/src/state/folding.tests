// Folding the blade, by Space and by the Fold button.
import test_tabs { BrowserTab, css, wait }
import ../helpers/albums { browse, open_entry }
import ../helpers/flying {
  hold, is_folded, let_camera_settle, reading, seat_tuft, start_lesson, start_over,
}
import ../helpers/replays { take_up }
import ../helpers/tabs { one_frame, reload }
import ../paint/camera
import ../rules/booking
import ../rules/customers { Regular }
import ../rules/geometry { point }

with test_tabs

fn is_open(tab: BrowserTab) -> Bool { reading(tab, "Blade") is "In the sun" | "In the shade" }

// Waits from `now` for Little Tuft to come apart within that second, and reads the mirror's legend.
fn see_split(tab: BrowserTab, now: Int, second: Int) -> List<Text> {
  wait(1s * (second - now))
  expect reading(tab, "Neck") != "0% whole"
  wait(1s)
  expect reading(tab, "Neck") == "0% whole"
  wait(5s)
  expect tab.is_visible("Little Tuft came apart")
  tab.texts(css(".legend li")).map(it => Text(it.cut(',').0))
}

test "holding Space from 1.75 s to 6 s spares the blue, and the album replays it so" {
  set_time_limit(10m)
  tab = seat_tuft()
  for key in ["right", "down"] { tab.key_down(key) }
  wait(10s)
  expect reading(tab, "Neck") == "93% whole"
  expect see_split(tab, 10, 58) == ["16 red", "17 blue", "0 gray"]
  for key in ["right", "down"] { tab.key_up(key) }

  tab.click("Try again")
  for key in ["right", "down"] { tab.key_down(key) }
  wait(1750ms)
  hold(tab, "space", 4250ms)
  wait(4s)
  expect reading(tab, "Neck") == "100% whole"
  expect see_split(tab, 10, 67) == ["15 red", "0 blue", "0 gray"]
  for key in ["right", "down"] { tab.key_up(key) }

  reload(tab)
  expect browse(tab)
    == ["Little Tuft Neck 0% whole, 15 strokes", "Little Tuft Neck 0% whole, 33 strokes"]
  open_entry(tab, 1)

  // Opening it took 30 ms of a frame.
  wait(one_frame - 30ms)
  tab.click("Watch it again")
  for frame in 1..=28 {
    wait(one_frame)
    expect is_folded(tab) == (7 < frame <= 24)
  }

  // Space can't fold a replay's blade, and still presses its buttons.
  expect not tab.is_visible("Fold")
  tab.focus("Pause")
  tab.key_down("space")
  wait(3s)
  expect is_open(tab) and reading(tab, "Neck") == "100% whole"
  tab.key_up("space")
  expect tab.is_visible("Play")

  // The razor comes back open, though it was folded at that moment.
  tab.press("left")
  expect is_folded(tab)
  take_up(tab)
  expect tab.is_visible("The razor is yours again") and is_open(tab)
  hold(tab, "space", 1s)
  expect reading(tab, "Orbit") == "65 s to go"
}

test "Space doesn't begin the fall, and a shave that's folded throughout has no strokes" {
  set_time_limit(10m)
  tab = seat_tuft()
  tab.key_down("space")
  wait(2s)
  expect reading(tab, "Orbit") == "70 s to go" and is_folded(tab)
  for key in ["right", "down"] { tab.key_down(key) }
  expect see_split(tab, 0, 65) == []
  expect tab.is_visible("Not one lock was cut, so there's no tail to see.")

  // The Space that's still down doesn't press "Try again", but the next one does.
  expect tab.is_focused("Try again")
  tab.key_repeat("space")
  tab.key_up("space")
  expect tab.is_visible("Little Tuft came apart")
  tab.press("space")
  expect tab.is_visible("Little Tuft is in the chair") and is_open(tab)
}

test "a folded blade is no alarm, but it heats, and has to cool before it opens" {
  set_time_limit(5m)
  lets_go = each(true, false)
  (alarm, remark) = (css(".urgent[data-name=Blade]"), css(".customer"))
  tab = seat_tuft()
  for key in ["up", "space"] { tab.key_down(key) }
  for _ in 0..20 {
    wait(1s)
    expect is_folded(tab) and tab.count(alarm) == 0 and not tab.has_text(remark, "folded")
  }

  wait(5s)
  expect reading(tab, "Blade") == "Too hot to cut" and tab.count(alarm) == 1
  wait(1s)
  expect tab.has_text(remark, "Your blade has folded!")
  if lets_go { tab.key_up("space") }
  wait(3s)
  expect reading(tab, "Blade") == "Too hot to cut"
  wait(2s)
  expect if lets_go { is_open(tab) } else { is_folded(tab) }
}

test "a pause or leaving the window lets go of Space, which then doesn't carry on" {
  set_time_limit(120s)
  way = each("escape", "button", "away")
  tab = seat_tuft()
  hold(tab, "up", 1s)
  tab.key_down("space")
  expect is_folded(tab)
  match way {
    "escape" => tab.press("escape")
    "button" => tab.click("Pause")
    else => {
      tab.hide()
      tab.show()
    }
  }

  tab.key_repeat("space")
  tab.key_up("space")
  expect tab.is_visible("Paused")
  tab.click("Carry on")
  expect is_open(tab)

  // Nor does it matter if the page never hears that Space was let go.
  tab.key_down("space")
  tab.press("escape")
  tab.click("Carry on")
  wait(1s)
  expect is_open(tab)
}

test "Space folds the blade, and doesn't switch the sound that was last clicked" {
  set_time_limit(120s)
  tab = seat_tuft()
  if each(false, true) { hold(tab, "up", 1s) }
  tab.click("Turn the sound off")
  tab.key_down("space")
  tab.key_repeat("space")
  expect is_folded(tab)
  tab.key_up("space")
  expect is_open(tab) and tab.is_visible("Turn the sound on")
  tab.press("shift+space")
  expect tab.is_visible("Turn the sound on")
  tab.press("ctrl+space")
  expect tab.is_visible("Turn the sound on")
}

test "a second finger on Fold shuts the blade until it's lifted, and the first goes on steering" {
  set_time_limit(5m)
  tab = seat_tuft()
  tab.resize(390, 800)

  // The second flight reaches the night just when the first, with one finger, did.
  var flights = List<List<Text>>()
  for folds in [false, true] {
    let_camera_settle()
    var lights = List<Text>()
    tab.finger_down(css("#stage"), 380, 250)
    wait(500ms)
    if folds { tab.finger_down("Fold", 10, 10, finger: 2) }
    wait(500ms)
    expect is_folded(tab) == folds
    if folds { tab.finger_move("Fold", -200, -300, finger: 2) }
    wait(1s)
    expect is_folded(tab) == folds
    if folds { tab.finger_up(finger: 2) }
    for _ in 0..32 {
      expect is_open(tab)
      lights.push(reading(tab, "Blade"))
      wait(one_frame)
    }

    flights.push(lights)
    tab.finger_up()
    start_over(tab)
  }

  expect flights[0] == flights[1] and flights[0].has("In the shade")
}

test "the blade stays folded until Space and Fold are both let go, in either order" {
  set_time_limit(120s)
  tab = seat_tuft()
  for is_space_first in [true, false] {
    tab.key_down("space")
    tab.point_at("Fold", 10, 10)
    tab.pointer_down()
    tab.point_at("Fold", -300, -300)
    if is_space_first { tab.key_up("space") } else { tab.pointer_up() }
    wait(1s)
    expect is_folded(tab)
    if is_space_first { tab.pointer_up() } else { tab.key_up("space") }
    expect is_open(tab)
  }

  expect reading(tab, "Orbit") == "70 s to go"
}

test "Fold is let go by the last of two fingers, an interrupted touch or a pause" {
  set_time_limit(120s)
  tab = seat_tuft()
  for finger in [1, 2] {
    tab.finger_down("Fold", 10.0 * F64(finger), 10, finger: finger)
  }

  tab.finger_up(finger: 2)
  expect is_folded(tab)
  tab.cancel_touch()
  expect is_open(tab)

  tab.finger_down("Fold", 10, 10)
  expect is_folded(tab)
  tab.press("escape")
  tab.press("enter")
  expect not tab.is_visible("Paused") and is_open(tab)
}

test "a lesson has no Fold button, and Space can't fold the master's blade" {
  set_time_limit(10m)
  tab = seat_tuft()
  expect tab.is_visible("Fold")
  start_lesson(tab)
  tab.key_down("space")
  for _ in 0..14 {
    wait(5s)
    expect not is_folded(tab) and not tab.is_visible("Fold")
  }

  wait(5s)
  expect tab.is_visible("The master saved Little Tuft")
  expect tab.is_visible("Past the sun, with the neck 91% whole.")
}

// Whether the black of the blade's back is ahead of the barber, before the fall has begun.
fn is_drawn_open(tab: BrowserTab) -> Bool {
  razor = booking.book(Regular.tuft.customer()).razor.position
  lens = camera.chasing(razor, 0, 0)
  wait(one_frame)
  any depth in -14..=-8 {
    spot = lens.on_screen(razor + point(25, F64(depth)), point(800, 600))
    color = tab.color_at(css("#stage"), spot.x, spot.y)
    color.a > 200 and color.r < 110
  }
}

test "the blade is drawn shut for as long as it's folded" {
  set_time_limit(120s)
  tab = seat_tuft()
  let_camera_settle()
  expect is_drawn_open(tab)
  tab.key_down("space")
  expect not is_drawn_open(tab)
  tab.key_up("space")
  expect is_drawn_open(tab)
}
