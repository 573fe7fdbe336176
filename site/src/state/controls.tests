// Steering by keys, mouse and fingers. Folding is in folding.tests, and taps are in taps.tests.
import test_tabs { becomes_true, css, wait }
import ../helpers/flying {
  choose, finish, fly, hold, let_camera_settle, reading, seat_tuft, start_over,
}
import ../helpers/scrolls { check_mirror }
import ../helpers/tabs { open_shop }
import ../rules/apprentice { Key }
import ../rules/booking
import ../rules/customers { Regular }

with test_tabs

// Little Tuft turns clockwise, so the night comes to meet a razor that flies to the right.
test "the keys fly right into the night, or left with the day" {
  set_time_limit(120s)
  (key, light) = each(("right", "In the shade"), ("d", "In the shade"), ("left", "In the sun"))
  tab = seat_tuft()
  let_camera_settle()
  hold(tab, key, 7s)
  expect reading(tab, "Blade") == light
}

test "the page's keys fly all eight ways just as the apprentice's do" {
  set_time_limit(10m)
  var shave = booking.book(Regular.grazer.customer())
  tab = open_shop()
  choose(tab, "Old Sungrazer")
  ways: List<List<Key>> = [
    [:down],
    [:right],
    [:down, :right],
    [:up, :right],
    [],
    [:down, :left],
    [:up, :left],
    [:left],
    [:up],
  ]
  for keys in ways { fly(tab, edit shave, keys, 1) }
  finish(tab, edit shave, [:down, :right])
  check_mirror(tab, shave)
}

// test/held_and_stalled.py has the right mouse button, which a page test can't hold down.
test "Down doesn't begin the fall while Ctrl, Alt or Meta is held" {
  set_time_limit(120s)
  tab = seat_tuft()
  for modifier in ["ctrl", "alt", "meta"] {
    tab.key_down(modifier)
    hold(tab, "down", 1s)
    expect reading(tab, "Orbit") == "70 s to go" and reading(tab, "Blade") == "In the sun"
    tab.key_up(modifier)
  }

  hold(tab, "down", 1s)
  expect reading(tab, "Orbit") == "69 s to go"
}

test "the razor follows the pointer, but only while it's pressed" {
  set_time_limit(120s)
  tab = seat_tuft()
  let_camera_settle()
  tab.point_at(css("#stage"), 500, 170)
  wait(1s)
  expect tab.is_visible("Little Tuft is in the chair")
  tab.pointer_down()
  tab.point_at(css("#stage"), 770, 220)
  expect becomes_true(7s, () => reading(tab, "Blade") == "In the shade")

  // If it flew on, it would be out of the night by now.
  tab.pointer_up()
  wait(3s)
  expect reading(tab, "Blade") == "In the shade"
}

test "a finger steers too" {
  set_time_limit(120s)
  tab = seat_tuft()
  let_camera_settle()
  tab.finger_down(css("#stage"), 770, 220)
  expect becomes_true(7s, () => reading(tab, "Blade") == "In the shade")
}

test "a finger goes on steering after another has brushed the screen" {
  set_time_limit(120s)
  tab = seat_tuft()
  let_camera_settle()
  tab.finger_down(css("#stage"), 770, 220)
  tab.finger_down(css("#stage"), 30, 220, finger: 2)
  tab.finger_up(finger: 2)
  expect becomes_true(7s, () => reading(tab, "Blade") == "In the shade")
}

test "whichever of three fingers are lifted, the latest that's left down steers" {
  set_time_limit(5m)
  tab = seat_tuft()
  let_camera_settle()
  orders: List<List<Int>> = [[1], [2], [3], [1, 2], [3, 1], [2, 3], [2, 3, 1]]
  for lifted in orders {
    left_down = [1, 2, 3].filter(finger => not lifted.has(finger))

    // The fingers that shouldn't steer point away from the night, unless they're all to be lifted.
    for finger in 1..=3 {
      is_nightward = left_down.is_empty() or left_down.last() == finger
      tab.finger_down(css("#stage"), if is_nightward { 770.0 } else { 30.0 }, 220, finger: finger)
    }

    for finger in lifted { tab.finger_up(finger: finger) }
    expect becomes_true(7s, () => reading(tab, "Blade") == "In the shade")
      == not left_down.is_empty()
    for finger in left_down { tab.finger_up(finger: finger) }
    start_over(tab)
    wait(2s)
  }
}
