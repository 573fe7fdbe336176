// Waiting for the player, pausing and carrying on. Other page tests are beside what they test.
import test_tabs { wait }
import ./helpers/flying { choose, hold, reading, seat_tuft, start_over }
import ./helpers/tabs { open_shop }

with test_tabs

test "the instructions stay until the player steers, even after a pause" {
  set_time_limit(120s)
  tab = open_shop()
  choose(tab, "Auntie Sleet")
  tab.press("escape")
  expect tab.is_visible("Paused")
  tab.click("Carry on")
  wait(1s)
  expect tab.is_visible("Auntie Sleet is in the chair")
  hold(tab, "d", 1s)
  expect not tab.is_visible("Auntie Sleet is in the chair")
}

test "the fall waits for the player, and stops for a pause or a hidden tab" {
  set_time_limit(120s)
  tab = seat_tuft()
  wait(2s)
  expect reading(tab, "Orbit") == "70 s to go"
  hold(tab, "up", 2500ms)
  expect reading(tab, "Orbit") == "68 s to go"

  tab.click("Pause")
  wait(3s)
  tab.press("escape")
  expect not tab.is_visible("Paused") and reading(tab, "Orbit") == "68 s to go"
  wait(1s)
  tab.hide()
  tab.show()
  wait(2s)
  expect tab.is_visible("Paused")
  tab.click("Carry on")
  expect reading(tab, "Orbit") == "67 s to go"
}

test "a key that's held into a pause doesn't start the next shave" {
  set_time_limit(120s)
  tab = seat_tuft()
  tab.key_down("left")
  wait(2s)
  start_over(tab)
  wait(2s)
  expect reading(tab, "Orbit") == "70 s to go" and tab.is_visible("Little Tuft is in the chair")
}

test "the game stays paused if Escape is held a little too long" {
  set_time_limit(120s)
  tab = seat_tuft()
  hold(tab, "up", 1s)
  tab.key_down("escape")
  tab.key_repeat("escape")
  tab.key_up("escape")
  expect tab.is_visible("Paused")
}

test "a key that pauses or carries on does so once, however long it's held" {
  set_time_limit(120s)
  key = each("enter", "escape")
  tab = seat_tuft()
  hold(tab, "up", 1s)
  for repeats in 0..4 {
    tab.focus("Pause")
    for should_pause in [true, false] {
      tab.key_down(key)
      for _ in 0..repeats { tab.key_repeat(key) }
      tab.key_up(key)
      expect tab.is_visible("Paused") == should_pause
    }
  }
}

test "Space doesn't press Pause, but it carries on, once, however long it's held" {
  set_time_limit(120s)
  tab = seat_tuft()
  hold(tab, "up", 1s)
  for repeats in 0..4 {
    tab.focus("Pause")
    for is_paused in [false, true] {
      if is_paused { tab.press("enter") }
      expect tab.is_visible("Paused") == is_paused
      tab.key_down("space")
      for _ in 0..repeats { tab.key_repeat("space") }
      tab.key_up("space")
      expect not tab.is_visible("Paused") and reading(tab, "Blade") == "In the sun"
    }
  }
}
