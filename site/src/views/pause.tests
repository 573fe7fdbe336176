import test_tabs { BrowserTab, css, wait }
import ../helpers/flying { choose }
import ../helpers/layout { is_in_window, is_inside, rounding }
import ../helpers/tabs { open_phone }

with test_tabs

// Opens the menu, checks it and closes it.
fn check_menu(tab: BrowserTab, width: Int, height: Int) {
  tab.tap("Pause")
  wait(750ms)
  menu = tab.bounding_box(css("dialog"))
  expect is_in_window(menu, width, height)
  for button in ["Carry on", "Start over", "Watch the master", "Back to the shop"] {
    expect is_inside(tab.bounding_box(button), menu)
  }

  expect not tab.overflows_horizontally(css("dialog, dialog :is(ul, button)"))

  // The advice starts in view, has room for a few lines, and can be scrolled to its end.
  advice = tab.bounding_box(css("dialog ul"))
  expect is_inside(advice, menu) and advice.height > 70.0
  expect is_inside(tab.bounding_box(css("dialog li:first-child")), advice)
  tab.scroll_by(css("dialog ul"), 0, 1000)
  expect is_inside(tab.bounding_box(css("dialog li:last-child")), advice, slack: rounding)
  tab.tap("Carry on")
  wait(750ms)
}

test "on a phone, the pause menu's four buttons are whole and in view, and the advice can be read" {
  set_time_limit(120s)
  (width, height) = each((320, 568), (360, 740), (568, 320), (667, 375), (844, 390))
  tab = open_phone(width, height)
  choose(tab, "Little Tuft")
  check_menu(tab, width, height)
}

test "the pause menu fits any screen from 320 by 568 up, held either way" {
  set_time_limit(5m)
  tab = open_phone(320, 568)
  choose(tab, "Little Tuft")
  for short in [320, 344, 375, 430, 481, 568] {
    for long in [568, 667, 932] {
      for (width, height) in [(short, long), (long, short)] {
        tab.resize(width, height)
        check_menu(tab, width, height)
      }
    }
  }
}
