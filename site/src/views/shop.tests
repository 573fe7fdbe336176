import test_tabs { css, wait }
import ../helpers/flying { choose, hold, reading }
import ../helpers/layout { is_in_window, is_inside }
import ../helpers/tabs { open_shop, reload }

with test_tabs

test "saving a customer earns a seal, which outlasts a reload, and only a better shave replaces" {
  set_time_limit(10m)
  (earlier, seal) = each((3, "17%"), (90, "90%"))
  tab = open_shop()
  expect tab.count(css(".seal")) == 0
  tab.store(:local, "best-shaves", "\{\"percents\": \{\"Little Tuft\": {earlier}}}")

  // Flying round and round at one height is just enough for the first customer.
  choose(tab, "Little Tuft")
  hold(tab, "right", 76s)
  expect tab.is_visible("You saved Little Tuft")
  expect tab.is_visible("Past the sun, with the neck 17% whole.")
  reload(tab)
  expect tab.texts(css("li:first-child .seal")) == [seal] and tab.count(css(".seal")) == 1
}

test "a stranger takes the chair, and a regular can follow" {
  set_time_limit(120s)
  tab = open_shop()
  tab.click("A stranger")
  expect test_tabs.becomes_true(2s, () => tab.has_text(css("h2"), "Stranger No."))
  hold(tab, "down", 1s)
  tab.click("Pause")
  tab.click("Back to the shop")
  choose(tab, "Old Sungrazer")
  expect reading(tab, "Orbit") == "120 s to go" and tab.is_visible("Closer. I said closer.")
}

test "the keyboard can find out what a seal means, as the mouse can" {
  set_time_limit(120s)
  meaning = "Your best shave left the neck 64% whole"
  tab = open_shop()
  tab.store(:local, "best-shaves", "\{\"percents\": \{\"Auntie Sleet\": 64}}")
  tab.press("tab")
  wait(1s)
  expect tab.is_focused("Little Tuft") and not tab.is_visible(meaning)
  tab.press("tab")
  wait(1s)
  expect tab.is_visible(meaning)
  tab.press("tab")
  tab.hover(css(".seal"))
  wait(1s)
  expect tab.is_visible(meaning)

  // The tooltip lies over this button, and mustn't keep the pointer from it.
  tab.point_at("Lady Hoarfrost", 60, 20)
}

test "the album is in view in the shop, on a laptop and on a phone" {
  set_time_limit(120s)
  tab = open_shop()
  for (width, height) in [(1280, 720), (800, 600), (390, 800)] {
    tab.resize(width, height)
    expect is_inside(tab.bounding_box("The album"), tab.bounding_box(css(".shop")))
  }
}

test "on a phone, every customer is in view, and the instructions leave the buttons clear" {
  set_time_limit(120s)
  tab = open_shop()
  tab.resize(390, 800)
  expect is_in_window(tab.bounding_box("A stranger"), 390, 800)
  choose(tab, "Little Tuft")
  briefing = tab.bounding_box(css(".briefing"))
  expect briefing.y + briefing.height < tab.bounding_box("Pause").y
}
