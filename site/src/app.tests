import test_tabs { BoundingBox, BrowserTab, css, open_blank_tab, wait }
import ./rules/apprentice { Key }
import ./rules/shave { Shave }

with test_tabs

// Every frame has to be painted, so a small window and a low frame rate keep the tests quick.
pub fn open_shop() -> BrowserTab {
  tab = open_blank_tab()
  tab.resize(800, 600)
  tab.visit("/")
  tab.set_frame_rate(4)
  tab
}

pub fn open_phone(width: Int, height: Int) -> BrowserTab {
  tab = open_blank_tab()
  tab.add_touch_screen()
  tab.resize(width, height)
  tab.visit("/")
  tab.set_frame_rate(4)
  tab
}

pub fn choose(tab: BrowserTab, name: Str) {
  tab.click(name)
  expect tab.is_visible("Showing them in…")
  wait(250ms)
  expect tab.is_visible("{name} is in the chair")
}

pub fn hold(tab: BrowserTab, key: Str, time: Duration) {
  tab.key_down(key)
  wait(time)
  tab.key_up(key)
}

// Holds the keys on the page, and flies the test's own shave as the apprentice would with them.
pub fn fly(tab: BrowserTab, edit shave: Shave, keys: [Key], seconds: Int) {
  fly_frames(tab, edit shave, keys, 4 * seconds)
}

pub fn fly_frames(tab: BrowserTab, edit shave: Shave, keys: [Key], frames: Int) {
  start = shave.tick
  for _ in 0..frames * 15 { shave.advance(apprentice.steering(keys, shave)) }
  for key in keys { tab.key_down(key.name) }
  wait(250ms * (shave.tick - start).ceil_div(15))
  for key in keys { tab.key_up(key.name) }
}

// Half a pixel is allowed for rounding.
pub fn is_inside(box: BoundingBox, outer: BoundingBox) -> Bool {
  box.x > outer.x - 0.5
    and box.y > outer.y - 0.5
    and box.x + box.width < outer.x + outer.width + 0.5
    and box.y + box.height < outer.y + outer.height + 0.5
}

pub fn is_in_window(box: BoundingBox, width: Int, height: Int) -> Bool {
  is_inside(box, BoundingBox { x: 0, y: 0, width: F64(width), height: F64(height) })
}

test "the instructions stay until the player steers, even after a pause" {
  set_time_limit(120s)
  tab = open_shop()
  choose(tab, "Auntie Sleet")
  tab.press("escape")
  expect tab.is_visible("Paused")
  tab.click("Carry on")
  wait(1s)
  expect tab.is_visible("Auntie Sleet is in the chair")
  hold(tab, "d", 1s)
  expect not tab.is_visible("Auntie Sleet is in the chair")
}

pub fn reading(tab: BrowserTab, gauge: Str) -> Text {
  tab.texts(css("[data-name={gauge}] dd")).join("")
}

test "the fall waits for the player, and stops for a pause or a hidden tab" {
  set_time_limit(120s)
  tab = open_shop()
  choose(tab, "Little Tuft")
  wait(2s)
  expect reading(tab, "Orbit") == "70 s to go"
  hold(tab, "up", 2500ms)
  expect reading(tab, "Orbit") == "68 s to go"

  tab.click("Pause")
  wait(3s)
  tab.press("escape")
  expect not tab.is_visible("Paused") and reading(tab, "Orbit") == "68 s to go"
  wait(1s)
  tab.hide()
  tab.show()
  wait(2s)
  expect tab.is_visible("Paused")
  tab.click("Carry on")
  expect reading(tab, "Orbit") == "67 s to go"
}

test "a key that's held into a pause doesn't start the next shave" {
  set_time_limit(120s)
  tab = open_shop()
  choose(tab, "Little Tuft")
  tab.key_down("left")
  wait(2s)
  tab.click("Pause")
  tab.click("Start over")
  wait(2s)
  expect reading(tab, "Orbit") == "70 s to go" and tab.is_visible("Little Tuft is in the chair")
}

test "the sound stays off after a reload" {
  set_time_limit(120s)
  tab = open_shop()
  choose(tab, "Little Tuft")
  tab.click("Turn the sound off")
  tab.reload()
  choose(tab, "Little Tuft")
  tab.click("Turn the sound on")
  expect tab.is_visible("Turn the sound off")
}

test "on a phone, every customer is in view, and the instructions leave the buttons clear" {
  set_time_limit(120s)
  tab = open_shop()
  tab.resize(390, 800)
  last = tab.bounding_box("A stranger")
  expect last.y + last.height < 800.0 and last.x + last.width < 390.0
  choose(tab, "Little Tuft")
  briefing = tab.bounding_box(css(".briefing"))
  expect briefing.y + briefing.height < tab.bounding_box("Pause").y
}

test "the game stays paused if Escape is held a little too long" {
  set_time_limit(120s)
  tab = open_shop()
  choose(tab, "Little Tuft")
  hold(tab, "up", 1s)
  tab.key_down("escape")
  tab.key_repeat("escape")
  tab.key_up("escape")
  expect tab.is_visible("Paused")
}

test "a key that pauses or carries on does so once, however long it's held" {
  set_time_limit(120s)
  key = each("enter", "escape")
  tab = open_shop()
  choose(tab, "Little Tuft")
  hold(tab, "up", 1s)
  for repeats in 0..4 {
    tab.focus("Pause")
    for should_pause in [true, false] {
      tab.key_down(key)
      for _ in 0..repeats { tab.key_repeat(key) }
      tab.key_up(key)
      expect tab.is_visible("Paused") == should_pause
    }
  }
}

test "Space doesn't press Pause, but it carries on, once, however long it's held" {
  set_time_limit(120s)
  tab = open_shop()
  choose(tab, "Little Tuft")
  hold(tab, "up", 1s)
  for repeats in 0..4 {
    tab.focus("Pause")
    for is_paused in [false, true] {
      if is_paused { tab.press("enter") }
      expect tab.is_visible("Paused") == is_paused
      tab.key_down("space")
      for _ in 0..repeats { tab.key_repeat("space") }
      tab.key_up("space")
      expect not tab.is_visible("Paused") and reading(tab, "Blade") == "In the sun"
    }
  }
}
