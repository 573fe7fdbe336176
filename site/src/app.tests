import test_tabs { BrowserTab, open_blank_tab, wait }

with test_tabs

// Every frame has to be painted, so a small window and a low frame rate keep the tests quick.
pub fn open_shop() -> BrowserTab {
  tab = open_blank_tab()
  tab.resize(800, 600)
  tab.visit("/")
  tab.set_frame_rate(4)
  tab
}

pub fn hold(tab: BrowserTab, key: Str, time: Duration) {
  tab.key_down(key)
  wait(time)
  tab.key_up(key)
}

test "the instructions stay until the player steers, even after a pause" {
  tab = open_shop()
  tab.click("Auntie Sleet")
  tab.press("escape")
  expect tab.is_visible("Paused")
  tab.click("Carry on")
  wait(1s)
  expect tab.is_visible("Auntie Sleet is in the chair")
  hold(tab, "d", 1s)
  expect not tab.is_visible("Auntie Sleet is in the chair")
}
