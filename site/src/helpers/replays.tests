// Works a replay's timeline, and takes a shave up.
import test_tabs { BrowserTab, css, wait }
import ./tabs { one_frame }

// Little Tuft lasts this long if Up is held throughout.
pub const neglected_ticks = 3908

pub fn x_of(tab: BrowserTab, second: Int, last_tick: Int) -> F64 {
  tab.bounding_box(css(".timeline")).width * F64(60 * second) / F64(last_tick)
}

pub fn now(tab: BrowserTab) -> Text { tab.texts(css(".now")).join("") }

// Presses on the timeline of a shave that lasted this long.
pub fn go_to(tab: BrowserTab, second: Int, last_tick: Int) {
  tab.point_at(css(".timeline"), x_of(tab, second, last_tick) + 0.2, 20)
  tab.pointer_down()
  tab.pointer_up()
  expect now(tab) == "{second} s"
}

pub fn take_up(tab: BrowserTab, button: Str = "Take it from here") {
  tab.click(button)
  expect tab.is_visible("The master is rehearsing…")
  wait(one_frame)
}

// Takes up the shave in the mirror at this second.
pub fn retouch(tab: BrowserTab, second: Int, last_tick: Int) {
  tab.click("Watch it again")
  tab.click("Pause")
  go_to(tab, second, last_tick)
  take_up(tab)
  expect tab.is_visible("The razor is yours again")
}
