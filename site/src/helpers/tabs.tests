// Opens the page for a test.
import test_tabs { BrowserTab, open_blank_tab }
import ../rules/orbit

// Every frame has to be painted, so a small window and a low frame rate keep the tests quick.
pub const frames_per_second = 4
pub const one_frame = 1s / frames_per_second
pub const ticks_per_frame = orbit.ticks_per_second / frames_per_second

pub fn open_shop(
  width: Int = 800,
  height: Int = 600,
  has_touch: Bool = false,
  is_calm: Bool = false,
) -> BrowserTab {
  tab = open_blank_tab()
  if has_touch { tab.add_touch_screen() }
  if is_calm { tab.set_reduced_motion(true) }
  tab.resize(width, height)
  tab.visit("/")
  tab.set_frame_rate(frames_per_second)
  tab
}

pub fn open_phone(width: Int, height: Int) -> BrowserTab {
  open_shop(width: width, height: height, has_touch: true)
}

// A reload alone would bring back the usual frame rate.
pub fn reload(tab: BrowserTab) {
  tab.reload()
  tab.set_frame_rate(frames_per_second)
}
