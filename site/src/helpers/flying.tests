// Seats a customer, flies the razor and reads the gauges.
import test_tabs { BrowserTab, css, wait }
import ../rules/apprentice { Key }
import ../rules/master { Master }
import ../rules/move { Move }
import ../rules/shave { Shave }
import ./tabs { frames_per_second, one_frame, open_shop, ticks_per_frame }

pub fn choose(tab: BrowserTab, name: Str) {
  tab.click(name)
  expect tab.is_visible("Showing them in…")
  wait(one_frame)
  expect tab.is_visible("{name} is in the chair")
}

pub fn seat_tuft() -> BrowserTab {
  tab = open_shop()
  choose(tab, "Little Tuft")
  tab
}

// The camera swoops in from the shop, and until it's there a test can't tell where anything is.
pub fn let_camera_settle() { wait(8s) }

pub fn start_over(tab: BrowserTab) {
  tab.click("Pause")
  tab.click("Start over")
}

pub fn start_lesson(tab: BrowserTab) {
  tab.click("Pause")
  tab.click("Watch the master")
}

// Flies the test's own shave as far as a lesson goes in one frame.
pub fn follow_lesson(edit shave: Shave, edit barber: Master) {
  for _ in 0..ticks_per_frame { shave.advance(Move(barber.steer(shave))) }
}

pub fn hold(tab: BrowserTab, key: Str, time: Duration) {
  tab.key_down(key)
  wait(time)
  tab.key_up(key)
}

// Holds the keys on the page, and flies the test's own shave as the apprentice would with them.
pub fn fly(tab: BrowserTab, edit shave: Shave, keys: [Key], seconds: Int) {
  fly_frames(tab, edit shave, keys, frames_per_second * seconds)
}

pub fn fly_frames(tab: BrowserTab, edit shave: Shave, keys: [Key], frames: Int) {
  start = shave.tick
  for _ in 0..frames * ticks_per_frame { shave.advance(Move(apprentice.steering(keys, shave))) }
  for key in keys { tab.key_down(key.name) }
  wait(one_frame * (shave.tick - start).ceil_div(ticks_per_frame))
  for key in keys { tab.key_up(key.name) }
}

// Holds the keys until the shave is over, and then waits out the farewell and the scroll's tour.
pub fn finish(tab: BrowserTab, edit shave: Shave, keys: [Key]) {
  fly(tab, edit shave, keys, shave.comet.customer.seconds)
  wait(16s)
}

pub fn reading(tab: BrowserTab, gauge: Str) -> Text {
  tab.texts(css("[data-name={gauge}] dd")).join("")
}

pub fn is_folded(tab: BrowserTab) -> Bool { reading(tab, "Blade") == "Folded" }
