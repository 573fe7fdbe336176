import test_tabs { BrowserTab, css, role, wait }
import ../app { choose, hold, open_shop, reading }
import ../rules/booking
import ../rules/customers { Regular }
import ../rules/master { Master }
import ../rules/neck
import ../rules/words

with test_tabs

test "a lesson plays again as it was flown, can be paused or left, and ends at its mirror" {
  set_time_limit(10m)
  var shave = booking.book(Regular.tuft.customer()), barber = Master()
  tab = open_shop()
  choose(tab, "Little Tuft")
  tab.click("Pause")
  tab.click("Watch the master")
  wait(76s)
  tab.click("Watch it again")
  wait(2s)
  tab.click("Pause")
  wait(2s)
  expect reading(tab, "Orbit") == "68 s to go"
  tab.press("escape")
  wait(1s)
  tab.hide()
  tab.show()
  wait(2s)
  expect reading(tab, "Orbit") == "67 s to go" and tab.is_visible("Play")
  tab.click("Back to the mirror")

  tab.click("Watch it again")
  expect tab.is_visible(role(:img, "The face of Little Tuft"))
  for _ in 0..14 {
    // The player's keys can't jog it.
    hold(tab, "up", 5s)
    for _ in 0..300 { shave.advance(barber.steer(shave)) }
    expect reading(tab, "Spin") == words.day_length(shave.turning_speed())
    expect reading(tab, "Neck") == "{neck.percent_sound(shave.damage)}% whole"
    expect reading(tab, "Blade") == words.blade_state(shave)
  }

  wait(5s)
  expect tab.is_visible("The master saved Little Tuft")
  expect tab.name_of(css("#scroll")) == "A tail of {shave.hair.tail.size} strokes"
  expect tab.stored(:local, "best-shaves") is none
}
