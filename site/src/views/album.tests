import test_tabs { BrowserTab, becomes_true, css, open_blank_tab, role, wait }
import ../app { choose, fly, hold, open_shop, reading }
import ../rules/booking
import ../rules/customers { Regular }
import ../rules/entry { Entry, noon }
import ./mirror { check_mirror, finish }

with test_tabs

pub fn file_name(number: Int) -> Text { "album/{number.zero_pad(9)}-test" }

// Puts these in the album, oldest first, as if from an earlier visit.
pub fn stock(tab: BrowserTab, entries: [Entry]) {
  for i, entry in entries { tab.store_file(file_name(i + 1), entry.to_file()) }
}

// Opens the album, and returns what its entries say, leaving out the dates.
pub fn browse(tab: BrowserTab) -> List<Text> {
  tab.click("The album")
  expect becomes_true(5s, () => tab.count(css(".album ol")) == 1)
  listed(tab)
}

pub fn listed(tab: BrowserTab) -> List<Text> {
  tab.texts(css(".album li")).map(it => Text(it.cut_text(" Feb ").0.cut_text(" Mar ").0))
}

// The first entry is number 1.
pub fn open_entry(tab: BrowserTab, number: Int) {
  tab.click(css(".album li:nth-child({number}) button"))
  expect becomes_true(5s, () => not tab.is_visible("Opening it…"))
}

test "a shave goes into the album as it ends, and opens again without adding an entry or a record" {
  set_time_limit(10m)
  var shave = booking.book(Regular.tuft.customer())
  tab = open_shop()
  expect browse(tab) == []
  expect tab.is_visible("It's empty. Each shave that you fly to its end goes in here.")
  tab.click("Close the album")

  // The first try is abandoned, and the reload comes during the second's farewell.
  choose(tab, "Little Tuft")
  hold(tab, "down", 2s)
  tab.click("Pause")
  tab.click("Start over")
  fly(tab, edit shave, [:right], 70)
  wait(1s)
  tab.store(:local, "best-shaves", none)
  tab.reload()
  tab.set_frame_rate(4)
  entries = browse(tab)
  expect entries == ["Little Tuft Neck 17% whole, {shave.hair.tail.size} strokes"]
  expect tab.has_text(css(".album small"), "Mar 1, 2027")

  open_entry(tab, 1)
  expect tab.is_visible("You saved Little Tuft") and tab.is_visible("Shave again")
  wait(11s)
  check_mirror(tab, shave)
  tab.click("Next customer")
  expect browse(tab) == entries and tab.stored(:local, "best-shaves") is none
}
