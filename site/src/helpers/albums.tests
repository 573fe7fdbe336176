// Fills the album, reads it and opens its entries.
import test_tabs { BrowserTab, becomes_true, css }
import ../rules/entry { Entry }
import ./replays { neglected_ticks, retouch }

pub const unkept = "This shave wasn't kept, since the browser won't store it."

pub fn file_name(number: Int) -> Text { "album/{number.zero_pad(9)}-test" }

// Puts these in the album, oldest first, as if from an earlier visit.
pub fn stock(tab: BrowserTab, entries: [Entry]) {
  for i, entry in entries { tab.store_file(file_name(i + 1), entry.to_file()) }
}

// Opens the album, and returns what its entries say, leaving out the dates.
pub fn browse(tab: BrowserTab) -> List<Text> {
  tab.click("The album")
  expect becomes_true(5s, () => tab.count(css(".album ol")) == 1)
  listed(tab)
}

pub fn listed(tab: BrowserTab) -> List<Text> {
  tab.texts(css(".album li")).map(it => Text(it.cut_text(" Feb ").0.cut_text(" Mar ").0))
}

// The first entry is number 1.
pub fn open_entry(tab: BrowserTab, number: Int) {
  tab.click(css(".album li:nth-child({number}) button"))
  expect becomes_true(5s, () => not tab.is_visible("Opening it…"))
}

// Goes from the shop to the mirror of the album's newest shave.
pub fn open_newest(tab: BrowserTab) {
  _ = browse(tab)
  open_entry(tab, 1)
}

// Little Tuft's neglect is the newest entry, and this gets ready to lose him again from 55 s.
pub fn prepare_to_lose(tab: BrowserTab) {
  open_newest(tab)
  retouch(tab, 55, neglected_ticks)
}
