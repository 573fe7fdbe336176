import test_tabs { BrowserTab, becomes_true, css, wait }
import ../helpers/albums {
  browse, file_name, listed, open_entry, open_newest, prepare_to_lose, stock, unkept,
}
import ../helpers/flying { choose, fly, hold, start_over }
import ../helpers/replays { neglected_ticks, retouch }
import ../helpers/scrolls { check_mirror, save_scroll }
import ../helpers/tabs { open_shop, reload }
import ../rules/booking
import ../rules/chair { Chair, held, let_the_master_finish }
import ../rules/customers { Regular }
import ../rules/entry { Entry, Label, noon }
import ../rules/neck

with test_tabs

test "a shave goes into the album as it ends, and opens again without adding an entry or a record" {
  set_time_limit(10m)
  var shave = booking.book(Regular.tuft.customer())
  tab = open_shop()
  expect browse(tab) == []
  expect tab.is_visible("It's empty. Each shave that you fly to its end goes in here.")
  tab.click("Close the album")

  // The first try is abandoned, and the reload comes during the second's farewell.
  choose(tab, "Little Tuft")
  hold(tab, "down", 2s)
  start_over(tab)
  fly(tab, edit shave, [:right], 70)
  wait(1s)
  tab.store(:local, "best-shaves", none)
  reload(tab)
  entries = browse(tab)
  expect entries == ["Little Tuft Neck 17% whole, {shave.hair.tail.size} strokes"]
  expect tab.has_text(css(".album small"), "Mar 1, 2027") and tab.count(css(".album img")) == 1

  open_entry(tab, 1)
  expect tab.is_visible("You saved Little Tuft") and tab.is_visible("Shave again")
  wait(11s)
  check_mirror(tab, shave)
  tab.click("Next customer")
  expect browse(tab) == entries and tab.stored(:local, "best-shaves") is none
}

fn saved_by_master(regular: Regular) -> Chair {
  var chair = Chair(regular.customer())
  let_the_master_finish(edit chair)
  chair
}

test "a retouched shave is a new entry, and the old one keeps its strokes" {
  set_time_limit(10m)
  earlier = held(:tuft, [:right, :down])
  var retouched = copy earlier
  expect retouched.take_up(300) is not none
  var shave = copy retouched.shave
  tab = open_shop()
  stock(tab, [Entry(earlier, noon())])
  open_newest(tab)
  retouch(tab, 5, earlier.shave.tick)
  fly(tab, edit shave, [:left], 65)
  wait(5s)

  reload(tab)
  expect browse(tab) == [
    "Little Tuft Retouched Neck {neck.percent_sound(shave.damage)}% whole, {shave.hair.tail.size} strokes",
    "Little Tuft Neck 0% whole, 33 strokes",
  ]
  for number, (flown, is_retouched) in [(shave, true), (earlier.shave, false)] {
    open_entry(tab, number + 1)
    wait(11s)
    check_mirror(tab, flown, is_retouched: is_retouched)
    tab.click(if flown.outcome() == :saved { "Next customer" } else { "Back to the shop" })
    _ = browse(tab)
  }
}

test "a retouched shave sets no record, but one that's taken up at the very start does" {
  set_time_limit(10m)
  tab = open_shop()
  tab.store(:local, "best-shaves", "\{\"percents\": \{\"Auntie Sleet\": 60}}")
  stock(tab, [Entry(saved_by_master(:sleet), noon())])
  open_newest(tab)
  retouch(tab, 84, 85 * 60)
  hold(tab, "up", 7s)
  expect tab.is_visible("You saved Auntie Sleet") and tab.is_visible("Retouched")
  expect tab.is_visible("Past the sun, with the neck 100% whole.")
  tab.click("Next customer")
  expect tab.texts(css(".seal")) == ["60%"]

  open_newest(tab)
  retouch(tab, 0, 85 * 60)
  var shave = booking.book(Regular.sleet.customer())
  fly(tab, edit shave, [:up], 5)
  fly(tab, edit shave, [:left, :down], 50)
  fly(tab, edit shave, [:right, :down], 30)
  wait(5s)
  expect tab.is_visible("Past the sun, with the neck 70% whole.")
    and not tab.is_visible("Retouched")
  tab.click("Next customer")
  expect tab.texts(css(".seal")) == ["70%"]
}

fn readings(tab: BrowserTab) -> List<Text> { tab.texts(css(".gauge dd")) }

test "a stranger flown by keys and pointer is the same after a reload and any jumps" {
  set_time_limit(10m)
  tab = open_shop()
  tab.click("A stranger")
  expect becomes_true(2s, () => tab.has_text(css("h2"), "Stranger No."))
  greeting = tab.texts(css("h2"))
  tab.key_down("down")
  hold(tab, "right", 5s)
  tab.key_up("down")
  var gauges: List<List<Text>> = [readings(tab)]
  tab.point_at(css("#stage"), 613, 447)
  tab.pointer_down()
  wait(5s)
  gauges.push(readings(tab))
  tab.resize(700, 500)
  wait(5s)
  gauges.push(readings(tab))
  tab.pointer_up()
  tab.click("Pause")
  wait(1s)
  tab.click("Carry on")
  tab.key_down("up")
  expect becomes_true(110s, () => tab.is_visible("Save the scroll"))
  tab.key_up("up")
  wait(11s)
  expect not tab.is_visible("Not one lock was cut, so there's no tail to see.")
  first = save_scroll(tab)

  reload(tab)
  expect browse(tab).size == 1
  open_entry(tab, 1)
  tab.click("Watch it again")
  tab.click("Pause")
  for (key, moment) in [("right", 0), ("right", 1), ("right", 2), ("left", 1), ("left", 0)] {
    tab.press(key)
    expect readings(tab) == gauges[moment]
  }

  tab.click("Back to the mirror")
  wait(11s)
  expect save_scroll(tab) == first
  tab.click("Try again")
  expect tab.texts(css("h2")) == greeting
  tab.click("Pause")
  tab.click("Back to the shop")
  expect browse(tab).size == 1
}

// Two saves of Little Tuft with 80%, which have 1 and 2 strokes, and then 18 losses.
fn full_album() -> List<Entry> {
  lost = Entry(held(:tuft, [:up]), noon())
  saves =
    [1, 2].map(strokes => Entry { ..lost, label: Label { ..lost.label, percent: 80, strokes } })
  saves + List.filled(18, lost)
}

const loss = "Little Tuft Neck 0% whole, 0 strokes"
const retouched_loss = "Little Tuft Retouched Neck 0% whole, 0 strokes"
const first_save = "Little Tuft Neck 80% whole, 1 stroke"

fn expected(retouched: Int, lost: Int) -> List<Text> {
  List.filled(retouched, Text(retouched_loss)) + List.filled(lost, Text(loss)) + [first_save]
}

test "the twenty-first shave pushes out the later of two equal saves, once the browser has kept it" {
  set_time_limit(10m)
  tab = open_shop()
  stock(tab, full_album())
  for is_full in [true, false] {
    tab.set_storage_full(is_full)
    prepare_to_lose(tab)
    hold(tab, "up", 16s)
    tab.click("Back to the shop")
    entries = browse(tab)
    expect entries.size == 20 and (entries == expected(1, 18)) == not is_full
    expect (tab.stored_file(file_name(2)) is none) == not is_full
    tab.click("Close the album")
  }
}

test "two tabs that finish at the same moment both keep their shaves, and a third sees them come" {
  set_time_limit(10m)
  tabs = [open_shop(), open_shop()]
  stock(tabs[0], full_album())
  for tab in tabs { prepare_to_lose(tab) }
  onlooker = open_shop()
  expect browse(onlooker).size == 20
  for tab in tabs { tab.key_down("up") }
  wait(16s)
  expect listed(onlooker) == expected(2, 17)
  expect List.filled_by(20, i => i + 1).filter(n => onlooker.stored_file(file_name(n)) is none)
    == [2, 3]
}

const unopened = "This shave can't be opened."

test "an entry that's damaged, or plays out differently, says so, and the others still open" {
  set_time_limit(10m)
  lost = Entry(held(:tuft, [:up]), noon())
  var altered = copy lost, damaged = lost.to_file()
  altered.steering[100].x += 0.001
  damaged[damaged.size / 2] ^= 1
  tab = open_shop()
  tab.store(:local, "best-shaves", "\{\"percents\": \{\"Auntie Sleet\": 60}}")
  stock(tab, [Entry(saved_by_master(:rime), noon()), lost, lost, altered])
  tab.store_file(file_name(2), damaged)
  reload(tab)
  expect browse(tab)[..3] == [loss, loss, unopened]
  open_entry(tab, 1)
  expect listed(tab)[..3] == [unopened, loss, unopened]

  open_entry(tab, 2)
  expect tab.is_visible("Little Tuft came apart")
  tab.click("Back to the shop")
  _ = browse(tab)
  open_entry(tab, 4)
  expect tab.is_visible("You saved Professor Rime")
  tab.click("Next customer")
  expect tab.texts(css(".seal")) == ["60%"]
}

test "a shave that the browser won't keep says so, and can be replayed, taken up and saved" {
  set_time_limit(10m)
  tab = open_shop()
  stock(tab, [Entry(held(:tuft, [:up]), noon())])
  tab.set_storage_full(true)
  prepare_to_lose(tab)
  hold(tab, "up", 26s)
  expect tab.is_visible(unkept)
  _ = save_scroll(tab)
  tab.click("Watch it again")
  tab.click("Back to the mirror")
  expect tab.is_visible(unkept)

  tab.set_storage_full(false)
  retouch(tab, 55, neglected_ticks)
  hold(tab, "up", 16s)
  expect tab.is_visible("Little Tuft came apart") and not tab.is_visible(unkept)
  tab.click("Back to the shop")
  expect browse(tab) == [retouched_loss, loss]
}

test "on an upright phone, a finger opens the oldest entry, and slides a scroll that rests tall" {
  set_time_limit(10m)
  (width, height, is_calm) = each((390, 800, false), (320, 568, true))
  lost = Entry(held(:tuft, [:up]), noon())
  tab = open_shop(width: width, height: height, has_touch: true, is_calm: is_calm)
  stock(tab, [Entry(held(:hoarfrost, [:down, :left]), noon())] + List.filled(19, lost))
  tab.tap("The album")
  expect becomes_true(5s, () => listed(tab).size == 20)
  expect not tab.overflows_horizontally(css(".album"))

  (first, oldest) = (css(".album li:first-child"), css(".album li:last-child button"))
  top = tab.bounding_box(first).y
  tab.finger_down(first, 100, 70)
  tab.finger_move(first, 100, -20)
  tab.finger_up()
  expect tab.bounding_box(first).y < top - 40.0
  tab.tap(oldest)
  wait(12s)

  (frame, rest) = (tab.bounding_box(css(".painting")), tab.bounding_box(css("#scroll")))
  expect rest.height >= F64(height) / 3.0 and rest.width > 3.0 * F64(width)
  expect frame.y <= rest.y and rest.y + rest.height <= frame.y + frame.height

  // A tour ends at the mirror, and without one the scroll rests at its title.
  slide = if is_calm { -100.0 } else { 100.0 }
  tab.finger_down(css(".painting"), 150, frame.height / 2.0)
  tab.finger_move(css(".painting"), 150.0 + slide, frame.height / 2.0)
  tab.finger_up()
  wait(2s)
  slid = tab.bounding_box(css("#scroll"))
  expect (slid.x - rest.x) / slide > 0.8 and slid.height.is_near(rest.height, 0.5)
}
