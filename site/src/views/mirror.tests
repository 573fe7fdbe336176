import test_tabs { BrowserTab, becomes_true, css, wait }
import ../app { choose, fly, fly_frames, hold, is_in_window, is_inside, open_shop, reading }
import ../rules/apprentice { Key, keys_toward }
import ../rules/booking
import ../rules/chair { held }
import ../rules/customers { Regular }
import ../rules/entry { Entry, noon }
import ../rules/hair { Clipping }
import ../rules/shave { Shave }
import ./album
import ./picture { Picture }

with test_tabs

// Saves the scroll, and checks at 200 places that the file has the very pixels that are on show.
pub fn save_scroll(tab: BrowserTab) -> Picture {
  (canvas, earlier) = (css("#scroll"), tab.downloads().size)
  tab.click("Save the scroll")
  wait(1s)
  saved = Picture(tab.downloads()[earlier].body)
  expect tab.attribute(canvas, "width") == "{saved.width}"
  expect tab.attribute(canvas, "height") == "{saved.height}"

  box = tab.bounding_box(canvas)
  (across, down) = (box.width / F64(saved.width), box.height / F64(saved.height))
  for i in 1..=200 {
    (x, y) = (i * saved.width / 201, i * 77 % 201 * saved.height / 201)
    expect saved.color_at(x, y)
      == tab.color_at(canvas, (F64(x) + 0.5) * across, (F64(y) + 0.5) * down)
  }

  saved
}

fn check_legend(tab: BrowserTab, cuts: [Clipping]) {
  expect tab.texts(css("li")) == [
    "{cuts.count(it => it.role == :driving)} red, which slowed the spin",
    "{cuts.count(it => it.role == :braking)} blue, which sped it up",
    "{cuts.count(it => it.role == :resting)} gray, from an even head",
  ]
}

// The mirror shows this shave's tail and nothing else, in words and in the picture.
pub fn check_mirror(tab: BrowserTab, shave: Shave, is_retouched: Bool = false) {
  expect tab.name_of(css("#scroll")) == "A tail of {shave.hair.tail.size} strokes"
  check_legend(tab, shave.hair.tail)
  saved = save_scroll(tab)
  tail.check_all_seen(saved, shave)
  tail.check_strokes(saved, shave)
  tail.check_no_stray_ink(saved, shave)
  expect tab.is_visible("Retouched") == is_retouched
  expect tail.is_marked_retouched(saved) == is_retouched
}

// Holds the keys until the shave is over, and then waits out the farewell and the scroll's tour.
pub fn finish(tab: BrowserTab, edit shave: Shave, keys: [Key]) {
  fly(tab, edit shave, keys, shave.comet.customer.seconds)
  wait(16s)
}

test "the master saves a comet, and the scroll shows his cuts in order" {
  set_time_limit(5m)
  ending = booking.rehearse(booking.book(Regular.tuft.customer()))
  tab = open_shop()
  choose(tab, "Little Tuft")
  tab.click("Pause")
  tab.click("Watch the master")

  // The player's keys can't jog his elbow.
  hold(tab, "left", 72s)
  expect tab.is_visible("Is it over? Oh, do let me see!")
  wait(14s)
  expect tab.is_visible("The master saved Little Tuft")
  expect tab.is_visible("Past the sun, with the neck {100 - ending.damage / 1200}% whole.")

  // After the tour, the entire scroll is in the window.
  box = tab.bounding_box(css("#scroll"))
  expect box.x >= 0.0 and box.x + box.width <= 800.0

  check_mirror(tab, ending)
  expect tab.downloads().map(file => file.name) == ["The tail of Little Tuft.png"]
  tab.click("Next customer")

  // The player gets no credit for his work.
  expect tab.is_visible("A stranger") and tab.count(css(".seal")) == 0
}

test "the page's keys fly all eight ways just as the apprentice's do" {
  set_time_limit(10m)
  var shave = booking.book(Regular.grazer.customer())
  tab = open_shop()
  choose(tab, "Old Sungrazer")
  ways: List<List<Key>> = [
    [:down],
    [:right],
    [:down, :right],
    [:up, :right],
    [],
    [:down, :left],
    [:up, :left],
    [:left],
    [:up],
  ]
  for keys in ways { fly(tab, edit shave, keys, 1) }
  finish(tab, edit shave, [:down, :right])
  check_mirror(tab, shave)
}

test "a comet that comes apart keeps its tail, which is packed, and the next try starts afresh" {
  set_time_limit(10m)
  booked = booking.book(Regular.hoarfrost.customer())
  var first = copy booked, second = copy booked
  tab = open_shop()
  choose(tab, "Lady Hoarfrost")
  fly(tab, edit first, [:right], 5)
  finish(tab, edit first, [:down, :left])
  expect tab.is_visible("Lady Hoarfrost came apart") and first.hair.tail.size > 250
  check_mirror(tab, first)

  tab.click("Try again")
  finish(tab, edit second, [:down, :right])
  expect 10 < second.hair.tail.size < 50
  check_mirror(tab, second)
}

test "on the player's turn, during a lesson or after it, the tail has none of the master's cuts" {
  set_time_limit(10m)
  (lesson, is_over) = each((20s, false), (76s, true))
  var shave = booking.book(Regular.tuft.customer())
  tab = open_shop()
  choose(tab, "Little Tuft")
  tab.click("Pause")
  tab.click("Watch the master")
  wait(lesson)
  expect tab.is_visible("The master saved Little Tuft") == is_over

  tab.click("My turn")
  finish(tab, edit shave, [:right])
  expect tab.is_visible("You saved Little Tuft")
  check_mirror(tab, shave)
}

test "the strokes of a young cowlick show on the scroll, down to the shortest that can be cut" {
  set_time_limit(10m)
  var shave = booking.book(Regular.rime.customer())
  cowlick = shave.comet.follicles.size - 2
  root = shave.comet.follicles[cowlick].root
  cave = shave.comet.terrain.caves.first_where(it => it.holds(root)) else panic("it has a cave")
  tab = open_shop()
  choose(tab, "Professor Rime")
  for goal in cave.path {
    while (goal - shave.razor.position).length() > 60.0 {
      expect shave.seconds() < 10.0
      fly_frames(tab, edit shave, keys_toward(goal, shave), 1)
    }
  }

  // The blade goes for the root, and does so again just before the cowlick has grown back in sight.
  while shave.hair.tail.count(it => it.lock == cowlick) < 2 {
    expect shave.seconds() < 20.0
    keys = if shave.hair.locks[cowlick].length > 950 { keys_toward(root, shave) } else { [] }
    fly_frames(tab, edit shave, keys, 1)
  }

  finish(tab, edit shave, [])
  expect shave.hair.tail.filter(it => it.lock == cowlick).map(it => it.length / 100)[..2]
    == [15, 10]
  check_mirror(tab, shave)
}

test "a neglected comet comes apart, and can be tried again" {
  set_time_limit(5m)
  tab = open_shop()
  choose(tab, "Little Tuft")
  hold(tab, "up", 55s)
  expect tab.count(css(".urgent[data-name=Spin]")) == 1 and reading(tab, "Neck") != "100% whole"
  hold(tab, "up", 15s)
  expect tab.is_visible("Little Tuft came apart")
  expect tab.is_visible("Not one lock was cut, so there's no tail to see.")
  tab.click("Try again")
  expect reading(tab, "Neck") == "100% whole" and reading(tab, "Orbit") == "70 s to go"
  expect tab.count(css(".urgent")) == 0 and tab.stored(:local, "best-shaves") is none
}

// All four edges of the scroll are inside both its frame and the window.
fn is_scroll_whole(tab: BrowserTab, width: Int, height: Int) -> Bool {
  scroll = tab.bounding_box(css("#scroll"))
  scroll.height > 30.0
    and is_inside(scroll, tab.bounding_box(css(".painting")))
    and is_in_window(scroll, width, height)
}

fn check_show_all(tab: BrowserTab, width: Int, height: Int) {
  for _ in 0..2 { tab.click("Zoom in") }
  wait(1s)
  expect not is_scroll_whole(tab, width, height)
  tab.click("Show all")
  expect becomes_true(2s, () => is_scroll_whole(tab, width, height))
}

test "in a low, wide window the scroll rests wholly in view, and on an upright phone it rests tall" {
  set_time_limit(10m)
  tab = open_shop()
  choose(tab, "Little Tuft")
  tab.key_down("right")
  hold(tab, "down", 64s)
  for (width, height) in [(568, 320), (844, 340), (844, 390), (1366, 657)] {
    tab.resize(width, height)
    show_afresh(tab)
    wait(11s)
    expect is_scroll_whole(tab, width, height)
    check_show_all(tab, width, height)
  }

  tab.resize(390, 844)
  show_afresh(tab)
  wait(11s)
  expect tab.bounding_box(css("#scroll")).height >= 844.0 / 3.0
}

fn show_afresh(tab: BrowserTab) {
  tab.click("Watch it again")
  tab.click("Back to the mirror")
}

const widths = [320, 480, 568, 700, 701, 844, 1366, 2560]
const heights = [240, 320, 390, 481, 568, 657, 701, 1024]

test "in a window of any shape, Show all shows all of a scroll, which is how it rests unless upright" {
  set_time_limit(10m)

  // The shortest scroll has the most words over it, and the other is the longest that there is.
  is_short = each(true, false)
  tab = open_shop()
  tab.set_reduced_motion(true)
  chair = if is_short { held(:tuft, [:up]) } else { held(:hoarfrost, [:down, :left]) }
  album.stock(tab, [Entry(chair, noon())])
  if is_short {
    tab.set_storage_full(true)
    album.prepare_to_lose(tab)
    hold(tab, "up", 16s)
    expect tab.is_visible("Retouched") and tab.is_visible(album.unkept)
  } else {
    _ = album.browse(tab)
    album.open_entry(tab, 1)
    expect tail.size_for(chair.shave).x > 3900.0
  }

  for width in widths {
    for height in heights {
      tab.resize(width, height)
      wait(250ms)

      // The mirror opens with the focus on this button, which scrolls it into view.
      tab.focus(css(".zoomable-frame"))
      tab.focus("Try again")
      expect is_scroll_whole(tab, width, height) or (width <= 700 and width <= height)
      check_show_all(tab, width, height)
    }
  }
}

test "the farewell can't be paused, and leads to a mirror whose scroll is as long as its tail" {
  set_time_limit(5m)
  tab = open_shop()
  choose(tab, "Little Tuft")
  hold(tab, "up", 65s)
  expect not tab.is_disabled("Pause")
  hold(tab, "up", 1s)
  expect reading(tab, "Neck") == "0% whole" and tab.is_disabled("Pause")
  tab.press("escape")
  expect not tab.is_visible("Paused")
  hold(tab, "up", 2s)
  expect not tab.is_visible("Little Tuft came apart")
  hold(tab, "up", 2s)
  expect tab.is_visible("Little Tuft came apart")
  wait(11s)
  bare = save_scroll(tab)
  expect (bare.width, bare.height) == (2055, 960)

  tab.click("Try again")
  var shave = booking.book(Regular.tuft.customer())
  finish(tab, edit shave, [:right, :down])
  inked = save_scroll(tab)
  expect (inked.width, inked.height) == (2995, 960)
}

test "a click on the scroll stops its tour where it is" {
  set_time_limit(5m)
  tab = open_shop()
  choose(tab, "Little Tuft")
  for key in ["right", "down"] { tab.key_down(key) }
  expect becomes_true(70s, () => tab.is_visible("Save the scroll"))
  wait(2s)
  earlier = tab.bounding_box(css("#scroll"))
  wait(1s)
  stop = tab.bounding_box(css("#scroll"))
  expect stop.x < earlier.x
  tab.click(css(".painting"))
  wait(10s)
  expect tab.bounding_box(css("#scroll")) == stop
}
