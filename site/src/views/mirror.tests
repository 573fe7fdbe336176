import test_tabs { BrowserTab, becomes_true, css, wait }
import ../helpers/albums { open_newest, prepare_to_lose, stock, unkept }
import ../helpers/flying { choose, finish, fly, fly_frames, hold, reading, seat_tuft, start_lesson }
import ../helpers/layout { is_in_window, is_inside, rounding }
import ../helpers/scrolls { check_mirror, save_scroll }
import ../helpers/tabs { one_frame, open_shop }
import ../rules/apprentice { keys_toward }
import ../rules/booking
import ../rules/chair { held }
import ../rules/customers { Regular }
import ../rules/entry { Entry, noon }

with test_tabs

test "the master saves a comet, and the scroll shows his cuts in order" {
  set_time_limit(5m)
  ending = booking.rehearse(booking.book(Regular.tuft.customer()))
  tab = seat_tuft()
  start_lesson(tab)

  // The player's keys can't jog his elbow.
  hold(tab, "left", 72s)
  expect tab.is_visible("Is it over? Oh, do let me see!")
  wait(14s)
  expect tab.is_visible("The master saved Little Tuft")
  expect tab.is_visible("Past the sun, with the neck {100 - ending.damage / 1200}% whole.")

  // After the tour, the entire scroll is in the window.
  expect is_in_window(tab.bounding_box(css("#scroll")), 800, 600)

  check_mirror(tab, ending)
  expect tab.downloads().map(file => file.name) == ["The tail of Little Tuft.png"]
  tab.click("Next customer")

  // The player gets no credit for his work.
  expect tab.is_visible("A stranger") and tab.count(css(".seal")) == 0
}

test "a comet that comes apart keeps its tail, which is packed, and the next try starts afresh" {
  set_time_limit(10m)
  booked = booking.book(Regular.hoarfrost.customer())
  var first = copy booked, second = copy booked
  tab = open_shop()
  choose(tab, "Lady Hoarfrost")
  fly(tab, edit first, [:right], 5)
  finish(tab, edit first, [:down, :left])
  expect tab.is_visible("Lady Hoarfrost came apart") and first.hair.tail.size > 250
  check_mirror(tab, first)

  tab.click("Try again")
  finish(tab, edit second, [:down, :right])
  expect 10 < second.hair.tail.size < 50
  check_mirror(tab, second)
}

test "on the player's turn, during a lesson or after it, the tail has none of the master's cuts" {
  set_time_limit(10m)
  (lesson, is_over) = each((20s, false), (76s, true))
  var shave = booking.book(Regular.tuft.customer())
  tab = seat_tuft()
  start_lesson(tab)
  wait(lesson)
  expect tab.is_visible("The master saved Little Tuft") == is_over

  tab.click("My turn")
  finish(tab, edit shave, [:right])
  expect tab.is_visible("You saved Little Tuft")
  check_mirror(tab, shave)
}

test "the strokes of a young cowlick show on the scroll, down to the shortest that can be cut" {
  set_time_limit(10m)
  var shave = booking.book(Regular.rime.customer())
  cowlick = shave.comet.follicles.size - 2
  root = shave.comet.follicles[cowlick].root
  cave = shave.comet.terrain.caves.first_where(it => it.holds(root)) else panic("it has a cave")
  tab = open_shop()
  choose(tab, "Professor Rime")
  for goal in cave.path {
    while (goal - shave.razor.position).length() > 60.0 {
      expect shave.seconds() < 10.0
      fly_frames(tab, edit shave, keys_toward(goal, shave), 1)
    }
  }

  // The blade goes for the root, and does so again just before the cowlick has grown back in sight.
  while shave.hair.tail.count(it => it.lock == cowlick) < 2 {
    expect shave.seconds() < 20.0
    keys = if shave.hair.locks[cowlick].length > 950 { keys_toward(root, shave) } else { [] }
    fly_frames(tab, edit shave, keys, 1)
  }

  finish(tab, edit shave, [])
  expect shave.hair.tail.filter(it => it.lock == cowlick).map(it => it.length / 100)[..2]
    == [15, 10]
  check_mirror(tab, shave)
}

test "a neglected comet comes apart, and can be tried again" {
  set_time_limit(5m)
  tab = seat_tuft()
  hold(tab, "up", 55s)
  expect tab.count(css(".urgent[data-name=Spin]")) == 1 and reading(tab, "Neck") != "100% whole"
  hold(tab, "up", 15s)
  expect tab.is_visible("Little Tuft came apart")
  expect tab.is_visible("Not one lock was cut, so there's no tail to see.")
  tab.click("Try again")
  expect reading(tab, "Neck") == "100% whole" and reading(tab, "Orbit") == "70 s to go"
  expect tab.count(css(".urgent")) == 0 and tab.stored(:local, "best-shaves") is none
}

// All four edges of the scroll are inside both its frame and the window.
fn is_scroll_whole(tab: BrowserTab, width: Int, height: Int) -> Bool {
  scroll = tab.bounding_box(css("#scroll"))
  scroll.height > 30.0
    and is_inside(scroll, tab.bounding_box(css(".painting")), slack: rounding)
    and is_in_window(scroll, width, height)
}

fn check_show_all(tab: BrowserTab, width: Int, height: Int) {
  for _ in 0..2 { tab.click("Zoom in") }
  wait(1s)
  expect not is_scroll_whole(tab, width, height)
  tab.click("Show all")
  expect becomes_true(2s, () => is_scroll_whole(tab, width, height))
}

test "in a low, wide window the scroll rests wholly in view, and on an upright phone it rests tall" {
  set_time_limit(10m)
  tab = seat_tuft()
  tab.key_down("right")
  hold(tab, "down", 64s)
  for (width, height) in [(568, 320), (844, 340), (844, 390), (1366, 657)] {
    tab.resize(width, height)
    show_afresh(tab)
    wait(11s)
    expect is_scroll_whole(tab, width, height)
    check_show_all(tab, width, height)
  }

  tab.resize(390, 844)
  show_afresh(tab)
  wait(11s)
  expect tab.bounding_box(css("#scroll")).height >= 844.0 / 3.0
}

fn show_afresh(tab: BrowserTab) {
  tab.click("Watch it again")
  tab.click("Back to the mirror")
}

const widths = [320, 480, 568, 700, 701, 844, 1366, 2560]
const heights = [240, 320, 390, 481, 568, 657, 701, 1024]

test "in a window of any shape, Show all shows all of a scroll, which is how it rests unless upright" {
  set_time_limit(10m)

  // The shortest scroll has the most words over it, and the other is the longest that there is.
  is_short = each(true, false)
  tab = open_shop()
  tab.set_reduced_motion(true)
  chair = if is_short { held(:tuft, [:up]) } else { held(:hoarfrost, [:down, :left]) }
  stock(tab, [Entry(chair, noon())])
  if is_short {
    tab.set_storage_full(true)
    prepare_to_lose(tab)
    hold(tab, "up", 16s)
    expect tab.is_visible("Retouched") and tab.is_visible(unkept)
  } else {
    open_newest(tab)
    expect tail.size_for(chair.shave).x > 3900.0
  }

  for width in widths {
    for height in heights {
      tab.resize(width, height)
      wait(one_frame)

      // The mirror opens with the focus on this button, which scrolls it into view.
      tab.focus(css(".zoomable-frame"))
      tab.focus("Try again")
      expect is_scroll_whole(tab, width, height) or (width <= 700 and width <= height)
      check_show_all(tab, width, height)
    }
  }
}

test "the farewell can't be paused, and leads to a mirror whose scroll is as long as its tail" {
  set_time_limit(5m)
  tab = seat_tuft()
  hold(tab, "up", 65s)
  expect not tab.is_disabled("Pause")
  hold(tab, "up", 1s)
  expect reading(tab, "Neck") == "0% whole" and tab.is_disabled("Pause")
  tab.press("escape")
  expect not tab.is_visible("Paused")
  hold(tab, "up", 2s)
  expect not tab.is_visible("Little Tuft came apart")
  hold(tab, "up", 2s)
  expect tab.is_visible("Little Tuft came apart")
  wait(11s)
  bare = save_scroll(tab)
  expect (bare.width, bare.height) == (2055, 960)

  tab.click("Try again")
  var shave = booking.book(Regular.tuft.customer())
  finish(tab, edit shave, [:right, :down])
  inked = save_scroll(tab)
  expect (inked.width, inked.height) == (2995, 960)
}

test "a click on the scroll stops its tour where it is" {
  set_time_limit(5m)
  tab = seat_tuft()
  for key in ["right", "down"] { tab.key_down(key) }
  expect becomes_true(70s, () => tab.is_visible("Save the scroll"))
  wait(2s)
  earlier = tab.bounding_box(css("#scroll"))
  wait(1s)
  stop = tab.bounding_box(css("#scroll"))
  expect stop.x < earlier.x
  tab.click(css(".painting"))
  wait(10s)
  expect tab.bounding_box(css("#scroll")) == stop
}

const gauges_css: Str = embed "gauges.css"
const mirror_css: Str = embed "mirror.css"
const pause_css: Str = embed "pause.css"

test "the style sheets and the scroll agree on what an upright phone is" {
  for sheet in [gauges_css, mirror_css, pause_css] {
    expect sheet.lines().filter(line => line.contains("portrait"))
      == ["@media (max-width: {upright_width}px) and (orientation: portrait) \{"]
  }
}

test "an upright phone's frame has the margins and the height that the scroll counts on" {
  set_time_limit(120s)
  tab = open_shop(is_calm: true)
  stock(tab, [Entry(held(:tuft, [:right]), noon())])
  open_newest(tab)
  for (width, height) in [(320, 568), (upright_width, 1024)] {
    tab.resize(width, height)
    wait(one_frame)
    (frame, scroll) = (tab.bounding_box(css(".painting")), tab.bounding_box(css("#scroll")))
    expect frame.width == F64(width) - 2.0 * side_margin
    expect scroll.height.is_near(upright_share * F64(height), rounding)
    expect scroll.height <= frame.height
  }
}
