import test_tabs { BrowserTab, css, wait }
import ../helpers/albums { open_newest, stock }
import ../helpers/flying { choose, fly, hold, reading, seat_tuft, start_over }
import ../helpers/replays { go_to }
import ../helpers/tabs { one_frame, open_shop, reload }
import ../rules/apprentice { Key }
import ../rules/booking
import ../rules/chair { held }
import ../rules/customers { Regular }
import ../rules/entry { Entry, noon }
import ../rules/neck

// It plays nothing, and the tests read its calls.
type Listener {}

Listener is Speaker {
  fn wake(self) {}
  fn play(self, _note: Note) {}
}

// Cuts some of Old Sungrazer's locks and lets his neck crack. If the sound is on, each cut should
// pluck a string, and each percent that the neck loses should knock, which is far lower.
fn cut_and_crack(tab: BrowserTab, should_sound: Bool) {
  earlier = Speaker.play.calls.size
  var shave = booking.book(Regular.grazer.customer())
  fly(tab, edit shave, [:down, :right], 2)
  while neck.percent_sound(shave.damage) > 98 { fly(tab, edit shave, [:up], 4) }
  (cuts, whole) = (shave.hair.tail.size, neck.percent_sound(shave.damage))
  expect cuts > 0 and reading(tab, "Neck") == "{whole}% whole"

  notes = Speaker.play.calls[earlier..].map(call => call.args.note)
  expect notes.all(note => note.volume > 0.0 and note.seconds > 0.0)
  (plucks, knocks) =
    (notes.count(it => it.frequency > 80.0), notes.count(it => it.frequency <= 80.0))
  expect (plucks, knocks) == (if should_sound { (cuts, 100 - whole) } else { (0, 0) })
}

test "cuts and cracks sound unless the sound is off, which outlasts a reload"
    with test_tabs, Speaker = Listener {} {
  set_time_limit(5m)
  tab = open_shop()
  choose(tab, "Old Sungrazer")
  expect Speaker.wake.calls.size == 1
  cut_and_crack(tab, should_sound: true)

  tab.click("Turn the sound off")
  start_over(tab)
  cut_and_crack(tab, should_sound: false)

  reload(tab)
  choose(tab, "Old Sungrazer")
  cut_and_crack(tab, should_sound: false)

  tab.click("Turn the sound on")
  start_over(tab)
  cut_and_crack(tab, should_sound: true)
}

test "a replay sounds as the flight did, but its jumps are silent"
    with test_tabs, Speaker = Listener {} {
  set_time_limit(10m)
  var shave = booking.book(Regular.tuft.customer())
  tab = seat_tuft()
  fly(tab, edit shave, [:down, :right], 70)
  wait(6s)
  flight = Speaker.play.calls.map(call => call.args.note)
  expect flight.size == 33 + 100 + 8

  // After a reload, this click may be the first that the browser would allow sound for.
  tab.click("Watch it again")
  expect Speaker.wake.calls.size == 2
  tab.click("Pause")
  for _ in 0..13 { tab.press("right") }
  for second in [2, 50, 0] { go_to(tab, second, shave.tick) }
  wait(1s)
  expect Speaker.play.calls.size == flight.size

  tab.click("Play")
  wait(64s)
  expect Speaker.play.calls[flight.size..].map(call => call.args.note) == flight
}

fn reload_to_mirror(tab: BrowserTab) {
  reload(tab)
  open_newest(tab)

  // Opening it took 30 ms of a frame.
  wait(one_frame - 30ms)
}

// The browser plays nothing until the speaker has been woken since the reload.
fn begin_from_album(tab: BrowserTab, button: Str) {
  wakes = Speaker.wake.calls.size
  reload_to_mirror(tab)
  tab.click(button)
  expect Speaker.wake.calls.size > wakes
}

fn notes_of_flight(tab: BrowserTab) -> List<Note> {
  earlier = Speaker.play.calls.size
  var shave = booking.book(Regular.tuft.customer())
  fly(tab, edit shave, [:down, :right], 70)
  wait(6s)
  Speaker.play.calls[earlier..].map(call => call.args.note)
}

test "a shave or a lesson that's begun from the album sounds as usual, unless the sound is off"
    with test_tabs, Speaker = Listener {} {
  set_time_limit(10m)
  tab = seat_tuft()
  flight = notes_of_flight(tab)
  expect flight.size == 141
  for is_on in [true, false] {
    begin_from_album(tab, "Try again")
    expect notes_of_flight(tab) == (if is_on { flight } else { [] })

    begin_from_album(tab, "Watch the master")
    earlier = Speaker.play.calls.size
    wait(5s)
    expect Speaker.play.calls[earlier..].any(call => call.args.note.frequency > 80.0) == is_on
    if is_on { tab.click("Turn the sound off") }
  }
}

test "whichever of a mirror's buttons is pressed first, and however, no note comes before the waking"
    with test_tabs, Speaker = Listener {} {
  set_time_limit(10m)
  (is_saved, buttons, sounding) = each((false, 5, 3), (true, 4, 2))
  keys: List<Key> = if is_saved { [:right] } else { [:right, :down] }
  tab = open_shop()
  stock(tab, [Entry(held(:tuft, keys), noon())])
  var heard = 0
  for number in 1..=buttons {
    (wakes, notes) = (Speaker.wake.calls.size, Speaker.play.calls.size)
    reload_to_mirror(tab)
    expect tab.count(css(".mirror > .row button")) == buttons
    button = css(".mirror > .row button:nth-child({number})")
    match number % 3 {
      0 => tab.click(button)
      1 => tab.tap(button)
      else => tab.press_in(button, "enter")
    }

    is_awake = Speaker.wake.calls.size > wakes
    tab.key_down("right")
    hold(tab, "down", 11s)
    tab.key_up("right")
    if Speaker.play.calls.size > notes {
      expect is_awake
      heard += 1
    }
  }

  expect heard == sounding
}

test "the sound stays off after a reload" with test_tabs {
  set_time_limit(120s)
  tab = seat_tuft()
  tab.click("Turn the sound off")
  reload(tab)
  choose(tab, "Little Tuft")
  tab.click("Turn the sound on")
  expect tab.is_visible("Turn the sound off")
}
