import test_tabs { BrowserTab, wait }
import ../app { choose, fly, open_shop, reading }
import ../rules/booking
import ../rules/customers { Regular }
import ../rules/neck
import ../views/album
import ../views/playback { go_to }

// It plays nothing, and the tests read its calls.
type Listener {}

Listener is Speaker {
  fn wake(self) {}
  fn play(self, _note: Note) {}
}

// Cuts some of Old Sungrazer's locks and lets his neck crack. If the sound is on, each cut should
// pluck a string, and each percent that the neck loses should knock, which is far lower.
fn cut_and_crack(tab: BrowserTab, should_sound: Bool) {
  earlier = Speaker.play.calls.size
  var shave = booking.book(Regular.grazer.customer())
  fly(tab, edit shave, [:down, :right], 2)
  while neck.percent_sound(shave.damage) > 98 { fly(tab, edit shave, [:up], 4) }
  (cuts, whole) = (shave.hair.tail.size, neck.percent_sound(shave.damage))
  expect cuts > 0 and reading(tab, "Neck") == "{whole}% whole"

  notes = Speaker.play.calls[earlier..].map(call => call.args.note)
  expect notes.all(note => note.volume > 0.0 and note.seconds > 0.0)
  (plucks, knocks) =
    (notes.count(it => it.frequency > 80.0), notes.count(it => it.frequency <= 80.0))
  expect (plucks, knocks) == (if should_sound { (cuts, 100 - whole) } else { (0, 0) })
}

fn start_over(tab: BrowserTab) {
  tab.click("Pause")
  tab.click("Start over")
}

test "cuts and cracks sound unless the sound is off, which outlasts a reload"
    with test_tabs, Speaker = Listener {} {
  set_time_limit(5m)
  tab = open_shop()
  choose(tab, "Old Sungrazer")
  expect Speaker.wake.calls.size == 1
  cut_and_crack(tab, should_sound: true)

  tab.click("Turn the sound off")
  start_over(tab)
  cut_and_crack(tab, should_sound: false)

  tab.reload()
  tab.set_frame_rate(4)
  choose(tab, "Old Sungrazer")
  cut_and_crack(tab, should_sound: false)

  tab.click("Turn the sound on")
  start_over(tab)
  cut_and_crack(tab, should_sound: true)
}

test "a replay sounds as the flight did, but its jumps are silent"
    with test_tabs, Speaker = Listener {} {
  set_time_limit(10m)
  var shave = booking.book(Regular.tuft.customer())
  tab = open_shop()
  choose(tab, "Little Tuft")
  fly(tab, edit shave, [:down, :right], 70)
  wait(6s)
  flight = Speaker.play.calls.map(call => call.args.note)
  expect flight.size == 33 + 100 + 8

  // After a reload, this click may be the first that the browser would allow sound for.
  tab.click("Watch it again")
  expect Speaker.wake.calls.size == 2
  tab.click("Pause")
  for _ in 0..13 { tab.press("right") }
  for second in [2, 50, 0] { go_to(tab, second, shave.tick) }
  wait(1s)
  expect Speaker.play.calls.size == flight.size

  tab.click("Play")
  wait(64s)
  expect Speaker.play.calls[flight.size..].map(call => call.args.note) == flight
}

// Reloads, and begins something from the mirror of the album's newest entry. The browser plays
// nothing until the speaker has been woken since the reload.
fn begin_from_album(tab: BrowserTab, button: Str) {
  tab.reload()
  tab.set_frame_rate(4)
  wakes = Speaker.wake.calls.size
  _ = album.browse(tab)
  album.open_entry(tab, 1)

  // Opening it took 30 ms of a frame.
  wait(220ms)
  tab.click(button)
  expect Speaker.wake.calls.size > wakes
}

fn notes_of_flight(tab: BrowserTab) -> List<Note> {
  earlier = Speaker.play.calls.size
  var shave = booking.book(Regular.tuft.customer())
  fly(tab, edit shave, [:down, :right], 70)
  wait(6s)
  Speaker.play.calls[earlier..].map(call => call.args.note)
}

test "a shave or a lesson that's begun from the album sounds as usual, unless the sound is off"
    with test_tabs, Speaker = Listener {} {
  set_time_limit(10m)
  tab = open_shop()
  choose(tab, "Little Tuft")
  flight = notes_of_flight(tab)
  expect flight.size == 141
  for is_on in [true, false] {
    begin_from_album(tab, "Try again")
    expect notes_of_flight(tab) == (if is_on { flight } else { [] })

    begin_from_album(tab, "Watch the master")
    earlier = Speaker.play.calls.size
    wait(5s)
    expect Speaker.play.calls[earlier..].any(call => call.args.note.frequency > 80.0) == is_on
    if is_on { tab.click("Turn the sound off") }
  }
}
