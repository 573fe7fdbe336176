import time
import ./chair { folded, held, hold_to_the_end, let_the_master_finish }
import ./customers { Regular }
import ./geometry { direction, point }
import ./shave { skimming }

pub fn noon() -> Moment {
  time.parse("2027-02-10T12:00:00Z") else panic("that's a moment")
}

test "a kept shave opens as the very one that was flown, retouched or not" {
  var chair = Chair(each(Regular.grazer.customer(), customers.walk_in(99)))
  while chair.shave.outcome() is none {
    chair.advance(Move(skimming(chair.shave) + direction(F64(chair.shave.tick) / 7.0) / 3.0))
  }

  if each(false, true) {
    expect chair.take_up(301) is not none
    hold_to_the_end(edit chair, [:left, :down])
  }

  opened = from_file(Entry(chair, noon()).to_file())?.open() else panic("it opens")
  expect opened.shave == chair.shave and opened.moves == chair.moves
  expect opened.is_retouched == chair.is_retouched and chair.shave.hair.tail.size > 10
}

test "a kept shave opens with its folds" {
  chair = folded(each(105, 0), each(360, 4200))
  opened = from_file(Entry(chair, noon()).to_file())?.open() else panic("it opens")
  expect opened.shave == chair.shave and opened.moves == chair.moves
}

test "an entry whose folds have changed won't open, even where there was nothing to cut" {
  var entry = Entry(folded(105, 360), noon())
  if each(false, true) { entry.folded_ticks.add(0) } else { entry.folded_ticks = Set() }
  expect entry.open() is none
}

test "a file with any byte changed, or cut short anywhere, is damaged" {
  whole = Entry(held(:tuft, [:right]), noon())
  entry = Entry { ..whole, steering: whole.steering[..9], picture: [1, 2, 3] }
  file = entry.to_file()
  expect from_file(file) == entry and from_file(file + [0]) is none
  for at in 0..file.size {
    var changed = copy file
    changed[at] ^= 1 << (at % 8)
    expect from_file(changed) is none and from_file(file[..at]) is none
  }
}

test "an entry that doesn't play out as it was flown won't open, even if it ends the same way" {
  var entry = Entry(held(:tuft, [:up]), noon())
  match each(0..8) {
    0 => entry.steering[100] += point(0.000_001, 0)
    1 => entry.steering.truncate(3000)
    2 => entry.steering.push(point(0, 0))
    3 => entry.steering.clear()
    4 => entry.label.customer = "Auntie Sleet"
    5 => entry.label.customer = "Nobody"
    6 => entry.label.percent = 80
    else => entry.label.strokes = 1
  }

  expect entry.open() is none
}

// If this fails, what players have in their albums no longer opens.
test "a shave has the fingerprint that it had when albums began" {
  expect held(:tuft, [:right, :down]).fingerprint == 3_510_718_535
}

test "a shave with no folds goes as it did before there were any, by keys or for the master" {
  (regular, by_master, by_keys) = each(
    (Regular.tuft, 994_746_042, 2_983_091_262),
    (Regular.sleet, 71_027_553, 1_489_802_009),
    (Regular.rime, 680_717_842, 1_545_409_464),
    (Regular.hoarfrost, 3_894_821_186, 844_239_352),
    (Regular.grazer, 268_095_035, 768_797_369),
  )
  var lesson = Chair(regular.customer())
  let_the_master_finish(edit lesson)
  expect lesson.fingerprint == by_master and held(regular, [:left, :down]).fingerprint == by_keys
}

// An entry as the first albums wrote it.
data FirstEntry { label: Label, moves: List<Point>, fingerprint: u32, picture: List<u8> }
FirstEntry is Bytes

test "a file from before the blade could be folded still opens" {
  flown = held(:tuft, [:right, :down])
  Entry { label, steering, fingerprint, .. } = Entry(flown, noon())
  body = bytes.encode(FirstEntry { label, moves: steering, fingerprint, picture: [] })

  // This is the checksum of the file that was written for this shave then.
  var file = List<u8>()
  file.put_be32(2_996_199_838)
  file.extend(body)
  opened = from_file(file)?.open() else panic("it opens")
  expect opened.shave == flown.shave and opened.moves == flown.moves
}

// If this fails, the file's form has changed, and a tab with an older build may not read it.
test "a file with folds has the bytes that it had when folding began" {
  file = Entry { ..Entry(folded(105, 360), noon()), picture: [1, 2, 3] }.to_file()
  expect (file.size, file.be32(0)) == (73_330, 1_892_833_370)
}
