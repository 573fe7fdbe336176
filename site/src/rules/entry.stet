// A finished shave, as the album keeps it.
import bytes { Bytes }
import crc
import ./chair { Chair, reflown }
import ./customers
import ./geometry { Point }
import ./move { Move }
import ./neck

// What the album's list says of a shave. The percent is the neck's, so it's 0 if the comet split.
pub data Label { customer: Text, ended_at: Moment, percent: Int, strokes: Int, is_retouched: Bool }

// This is the file's form, and the only place where a move is in two parts. The first files had no
// folds, and called the steering "moves", so the folds are kept beside it and that name stays on
// disk. `Entry.new` takes the moves apart, and `Entry.moves` puts them back together.
//
// The steering is kept bit for bit, since the least difference would grow into another shave. The
// picture is a small one of the scroll, as the browser encoded it.
pub data Entry {
  label: Label,
  steering: List<Point>,
  fingerprint: u32,
  picture: List<u8> = [],
  folded_ticks: Set<Int> = Set(),
}

Entry is Bytes { steering as "moves" }

pub fn Entry.new(chair: Chair, ended_at: Moment) -> Entry {
  claim identical(result.moves(), chair.moves) and result.fingerprint == chair.fingerprint
  claim result.label == label_of(chair, ended_at)

  var folded_ticks = Set<Int>()
  for tick, move in chair.moves {
    invariant every i in 0..chair.moves.size {
      folded_ticks.has(i) == (i < tick and chair.moves[i].is_folded)
    }

    if move.is_folded { folded_ticks.add(tick) }
  }

  Entry {
    label: label_of(chair, ended_at),
    steering: chair.moves.map(move => move.steering),
    fingerprint: chair.fingerprint,
    folded_ticks,
  }
}

fn Entry.moves(self) -> List<Move> {
  List.filled_by(@steering.size, tick => Move {
    steering: @steering[tick],
    is_folded: @folded_ticks.has(tick),
  })
}

fn label_of(chair: Chair, ended_at: Moment) -> Label {
  Label {
    customer: chair.shave.comet.customer.name,
    ended_at,
    percent: neck.percent_sound(chair.shave.damage),
    strokes: chair.shave.hair.tail.size,
    is_retouched: chair.is_retouched,
  }
}

// Returns none if the shave no longer plays out as it was flown.
pub fn Entry.open(self) -> Chair? {
  claim if result is some(chair) {
    identical(chair.moves, @moves())
      and chair.shave.outcome() is not none
      and chair.fingerprint == @fingerprint
      and label_of(chair, @label.ended_at) == @label
  }

  customer = try customers.everyone().first_where(it => it.name == @label.customer)
  moves = @moves()
  chair = reflown(customer, moves, @label.is_retouched)
  if chair.shave.outcome() is none or chair.moves.size != moves.size { return none }
  if chair.fingerprint != @fingerprint or label_of(chair, @label.ended_at) != @label { return none }
  chair
}

// A file has a checksum, and then the entry.
pub fn Entry.to_file(self) -> List<u8> {
  body = bytes.encode(self)
  var file = List<u8>()
  file.put_be32(crc.crc32(0, body))
  file.extend(body)
  file
}

// Returns none if the file is damaged.
pub fn from_file(file: [u8]) -> Entry? {
  checksum = try file.be32(0)
  if checksum != crc.crc32(0, file[4..]) { return none }
  bytes.try_decode<Entry>(file[4..])
}
