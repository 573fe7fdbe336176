import ./apprentice { Key }
import ./customers { Regular }
import ./geometry { point }
import ./master { Master }
import ./shave { skimming }

// Holds the keys until the shave is over.
pub fn hold_to_the_end(edit chair: Chair, keys: [Key]) {
  while chair.shave.outcome() is none {
    chair.advance(Move(apprentice.steering(keys, chair.shave)))
  }
}

pub fn held(regular: Regular, keys: [Key]) -> Chair {
  var chair = Chair(regular.customer())
  hold_to_the_end(edit chair, keys)
  chair
}

// Holds Right and Down all through Little Tuft's shave, and the fold from one tick up to another.
pub fn folded(from: Int, to: Int) -> Chair {
  var chair = Chair(Regular.tuft.customer())
  while chair.shave.outcome() is none {
    steering = apprentice.steering([:right, :down], chair.shave)
    chair.advance(Move(steering, is_folded: from <= chair.shave.tick < to))
  }

  chair
}

test "a fold from 1.75 s to 6 s spares Little Tuft's blue, and one throughout spares everything" {
  (from, to, lasted, red, blue) =
    each((0, 0, 58, 16, 17), (105, 360, 67, 15, 0), (0, 4200, 65, 0, 0))
  shave = folded(from, to).shave
  expect shave.outcome() == :split and shave.tick / 60 == lasted
  expect shave.hair.tail.size == red + blue
  expect shave.hair.tail.count(it => it.role == :driving) == red
  expect shave.hair.tail.count(it => it.role == :braking) == blue
}

test "a shave that's taken up in a fold keeps the folds so far, and goes on with an open blade" {
  var chair = folded(105, 360)
  expect chair.take_up(200) is not none
  hold_to_the_end(edit chair, [:right, :down])
  straight = folded(105, 200)
  expect chair.shave == straight.shave and chair.shave != folded(105, 360).shave
  expect chair.moves == straight.moves and chair.fingerprint == straight.fingerprint
}

test "a shave with folds scores like any other" {
  var chair = Chair(Regular.tuft.customer())
  chair.advance(Move(point(0, 1), is_folded: true))
  let_the_master_finish(edit chair)
  expect chair.score() == neck.percent_sound(chair.shave.damage)
}

test "a chair runs its shave, and starting over puts back the one that was booked" {
  customer = Regular.sleet.customer()
  var chair = Chair(customer), shave = book(customer)
  for _ in 0..300 {
    chair.advance(Move(skimming(shave)))
    shave.advance(Move(skimming(shave)))
  }

  expect chair.shave == shave and not shave.hair.tail.is_empty()
  chair.start_over()
  expect chair.shave == book(customer) and chair.moves.is_empty()
}

test "the master can save a neglected Little Tuft from 35 s and 45 s, but not from 40 s or 60 s" {
  (second, percent) = each((35, some(66)), (40, none), (45, some(32)), (60, none))
  var chair = held(:tuft, [:up])
  expect chair.take_up(second * 60) == percent
  expect chair.shave.tick == (if percent is none { 3908 } else { second * 60 })
  expect chair.is_retouched == (percent is not none)
}

test "a retouched tail has the strokes up to the moment, and then only the new flight's" {
  var chair = held(:tuft, [:right, :down]), straight = book(Regular.tuft.customer())
  given_up = copy chair.shave
  expect given_up.tick / 60 == 58 and given_up.hair.tail.size == 33
  expect chair.take_up(300) is not none and chair.shave.hair.tail == given_up.hair.tail[..24]

  hold_to_the_end(edit chair, [:left])
  while straight.outcome() is none {
    keys: List<Key> = if straight.tick < 300 { [:right, :down] } else { [:left] }
    straight.advance(Move(apprentice.steering(keys, straight)))
  }

  expect chair.shave == straight and straight.hair.tail.size > 24
}

pub fn let_the_master_finish(edit chair: Chair) {
  var barber = Master()
  while chair.shave.outcome() is none { chair.advance(Move(barber.steer(chair.shave))) }
}

test "a retouched shave scores nothing, unless it's taken up again at the very start" {
  var chair = held(:tuft, [:up])
  expect chair.score() is none
  for tick in [2100, 1, 0] {
    percent = chair.take_up(tick)
    let_the_master_finish(edit chair)
    expect percent == neck.percent_sound(chair.shave.damage) and chair.shave.outcome() == :saved
    expect chair.score() == (if tick == 0 { percent } else { none })
  }

  expect chair.take_up(600) is not none and chair.is_retouched
  chair.start_over()
  expect not chair.is_retouched
}
