// These push by 3,000,000, 1,000,000 and -500,000.
fn lopsided() -> Hair {
  Hair([
    Lock { leverage: 300, length: 10_000, full_length: 12_000 },
    Lock { leverage: 25, length: 40_000, full_length: 40_000 },
    Lock { leverage: -20, length: 25_000, full_length: 30_000 },
  ])
}

fn roles(hair: Hair) -> List<Role> { hair.locks.map(lock => lock.role(hair.spin())) }

test "the locks that push with the spin drive it, and the others brake it" {
  expect lopsided().spin() == 3_500_000
  expect roles(lopsided()) == [:driving, :driving, :braking]
}

test "once the haircut is even, every lock rests" {
  var hair = lopsided()
  hair.cut(0, 5000, 0)
  expect hair.spin() == 2_000_000
  expect roles(hair) == [:resting, :resting, :resting]
}

test "on an even head, a lock whose loss would crack the neck is blue, and so is its stroke" {
  // These push by -4,000,000, -100,000, 2,800,000 and 2,800,000, or else all the other way.
  way = each(1, -1)
  var hair = Hair([
    Lock { leverage: -250 * way, length: 16_000, full_length: 16_000 },
    Lock { leverage: -10 * way, length: 10_000, full_length: 40_000 },
    Lock { leverage: 70 * way, length: 40_000, full_length: 40_000 },
    Lock { leverage: 70 * way, length: 40_000, full_length: 40_000 },
  ])
  expect hair.spin() == 1_500_000 * way
  expect roles(hair) == [:braking, :resting, :resting, :resting]
  hair.cut(0, 0, 0)
  expect hair.spin() == 5_500_000 * way and hair.tail[0].role == :braking
}

test "the tail has each piece in the order of cutting" {
  var hair = lopsided()
  hair.cut(2, 5000, 7)
  hair.cut(0, 0, 8)
  hair.cut(2, 0, 9)
  expect hair.tail == [
    Clipping { lock: 2, length: 20_000, stump: 5000, role: :braking, tick: 7 },
    Clipping { lock: 0, length: 10_000, stump: 0, role: :driving, tick: 8 },
    Clipping { lock: 2, length: 5000, stump: 0, role: :resting, tick: 9 },
  ]
}

test "a lock grows to its full length and sinks to nothing, and no further" {
  var hair = lopsided()
  hair.grow(0, 9000)
  hair.grow(1, -50_000)
  hair.grow(2, 10)
  expect hair.locks.map(lock => lock.length) == [12_000, 0, 25_010]
  expect hair.tail.is_empty()
}
