// What follows from a shave's rules, about the spin, the sun and the stubble. None of it is run.
part of shave

// The comet stops when its locks balance, and otherwise turns the way that they push.
pub proof fn turns_with_the_push(hair: Hair) {
  claim if hair.spin() == 0 { turn_in_a_tick(hair.spin()) == 0.0 }
  claim if hair.spin() > 0 { turn_in_a_tick(hair.spin()) > 0.0 }
  claim if hair.spin() < 0 { turn_in_a_tick(hair.spin()) < 0.0 }
}

// The gauge and the stars read this speed, and nothing in a shave's past has a say in it.
pub proof fn same_locks_give_the_same_speed(one: Shave, other: Shave) {
  require one.hair.locks == other.hair.locks
  claim identical(one.turning_speed(), other.turning_speed())
}

// How far the sun crosses the comet's sky in the next tick, if the locks give this spin.
spec fn Shave.sun_sweep(self, spin: Int) -> F64 {
  (sun_bearing(@tick + 1) - sun_bearing(@tick) - turn_in_a_tick(spin)).abs()
}

// Dawn travels over a still comet. An uneven haircut hurries it either way round, and the more so
// the faster the spin. The limits are far beyond any shave, and keep rounding out of it.
pub proof fn uneven_hair_hurries_the_sun(shave: Shave, slower: Int, faster: Int) {
  require 0 <= shave.tick <= 1_000_000 and faster.abs() <= 1_000_000_000_000
  require hair.even_spin < slower < faster or faster < slower < -hair.even_spin
  claim 0.0 < shave.sun_sweep(0) < shave.sun_sweep(slower) < shave.sun_sweep(faster)

  // In radians a tick, the slowest uneven turn is over twice the sun's own swing.
  prove 0.00066 < sun_bearing(shave.tick + 1) - sun_bearing(shave.tick) < 0.00067
  prove 0.0014 < turn_in_a_tick(slower).abs() < 1000.0
  prove turn_in_a_tick(faster).abs() < 1000.0
  prove if slower > 0 {
    turn_in_a_tick(slower) > 0.0014 and turn_in_a_tick(faster) - turn_in_a_tick(slower) > 1e-10
  }

  prove if slower < 0 {
    turn_in_a_tick(slower) < -0.0014 and turn_in_a_tick(slower) - turn_in_a_tick(faster) > 1e-10
  }
}

// The player is told to stop when no red is left, and that never costs the neck.
pub proof fn cracking_neck_has_a_driving_lock(hair: Hair) {
  require neck.strain(hair.spin()) > 0
  claim any lock in hair.locks { lock.length > 0 and lock.role(hair.spin()) == :driving }
}

// Nor does the neck ever crack while all that's red is too short for the blade.
pub proof fn cracking_neck_has_a_lock_to_cut(shave: Shave) {
  require neck.strain(shave.hair.spin()) > 0
  claim any i, lock in shave.hair.locks {
    lock.role(shave.hair.spin()) == :driving
      and stump_after_cut(shave.comet.follicles[i], lock.length, 0) == 0
  }

  way: Way = if shave.hair.spin() > 0 { :clockwise } else { :counterclockwise }
  proof outspins_its_stubble(shave.hair.locks, shave.comet.follicles, way)
}

// If the locks push harder than their stubble could, one of those that push that way isn't stubble.
proof fn outspins_its_stubble(locks: [Lock], follicles: [Follicle], way: Way) {
  require locks.size == follicles.size
  require every i, lock in locks { lock.leverage == follicles[i].first_lock.leverage }
  require way.sign * locks.sum(lock => lock.leverage * lock.length)
    > follicles.sum(it => it.stubble_push(way))
  claim any i, lock in locks {
    way.sign * lock.leverage > 0 and lock.length >= follicles[i].shortest_cut()
  }

  last = locks.size - 1
  if way.sign * locks[last].leverage <= 0 or locks[last].length < follicles[last].shortest_cut() {
    prove way.sign * locks[last].leverage * locks[last].length <= follicles[last].stubble_push(way)
    outspins_its_stubble(locks[..last], follicles[..last], way)
  }
}
