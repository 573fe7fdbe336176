// How much each lock grows or sinks in a tick.
import ./anatomy
import ./comet { Follicle }
import ./geometry { Point }
import ./hair { Hair, Length, are_same_locks, per_pace }
import ./orbit { tick_seconds }

// How many paces a lock sinks in a second of night.
const sinking_speed = 17.0

// Locks grow by day and sink by night. The cowlicks share a slow growth that never stops.
internal fn grow(edit hair: Hair, follicles: [Follicle], sunward: Point, speed: F64) {
  proved require hair.locks.size == follicles.size
  spec before = old hair.locks
  claim hair.tail == old hair.tail and are_same_locks(before, hair.locks)
  claim every i, lock in hair.locks {
    lock.length == before[i].length_after(growth(follicles, i, sunward, speed))
  }

  (by_day, by_night) = (per_tick(speed), -per_tick(sinking_speed))
  in_cave = by_day / (8 + 12 * follicles.count(it => it.is_cowlick))
  for index, follicle in follicles {
    is_day = anatomy.is_day(follicle.root, sunward)
    amount = if follicle.is_cowlick { in_cave } else if is_day { by_day } else { by_night }
    hair.grow(index, amount)
  }
}

// Only claims use this. It's kept apart from `grow`, so that one slip can't change both.
internal spec fn growth(follicles: [Follicle], index: Int, sunward: Point, speed: F64) -> Int {
  require 0 <= index < follicles.size

  if follicles[index].is_cowlick {
    return per_tick(speed) / (8 + 12 * follicles.count(it => it.is_cowlick))
  }

  if anatomy.is_day(follicles[index].root, sunward) {
    per_tick(speed)
  } else {
    -per_tick(sinking_speed)
  }
}

fn per_tick(speed: F64) -> Length {
  (speed * F64(per_pace) * tick_seconds).to_int_clamped(0, 1000)
}
