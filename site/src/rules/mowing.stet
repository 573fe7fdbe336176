// Where the blade meets a lock, and what it leaves of it.
import ./comet { Follicle, least_length, paces }
import ./geometry { Point }
import ./hair { Hair, Length, are_same_locks, per_pace }
import ./razor

// The blade cuts a lock whose stem comes within this many paces of it.
pub const reach = 15.0

internal fn mow(edit hair: Hair, follicles: [Follicle], blade: Point, tick: Int) {
  proved require hair.locks.size == follicles.size
  spec cuts = old hair.tail.size
  spec before = old hair.locks
  claim are_same_locks(before, hair.locks)
  claim hair.tail.size >= cuts and hair.tail[..cuts] == old hair.tail
  claim every i in cuts..hair.tail.size { hair.tail[i].tick == tick }
  claim every i in cuts..hair.tail.size {
    clipping = hair.tail[i]
    clipping.stump == hair.locks[clipping.lock].length
      and clipping.length == before[clipping.lock].length - clipping.stump
  }

  claim every index, lock in hair.locks { lock == before[index] or has_clipping(hair, cuts, index) }
  claim every i in cuts + 1..hair.tail.size { hair.tail[i - 1].lock < hair.tail[i].lock }

  for index, follicle in follicles {
    if stump_left(follicle, hair.locks[index].length, blade) is some(stump) {
      hair.cut(index, stump, tick)
    }
  }
}

// Whether the lock has a clipping among those that come after the first `cuts`.
internal spec fn has_clipping(hair: Hair, cuts: Size, index: Int) -> Bool {
  any i in cuts..hair.tail.size { hair.tail[i].lock == index }
}

// Returns none if the blade misses the lock.
fn stump_left(follicle: Follicle, length: Length, blade: Point) -> Length? {
  offset = blade - follicle.root
  height = offset.dot(follicle.heading)

  // The razor's own size keeps it off the cave's floor, so it reaches down for a young cowlick.
  top = if follicle.is_cowlick { max(paces(length), razor.radius + reach) } else { paces(length) }
  if offset.cross(follicle.heading).abs() > reach or height < -reach or height > top { return none }

  stump_after_cut(follicle, length, (height * F64(per_pace)).to_int_clamped(0, length))
}

// What's left of a lock that the blade meets this far from its root, or none if it isn't cut. It
// leaves a forest's lock that it meets near the tip, but bites further down into a cowlick.
pub fn stump_after_cut(follicle: Follicle, length: Length, met_at: Length) -> Length? {
  cut_at = if follicle.is_cowlick { min(met_at, length - least_length) } else { met_at }
  stump = if cut_at < least_length { 0 } else { cut_at }
  if length - stump < follicle.shortest_cut() { none } else { stump }
}
