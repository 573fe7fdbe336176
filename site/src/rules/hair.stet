// A comet's hair: the locks that stand, the spin that they cause, and the tail of what was cut.
// It's all in whole numbers, so the sums are exact.
import ./neck

// Lengths are in hundredths of a pace, so that a lock can grow a little on every tick.
pub const per_pace = 100
pub const longest = 60_000
pub type Length = Int where 0 <= it <= longest

// A haircut counts as even while its spin is no more than this, in either direction.
pub const even_spin = 2_000_000

pub fn is_even(spin: Int) -> Bool { -even_spin <= spin <= even_spin }

// No lock is strong enough that cutting it could throw an uneven spin further the other way.
pub const strongest_push = 2 * even_spin

// The spin that each unit of a lock's length adds. Clockwise is positive.
pub type Leverage = Int where -1000 <= it <= 1000

pub data Lock { leverage: Leverage, length: Length, full_length: Length }
  where length <= full_length and leverage.abs() * full_length <= strongest_push

pub fn Lock.push(self) -> Int { @leverage * @length }

pub spec fn Lock.length_after(self, growth: Int) -> Int {
  min(max(@length + growth, 0), @full_length)
}

// What a lock is doing to the spin. The page paints these red, blue and gray.
pub type Role = driving | braking | resting

pub fn Lock.role(self, spin: Int) -> Role {
  if @push() == 0 { return :resting }

  // On an even head, a lock only stands out if the neck would crack without it.
  if is_even(spin) {
    return if (spin - @push()).abs() > neck.safe_spin { :braking } else { :resting }
  }

  if (@push() > 0) == (spin > 0) { :driving } else { :braking }
}

// A piece that came off the lock with this index, and the role that the lock had at the time.
pub data Clipping { lock: Int, length: Length, stump: Length, role: Role, tick: Int }

pub type Hair { pub readonly locks: List<Lock>, pub readonly tail: List<Clipping> }
  claim every clipping in @tail { 0 <= clipping.lock < @locks.size and clipping.length > 0 }
  claim every method { are_same_locks(old @locks, @locks) }

// Only their lengths may differ.
pub spec fn are_same_locks(before: [Lock], after: [Lock]) -> Bool {
  after.size == before.size and every i, lock in after {
    lock.leverage == before[i].leverage and lock.full_length == before[i].full_length
  }
}

pub fn Hair.new(take locks: List<Lock>) -> Hair {
  claim result.locks == locks and result.tail.is_empty()

  Hair { locks, tail: [] }
}

// The spin is never stored, so nothing but the standing locks can have a say in it.
pub fn Hair.spin(self) -> Int {
  claim result == @locks.sum(lock => lock.leverage * lock.length)

  @locks.sum(lock => lock.push())
}

// Grows a lock, or lets it sink if the amount is negative. Neither adds to the tail.
pub fn Hair.grow(edit self, index: Int, amount: Int) {
  require 0 <= index < @locks.size
  spec before = old @locks[index]
  claim @tail == old @tail and @locks.size == old @locks.size

  // That lock alone changes, by that amount, as far as it has room to.
  claim @locks[index].length == before.length_after(amount)
  claim every other in 0..@locks.size { other == index or @locks[other] == (old @locks)[other] }

  lock = @locks[index]
  @locks[index].length = (lock.length + amount).clamp(0, lock.full_length)
}

// Cuts a lock down to a stump. This is the only way into the tail.
pub fn Hair.cut(edit self, index: Int, stump: Length, tick: Int) {
  require 0 <= index < @locks.size and stump < @locks[index].length
  spec before = old @locks[index]
  spec role = before.role(old @spin())

  // That lock alone gets shorter, and just what it lost goes on the end of the tail.
  claim @locks.size == old @locks.size and @locks[index].length == stump
  claim every other in 0..@locks.size { other == index or @locks[other] == (old @locks)[other] }
  claim @tail
    == old @tail + [Clipping { lock: index, length: before.length - stump, stump, role, tick }]

  // The spin loses exactly the push of that piece.
  claim @spin() == old @spin() - before.leverage * (before.length - stump)

  // However high or low it's made, a cut never does the opposite of what the lock's color says.
  claim if role == :driving { @spin().abs() < (old @spin()).abs() }
  claim if role == :braking { @spin().abs() > (old @spin()).abs() }

  // Only the cut of a blue lock can start the neck cracking.
  claim if role != :braking and (old @spin()).abs() <= neck.safe_spin {
    @spin().abs() <= neck.safe_spin
  }

  lock = @locks[index]
  length = lock.length - stump
  @tail.push(Clipping { lock: index, length, stump, role: lock.role(@spin()), tick })
  @locks[index].length = stump
}

pub proof fn bald_comet_is_still(hair: Hair) {
  require every lock in hair.locks { lock.length == 0 }
  claim hair.spin() == 0
}

// An uneven haircut always has a red lock standing, though it may be too short for the blade.
pub proof fn uneven_hair_has_a_driving_lock(hair: Hair) {
  require hair.spin().abs() > even_spin
  claim any lock in hair.locks { lock.length > 0 and lock.role(hair.spin()) == :driving }
}
