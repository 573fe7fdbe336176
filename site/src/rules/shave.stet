// One comet's whole visit, a tick at a time. The same moves always give the same shave.
import math { tau }
import ./anatomy
import ./comet { Comet, Follicle, Way, least_length, paces }
import ./geometry { Point, direction, limited, point, to_the_right }
import ./hair { Hair, Length, Lock, are_same_locks, per_pace }
import ./move { Move }
import ./neck { Damage }
import ./orbit { sun_bearing, tick_seconds }
import ./razor { Razor }

// The blade cuts a lock whose stem comes within this many paces of it.
pub const reach = 15.0

// How many seconds one turn takes at the fastest spin that's safe.
const safe_day = 32.0

// How many paces a lock sinks in a second of night.
const sinking_speed = 17.0

pub type Outcome = saved | split

pub type Shave {
  pub readonly comet: Frozen<Comet>,
  pub readonly hair: Hair,
  pub readonly razor: Razor,
  pub readonly tick: Int = 0,
  // How far the comet has turned among the stars.
  pub readonly turn: F64 = 0.0,
  pub readonly damage: Damage = 0,
}
  // Each follicle has its lock, which keeps the leverage that it was planted with.
  claim @hair.locks.size == @comet.follicles.size
  claim every i, lock in @hair.locks { lock.leverage == @comet.follicles[i].first_lock.leverage }
  // The customer is never swapped for another, and cracks never heal.
  claim every method { identical(@comet, old @comet) and @damage >= old @damage }

pub spec fn Shave.is_untouched(self) -> Bool {
  @tick == 0 and @damage == 0 and @hair.tail.is_empty()
}

pub fn Shave.new(take comet: Frozen<Comet>) -> Shave {
  locks = comet.follicles.map(follicle => follicle.first_lock)
  Shave { comet, hair: Hair(locks), razor: Razor { position: point(0, -1330) } }
}

pub fn Shave.outcome(self) -> Outcome? {
  claim (result == :split) == (neck.percent_sound(@damage) == 0)
  claim (result == :saved) == (result != :split and @tick >= 60 * @comet.customer.seconds)

  if @damage == neck.breaking_point { return :split }
  if @tick >= @comet.last_tick() { :saved } else { none }
}

pub fn Shave.seconds(self) -> F64 { F64(@tick) * tick_seconds }

pub fn Shave.progress(self) -> F64 { F64(@tick) / F64(@comet.last_tick()) }

pub fn Shave.warmth(self) -> F64 { orbit.warmth(@progress()) }

pub fn Shave.sunward(self) -> Point { direction(sun_bearing(@tick) - @turn) }

// The spin, on a scale where the neck starts to crack beyond 1 and -1.
pub fn Shave.dizziness(self) -> F64 { F64(@hair.spin()) / F64(neck.safe_spin) }

// In radians a second.
pub fn Shave.turning_speed(self) -> F64 { @dizziness() * tau / safe_day }

pub fn Shave.is_sheltered(self) -> Bool {
  not anatomy.is_day(@razor.position, @sunward()) or @comet.terrain.is_in_cave(@razor.position)
}

// The player holds the blade folded a tick at a time, so a shave has no memory of it.
pub fn Shave.advance(edit self, move: Move) {
  spec cuts = old @hair.tail.size

  // The tail only grows at its end, by what an open blade cut on this tick.
  claim @hair.tail.size >= cuts and @hair.tail[..cuts] == old @hair.tail
  claim every i in cuts..@hair.tail.size {
    @hair.tail[i].tick == old @tick and not @razor.is_overheated
  }

  // A folded blade adds no stroke, and leaves every lock as if the razor had been nowhere near it.
  claim if move.is_folded { @hair.tail == old @hair.tail }
  claim if move.is_folded {
    every index, lock in @hair.locks { lock.length == (old self).uncut_length(index) }
  }

  // The razor flies and heats the same, whether it's folded or not.
  claim if old @outcome() is none { identical(@razor, (old self).razor_after(move.steering)) }

  // Each new clipping is just what its lock lost on this tick, down to the stump that stands.
  claim every i in cuts..@hair.tail.size {
    clipping = @hair.tail[i]
    uncut = (old self).uncut_length(clipping.lock)
    clipping.stump == @hair.locks[clipping.lock].length
      and clipping.length == uncut - clipping.stump
  }

  // No lock loses hair without a clipping, except by sinking, and no loss is counted twice.
  claim every index, lock in @hair.locks {
    lock.length == (old self).uncut_length(index) or has_clipping(@hair, cuts, index)
  }

  claim every i in cuts + 1..@hair.tail.size { @hair.tail[i - 1].lock < @hair.tail[i].lock }

  // The comet turns by the push of the locks that are left standing, with nothing carried over.
  claim if old @outcome() is none { identical(@turn, old @turn + turn_in_a_tick(@hair.spin())) }

  // The neck is only hurt while the locks that still stand spin the comet too fast.
  claim if @hair.spin().abs() <= neck.safe_spin { @damage == old @damage }

  // Nor is it ever let off, and the fall can't be hurried, so a comet is only saved by its haircut.
  claim if old @outcome() is none {
    @tick == old @tick + 1
      and @damage == min(old @damage + neck.strain(@hair.spin()), neck.breaking_point)
  }

  // Once the shave is over, nothing more happens.
  claim if old @outcome() is not none { identical(self, old self) }

  if @outcome() is not none { return }

  @razor.fly(@comet.terrain, move.steering, @drift())
  @razor.bask(if @is_sheltered() { 0.0 } else { @warmth() })
  grow(edit @hair, @comet.follicles, @sunward(), @comet.customer.vigor * @warmth())
  if not move.is_folded and not @razor.is_overheated {
    mow(edit @hair, @comet.follicles, @razor.position, @tick)
  }

  @turn += @turning_speed() * tick_seconds
  @damage = min(@damage + neck.strain(@hair.spin()), neck.breaking_point)
  @tick += 1
}

// The razor after the next tick's flight and sunshine, in which a fold has no say.
fn Shave.razor_after(self, steering: Point) -> Razor {
  var next = self
  next.razor.fly(@comet.terrain, steering, @drift())
  next.razor.bask(if next.is_sheltered() { 0.0 } else { @warmth() })
  next.razor
}

// How far a spin turns the comet in a tick, in radians.
spec fn turn_in_a_tick(spin: Int) -> F64 {
  F64(spin) / F64(neck.safe_spin) * tau / safe_day * tick_seconds
}

// The comet stops when its locks balance, and otherwise turns the way that they push.
pub proof fn turns_with_the_push(hair: Hair) {
  claim if hair.spin() == 0 { turn_in_a_tick(hair.spin()) == 0.0 }
  claim if hair.spin() > 0 { turn_in_a_tick(hair.spin()) > 0.0 }
  claim if hair.spin() < 0 { turn_in_a_tick(hair.spin()) < 0.0 }
}

// How far the sun crosses the comet's sky in the next tick, if the locks give this spin.
spec fn Shave.sun_sweep(self, spin: Int) -> F64 {
  (sun_bearing(@tick + 1) - sun_bearing(@tick) - turn_in_a_tick(spin)).abs()
}

// Dawn travels over a still comet. An uneven haircut hurries it either way round, and the more so
// the faster the spin. The limits are far beyond any shave, and keep rounding out of it.
pub proof fn uneven_hair_hurries_the_sun(shave: Shave, slower: Int, faster: Int) {
  require 0 <= shave.tick <= 1_000_000 and faster.abs() <= 1_000_000_000_000
  require hair.even_spin < slower < faster or faster < slower < -hair.even_spin
  claim 0.0 < shave.sun_sweep(0) < shave.sun_sweep(slower) < shave.sun_sweep(faster)

  // In radians a tick, the slowest uneven turn is over twice the sun's own swing.
  prove 0.00066 < sun_bearing(shave.tick + 1) - sun_bearing(shave.tick) < 0.00067
  prove 0.0014 < turn_in_a_tick(slower).abs() < 1000.0
  prove turn_in_a_tick(faster).abs() < 1000.0
  prove if slower > 0 {
    turn_in_a_tick(slower) > 0.0014 and turn_in_a_tick(faster) - turn_in_a_tick(slower) > 1e-10
  }

  prove if slower < 0 {
    turn_in_a_tick(slower) < -0.0014 and turn_in_a_tick(slower) - turn_in_a_tick(faster) > 1e-10
  }
}

// The gauge and the stars read this speed, and nothing in a shave's past has a say in it.
pub proof fn same_locks_give_the_same_speed(one: Shave, other: Shave) {
  require one.hair.locks == other.hair.locks
  claim identical(one.turning_speed(), other.turning_speed())
}

// The player is told to stop when no red is left, and that never costs the neck.
pub proof fn cracking_neck_has_a_driving_lock(hair: Hair) {
  require neck.strain(hair.spin()) > 0
  claim any lock in hair.locks { lock.length > 0 and lock.role(hair.spin()) == :driving }
}

// Nor does the neck ever crack while all that's red is too short for the blade.
pub proof fn cracking_neck_has_a_lock_to_cut(shave: Shave) {
  require neck.strain(shave.hair.spin()) > 0
  claim any i, lock in shave.hair.locks {
    lock.role(shave.hair.spin()) == :driving
      and stump_after_cut(shave.comet.follicles[i], lock.length, 0) == 0
  }

  way: Way = if shave.hair.spin() > 0 { :clockwise } else { :counterclockwise }
  proof outspins_its_stubble(shave.hair.locks, shave.comet.follicles, way)
}

// If the locks push harder than their stubble could, one of those that push that way isn't stubble.
proof fn outspins_its_stubble(locks: [Lock], follicles: [Follicle], way: Way) {
  require locks.size == follicles.size
  require every i, lock in locks { lock.leverage == follicles[i].first_lock.leverage }
  require way.sign * locks.sum(lock => lock.leverage * lock.length)
    > follicles.sum(it => it.stubble_push(way))
  claim any i, lock in locks {
    way.sign * lock.leverage > 0 and lock.length >= follicles[i].shortest_cut()
  }

  last = locks.size - 1
  if way.sign * locks[last].leverage <= 0 or locks[last].length < follicles[last].shortest_cut() {
    prove way.sign * locks[last].leverage * locks[last].length <= follicles[last].stubble_push(way)
    outspins_its_stubble(locks[..last], follicles[..last], way)
  }
}

// How long a lock will be after the next tick, if the blade misses it.
spec fn Shave.uncut_length(self, index: Int) -> Int {
  require 0 <= index < @hair.locks.size

  // Sinking can't pass for a cut, since it takes less than a pace.
  claim result > @hair.locks[index].length - 100

  if @outcome() is not none { return @hair.locks[index].length }
  speed = @comet.customer.vigor * @warmth()
  @hair.locks[index].length_after(growth(@comet.follicles, index, @sunward(), speed))
}

// Whether the lock has a clipping among those that come after the first `cuts`.
spec fn has_clipping(hair: Hair, cuts: Size, index: Int) -> Bool {
  any i in cuts..hair.tail.size { hair.tail[i].lock == index }
}

// Out in the sun, gusts blow the razor toward the night, and the ground slips by beneath it.
fn Shave.drift(self) -> Point {
  if @is_sheltered() { return point(0, 0) }
  gust = (1.0 + (@seconds() * 1.7).sin()) * @warmth() * @warmth() * 30.0
  slip = to_the_right(@razor.position) * (@turning_speed() * -0.15)
  limited(slip, 110) - @sunward() * gust
}

// Locks grow by day and sink by night. The cowlicks share a slow growth that never stops.
fn grow(edit hair: Hair, follicles: [Follicle], sunward: Point, speed: F64) {
  proved require hair.locks.size == follicles.size
  spec before = old hair.locks
  claim hair.tail == old hair.tail and are_same_locks(before, hair.locks)
  claim every i, lock in hair.locks {
    lock.length == before[i].length_after(growth(follicles, i, sunward, speed))
  }

  (by_day, by_night) = (per_tick(speed), -per_tick(sinking_speed))
  in_cave = by_day / (8 + 12 * follicles.count(it => it.is_cowlick))
  for index, follicle in follicles {
    is_day = anatomy.is_day(follicle.root, sunward)
    amount = if follicle.is_cowlick { in_cave } else if is_day { by_day } else { by_night }
    hair.grow(index, amount)
  }
}

spec fn growth(follicles: [Follicle], index: Int, sunward: Point, speed: F64) -> Int {
  require 0 <= index < follicles.size

  if follicles[index].is_cowlick {
    return per_tick(speed) / (8 + 12 * follicles.count(it => it.is_cowlick))
  }

  if anatomy.is_day(follicles[index].root, sunward) {
    per_tick(speed)
  } else {
    -per_tick(sinking_speed)
  }
}

fn per_tick(speed: F64) -> Length {
  (speed * F64(per_pace) * tick_seconds).to_int_clamped(0, 1000)
}

fn mow(edit hair: Hair, follicles: [Follicle], blade: Point, tick: Int) {
  proved require hair.locks.size == follicles.size
  spec cuts = old hair.tail.size
  spec before = old hair.locks
  claim are_same_locks(before, hair.locks)
  claim hair.tail.size >= cuts and hair.tail[..cuts] == old hair.tail
  claim every i in cuts..hair.tail.size { hair.tail[i].tick == tick }
  claim every i in cuts..hair.tail.size {
    clipping = hair.tail[i]
    clipping.stump == hair.locks[clipping.lock].length
      and clipping.length == before[clipping.lock].length - clipping.stump
  }

  claim every index, lock in hair.locks { lock == before[index] or has_clipping(hair, cuts, index) }
  claim every i in cuts + 1..hair.tail.size { hair.tail[i - 1].lock < hair.tail[i].lock }

  for index, follicle in follicles {
    if stump_left(follicle, hair.locks[index].length, blade) is some(stump) {
      hair.cut(index, stump, tick)
    }
  }
}

// Returns none if the blade misses the lock.
fn stump_left(follicle: Follicle, length: Length, blade: Point) -> Length? {
  offset = blade - follicle.root
  height = offset.dot(follicle.heading)

  // The razor's own size keeps it off the cave's floor, so it reaches down for a young cowlick.
  top = if follicle.is_cowlick { max(paces(length), razor.radius + reach) } else { paces(length) }
  if offset.cross(follicle.heading).abs() > reach or height < -reach or height > top { return none }

  stump_after_cut(follicle, length, (height * F64(per_pace)).to_int_clamped(0, length))
}

// What's left of a lock that the blade meets this far from its root, or none if it isn't cut. It
// leaves a forest's lock that it meets near the tip, but bites further down into a cowlick.
pub fn stump_after_cut(follicle: Follicle, length: Length, met_at: Length) -> Length? {
  cut_at = if follicle.is_cowlick { min(met_at, length - least_length) } else { met_at }
  stump = if cut_at < least_length { 0 } else { cut_at }
  if length - stump < follicle.shortest_cut() { none } else { stump }
}
