// One comet's whole visit, a tick at a time. The same moves always give the same shave.
//
// In a tick the razor flies, the hair grows (growing.stet), the blade cuts (mowing.stet), and the
// locks that are left turn the comet and strain its neck. That's the last dozen lines of
// `Shave.advance`, whose claims say what a tick may do. This file's two parts are only for proofs.
import math { tau }
import ./anatomy
import ./comet { Comet, Follicle, Way }
import ./geometry { Point, direction, limited, point, to_the_right }
import ./growing { grow, growth }
import ./hair { Hair, Lock }
import ./move { Move }
import ./mowing { has_clipping, mow, stump_after_cut }
import ./neck { Damage }
import ./orbit { sun_bearing, tick_seconds }
import ./razor { Razor }

part shave_specs, shave_proofs

// How many seconds one turn takes at the fastest spin that's safe.
const safe_day = 32.0

pub type Outcome = saved | split

pub type Shave {
  pub readonly comet: Frozen<Comet>,
  pub readonly hair: Hair,
  pub readonly razor: Razor,
  pub readonly tick: Int = 0,
  // How far the comet has turned among the stars.
  pub readonly turn: F64 = 0.0,
  pub readonly damage: Damage = 0,
}
  // Each follicle has its lock, which keeps the leverage that it was planted with.
  claim @hair.locks.size == @comet.follicles.size
  claim every i, lock in @hair.locks { lock.leverage == @comet.follicles[i].first_lock.leverage }
  // The customer is never swapped for another, and cracks never heal.
  claim every method { identical(@comet, old @comet) and @damage >= old @damage }

pub spec fn Shave.is_untouched(self) -> Bool {
  @tick == 0 and @damage == 0 and @hair.tail.is_empty()
}

pub fn Shave.new(take comet: Frozen<Comet>) -> Shave {
  locks = comet.follicles.map(follicle => follicle.first_lock)
  Shave { comet, hair: Hair(locks), razor: Razor { position: point(0, -1330) } }
}

pub fn Shave.outcome(self) -> Outcome? {
  claim (result == :split) == (neck.percent_sound(@damage) == 0)
  claim (result == :saved) == (result != :split and @tick >= 60 * @comet.customer.seconds)

  if @damage == neck.breaking_point { return :split }
  if @tick >= @comet.last_tick() { :saved } else { none }
}

pub fn Shave.seconds(self) -> F64 { F64(@tick) * tick_seconds }

pub fn Shave.progress(self) -> F64 { F64(@tick) / F64(@comet.last_tick()) }

pub fn Shave.warmth(self) -> F64 { orbit.warmth(@progress()) }

pub fn Shave.sunward(self) -> Point { direction(sun_bearing(@tick) - @turn) }

// The spin, on a scale where the neck starts to crack beyond 1 and -1.
pub fn Shave.dizziness(self) -> F64 { F64(@hair.spin()) / F64(neck.safe_spin) }

// In radians a second.
pub fn Shave.turning_speed(self) -> F64 { @dizziness() * tau / safe_day }

pub fn Shave.is_sheltered(self) -> Bool {
  not anatomy.is_day(@razor.position, @sunward()) or @comet.terrain.is_in_cave(@razor.position)
}

// The player holds the blade folded a tick at a time, so a shave has no memory of it.
pub fn Shave.advance(edit self, move: Move) {
  spec cuts = old @hair.tail.size

  // The tail only grows at its end, by what an open blade cut on this tick.
  claim @hair.tail.size >= cuts and @hair.tail[..cuts] == old @hair.tail
  claim every i in cuts..@hair.tail.size {
    @hair.tail[i].tick == old @tick and not @razor.is_overheated
  }

  // A folded blade adds no stroke, and leaves every lock as if the razor had been nowhere near it.
  claim if move.is_folded { @hair.tail == old @hair.tail }
  claim if move.is_folded {
    every index, lock in @hair.locks { lock.length == (old self).uncut_length(index) }
  }

  // The razor flies and heats the same, whether it's folded or not.
  claim if old @outcome() is none { identical(@razor, (old self).razor_after(move.steering)) }

  // Each new clipping is just what its lock lost on this tick, down to the stump that stands.
  claim every i in cuts..@hair.tail.size {
    clipping = @hair.tail[i]
    uncut = (old self).uncut_length(clipping.lock)
    clipping.stump == @hair.locks[clipping.lock].length
      and clipping.length == uncut - clipping.stump
  }

  // No lock loses hair without a clipping, except by sinking, and no loss is counted twice.
  claim every index, lock in @hair.locks {
    lock.length == (old self).uncut_length(index) or has_clipping(@hair, cuts, index)
  }

  claim every i in cuts + 1..@hair.tail.size { @hair.tail[i - 1].lock < @hair.tail[i].lock }

  // The comet turns by the push of the locks that are left standing, with nothing carried over.
  claim if old @outcome() is none { identical(@turn, old @turn + turn_in_a_tick(@hair.spin())) }

  // The neck is only hurt while the locks that still stand spin the comet too fast.
  claim if @hair.spin().abs() <= neck.safe_spin { @damage == old @damage }

  // Nor is it ever let off, and the fall can't be hurried, so a comet is only saved by its haircut.
  claim if old @outcome() is none {
    @tick == old @tick + 1
      and @damage == min(old @damage + neck.strain(@hair.spin()), neck.breaking_point)
  }

  // Once the shave is over, nothing more happens.
  claim if old @outcome() is not none { identical(self, old self) }

  if @outcome() is not none { return }

  @razor.fly(@comet.terrain, move.steering, @drift())
  @razor.bask(if @is_sheltered() { 0.0 } else { @warmth() })
  grow(edit @hair, @comet.follicles, @sunward(), @comet.customer.vigor * @warmth())
  if not move.is_folded and not @razor.is_overheated {
    mow(edit @hair, @comet.follicles, @razor.position, @tick)
  }

  @turn += @turning_speed() * tick_seconds
  @damage = min(@damage + neck.strain(@hair.spin()), neck.breaking_point)
  @tick += 1
}

// Out in the sun, gusts blow the razor toward the night, and the ground slips by beneath it.
fn Shave.drift(self) -> Point {
  if @is_sheltered() { return point(0, 0) }
  gust = (1.0 + (@seconds() * 1.7).sin()) * @warmth() * @warmth() * 30.0
  slip = to_the_right(@razor.position) * (@turning_speed() * -0.15)
  limited(slip, 110) - @sunward() * gust
}
