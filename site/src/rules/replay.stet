// Goes back over a chair's shave, by flying its moves again.
import ./booking { rehearse }
import ./chair { Chair, forecast }
import ./neck
import ./orbit
import ./shave { Shave }

pub const five_seconds = 5 * orbit.ticks_per_second

// The stills are the shave at each multiple of five seconds, so no jump has further than that to
// fly. The spins are those that each tick left.
pub type Replay {
  pub readonly original: Chair,
  pub readonly shave: Shave,
  pub readonly spins: List<Int>,
  stills: List<Shave>,
}
  // Whatever jumps are made, it shows the very shave that was flown, as it was at that moment.
  claim 0 <= @shave.tick <= @original.moves.size
    and identical(@shave, @original.moments[@shave.tick])
  claim @stills.size == @original.moves.size / five_seconds + 1
  claim every i, still in @stills { identical(still, @original.moments[i * five_seconds]) }
  claim @spins.size == @original.moves.size
  claim every tick, spin in @spins { spin == @original.moments[tick + 1].hair.spin() }
  claim every method { identical(@original, old @original) }

pub fn Replay.new(original: Chair) -> Replay {
  claim identical(result.original, original) and result.shave.tick == 0

  var shave = copy original.booked, spins = List<Int>(), stills: List<Shave> = [original.booked]
  for tick, move in original.moves {
    invariant identical(shave, original.moments[tick])

    shave.advance(move)
    spins.push(shave.hair.spin())
    if shave.tick % five_seconds == 0 { stills.push(shave) }
  }

  Replay { original, shave: original.booked, spins, stills }
}

pub fn Replay.last_tick(self) -> Int { @original.moves.size }

// Whether the blade was held folded on the tick that led to this moment, or at the start, on the
// first.
pub fn Replay.is_folded(self) -> Bool {
  @original.moves.get(max(@shave.tick - 1, 0)) is some(move) and move.is_folded
}

// It stops at either end.
pub fn Replay.go_to(edit self, tick: Int) {
  claim @shave.tick == min(max(tick, 0), @original.moves.size)

  goal = tick.clamp(0, @last_tick())
  if not (goal - five_seconds < @shave.tick <= goal) { @shave = @stills[goal / five_seconds] }
  while @shave.tick < goal {
    invariant 0 <= @shave.tick <= goal and identical(@shave, @original.moments[@shave.tick])

    @shave.advance(@original.moves[@shave.tick])
  }
}

// The latest multiple of five seconds before this tick from which the master saves the comet. There
// always is one, since he saved it from the start when it was booked.
pub fn Replay.last_chance_before(self, tick: Int) -> Int {
  require 0 < tick <= @original.moves.size
  claim 0 <= result < tick and result % five_seconds == 0
  claim rehearse(@original.moments[result]).outcome() == :saved
  claim every i in result / five_seconds + 1..tick.ceil_div(five_seconds) {
    forecast(@original.moments[i * five_seconds]) is none
  }

  var still = (tick - 1) / five_seconds
  while still > 0 and forecast(@stills[still]) is none { still -= 1 }
  still * five_seconds
}

// The ticks from `from` up to `to`, which isn't one of them.
pub data Stretch { from: Int, to: Int }

// When the neck was cracking, given the spin on each tick.
pub fn cracking(spins: [Int]) -> List<Stretch> {
  claim every tick, spin in spins {
    (neck.strain(spin) > 0) == any stretch in result { stretch.from <= tick < stretch.to }
  }

  var stretches = List<Stretch>()
  for tick, spin in spins {
    invariant every stretch in stretches { stretch.from < stretch.to <= tick }

    if neck.strain(spin) == 0 { continue }
    if edit stretches.last() is some(latest) and latest.to == tick {
      latest.to += 1
    } else {
      stretches.push(Stretch { from: tick, to: tick + 1 })
    }
  }

  stretches
}
