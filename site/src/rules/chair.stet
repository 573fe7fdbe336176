// The page keeps its shave in a chair, which can only start one that booking passed.
import crc
import ./booking { book, rehearse }
import ./customers { Customer }
import ./move { Move }
import ./neck
import ./shave { Shave }

// There's a move for each tick so far. The moments are the shave as it has been, at the start and
// after each of those ticks, and only proofs have them.
pub type Chair {
  pub readonly booked: Shave,
  pub readonly shave: Shave,
  pub readonly moves: List<Move> = [],
  pub readonly moments: ProofOnly<List<Shave>>,
  pub readonly is_retouched: Bool = false,
  // A checksum of every moment so far, to tell whether the moves still play out as they did.
  pub readonly fingerprint: u32 = 0,
}
  claim rehearse(@booked).outcome() == :saved and neck.percent_sound(rehearse(@booked).damage) >= 70
  claim @booked.is_untouched() and identical(@booked, book(@booked.comet.customer))
  // The shave that's under way starts as that one, and keeps its comet.
  claim @shave.tick > 0 or identical(@shave, @booked)
  claim identical(@shave.comet, @booked.comet)
  // The moves tell its whole story, since each leads from one moment to the next.
  claim @moments.size == @moves.size + 1
  claim identical(@moments[0], @booked) and identical(@moments[@moves.size], @shave)
  claim every tick, moment in @moments { moment.tick == tick }
  claim every tick, move in @moves {
    @moments[tick].outcome() is none
      and identical(@moments[tick + 1], after_a_tick(@moments[tick], move))
  }
  // From each moment to the next, the tail only gains what was cut on that tick.
  claim every tick in 0..@moves.size {
    (earlier, later) = (@moments[tick].hair.tail, @moments[tick + 1].hair.tail)
    earlier.is_prefix_of(later) and every i in earlier.size..later.size { later[i].tick == tick }
  }
  // No stroke in the tail was cut while the barber held the blade folded.
  claim every clipping in @shave.hair.tail {
    0 <= clipping.tick < @moves.size and not @moves[clipping.tick].is_folded
  }

pub fn Chair.new(customer: Customer) -> Chair {
  claim identical(result.shave.comet.customer, customer) and result.shave.is_untouched()
  claim not result.is_retouched

  booked = book(customer)
  Chair { booked, shave: booked, moments: proof_only([booked]) }
}

// Flies a shave's moves again. Any that come after its end are left out.
pub fn reflown(customer: Customer, moves: [Move], is_retouched: Bool) -> Chair {
  claim identical(result.shave.comet.customer, customer) and result.is_retouched == is_retouched
  claim result.moves.size <= moves.size and identical(result.moves, moves[..result.moves.size])

  var chair = Chair(customer)
  for tick, move in moves {
    invariant chair.moves.size == tick
      or (chair.moves.size < tick and chair.shave.outcome() is not none)

    chair.advance(move)
  }

  chair.is_retouched = is_retouched
  chair
}

pub fn Chair.start_over(edit self) {
  claim identical(@shave.comet, old @shave.comet) and @shave.is_untouched() and not @is_retouched

  @shave = @booked
  @moves.clear()
  @is_retouched = false
  @fingerprint = 0
  @moments = proof_only([@booked])
}

pub fn Chair.advance(edit self, move: Move) {
  // The player gets the same ticks as the master did, one at a time, with their own moves.
  claim identical(@shave, after_a_tick(old @shave, move))

  // The move and the new moment are noted, and no earlier one changes.
  claim if old @shave.outcome() is none {
    identical(@moves, old @moves + [move]) and identical(@moments, old @moments + [@shave])
  }

  claim if old @shave.outcome() is not none { identical(self, old self) }
  claim @is_retouched == old @is_retouched

  if @shave.outcome() is not none { return }
  @shave.advance(move)
  @moves.push(move)
  @fingerprint = stamp(@fingerprint, @shave, move)
  @moments = proof_only(@moments + [@shave])
}

// Goes back to an earlier moment, but only if the master can save the comet from there. Returns how
// much of the neck he'd leave.
pub fn Chair.take_up(edit self, tick: Int) -> Int? {
  require 0 <= tick < @moves.size
  claim result == forecast((old @moments)[tick])
  claim if result is none { identical(self, old self) }

  // Everything is as it was then, and the rest is forgotten.
  claim if result is not none {
    identical(@moments, (old @moments)[..tick + 1]) and identical(@shave, (old @moments)[tick])
  }

  claim if result is not none { @is_retouched == (tick > 0) }

  // The razor is never handed back on a comet that can't be saved.
  claim if result is not none {
    @shave.outcome() is none and rehearse(@shave).outcome() == :saved
  }

  // The tail keeps just the strokes that had been cut by then.
  spec tail = old @shave.hair.tail
  claim if result is not none {
    @shave.hair.tail.is_prefix_of(tail)
      and every i, clipping in tail { (i < @shave.hair.tail.size) == (clipping.tick < tick) }
  }

  proof tail_only_grows(self, tick, @moves.size)
  var moment = copy @booked, fingerprint = u32(0)
  for earlier in 0..tick {
    invariant identical(moment, @moments[earlier])

    move = @moves[earlier]
    moment.advance(move)
    fingerprint = stamp(fingerprint, moment, move)
  }

  percent = try forecast(moment)
  @shave = moment
  @moves.truncate(tick)
  @moments = proof_only(@moments[..tick + 1])
  @is_retouched = tick > 0
  @fingerprint = fingerprint
  percent
}

// How much of the neck the master would leave, if he started afresh at this moment and saved it.
pub fn forecast(moment: Shave) -> Int? {
  claim (result is none) == (rehearse(moment).outcome() == :split)
  claim if result is some(percent) { percent == neck.percent_sound(rehearse(moment).damage) }

  ending = rehearse(moment)
  if ending.outcome() == :saved { neck.percent_sound(ending.damage) } else { none }
}

// What the shave scores in the player's records, if anything.
pub fn Chair.score(self) -> Int? {
  claim (result is none) == (@is_retouched or @shave.outcome() != :saved)
  claim if result is some(percent) { percent == neck.percent_sound(@shave.damage) }

  if @is_retouched or @shave.outcome() != :saved { return none }
  neck.percent_sound(@shave.damage)
}

// Adds a moment to a fingerprint. The album has these, so a change here would spoil all its
// entries.
fn stamp(fingerprint: u32, shave: Shave, move: Move) -> u32 {
  at = shave.razor.position
  var facts = "{at.x} {at.y} {shave.hair.spin()} {shave.damage};"
  if move.is_folded { facts.add("folded;") }
  for cut in reverse shave.hair.tail {
    if cut.tick < shave.tick - 1 { break }
    facts.add("{cut.lock} {cut.length} {cut.stump} {Int(cut.role)};")
  }

  crc.crc32(fingerprint, facts)
}

// A customer and the moves are all that it takes to bring back every moment of a shave.
pub proof fn same_moves_give_the_same_shave(one: Chair, other: Chair, tick: Int) {
  require identical(one.shave.comet.customer, other.shave.comet.customer)
  require identical(one.moves, other.moves) and 0 <= tick <= one.moves.size
  claim identical(one.moments[tick], other.moments[tick])

  if tick > 0 { same_moves_give_the_same_shave(one, other, tick - 1) }
}

proof fn tail_only_grows(chair: Chair, earlier: Int, later: Int) {
  require 0 <= earlier <= later <= chair.moves.size

  spec (start, whole) = (chair.moments[earlier].hair.tail, chair.moments[later].hair.tail)
  claim start.is_prefix_of(whole)
  claim every i, clipping in whole { (i < start.size) == (clipping.tick < earlier) }

  decreases later

  if later > 0 { tail_only_grows(chair, min(earlier, later - 1), later - 1) }
}

// Only claims use this. It's kept apart from `Chair.advance`, so that one slip can't change both.
spec fn after_a_tick(shave: Shave, move: Move) -> Shave {
  var next = shave
  next.advance(move)
  next
}
