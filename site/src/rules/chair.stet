// The page keeps its shave in a chair, which can only start one that booking passed.
import ./booking { book, rehearse }
import ./customers { Customer }
import ./geometry { Point }
import ./neck
import ./shave { Shave }

// The moves are the steering on each tick so far. The moments are the shave as it has been, at the
// start and after each of those ticks, and only proofs have them.
pub type Chair {
  pub readonly booked: Shave,
  pub readonly shave: Shave,
  pub readonly moves: List<Point> = [],
  pub readonly moments: ProofOnly<List<Shave>>,
}
  claim rehearse(@booked).outcome() == :saved and neck.percent_sound(rehearse(@booked).damage) >= 70
  claim @booked.is_untouched()
  // The shave that's under way starts as that one, and keeps its comet.
  claim @shave.tick > 0 or identical(@shave, @booked)
  claim identical(@shave.comet, @booked.comet)
  // The moves tell its whole story, since each leads from one moment to the next.
  claim @moments.size == @moves.size + 1
  claim identical(@moments[0], @booked) and identical(@moments[@moves.size], @shave)
  claim every tick, moment in @moments { moment.tick == tick }
  claim every tick, steering in @moves {
    @moments[tick].outcome() is none
      and identical(@moments[tick + 1], after_a_tick(@moments[tick], steering))
  }

pub fn Chair.new(customer: Customer) -> Chair {
  claim identical(result.shave.comet.customer, customer) and result.shave.is_untouched()

  booked = book(customer)
  Chair { booked, shave: booked, moments: proof_only([booked]) }
}

pub fn Chair.start_over(edit self) {
  claim identical(@shave.comet, old @shave.comet) and @shave.is_untouched()

  @shave = @booked
  @moves.clear()
  @moments = proof_only([@booked])
}

pub fn Chair.advance(edit self, steering: Point) {
  // The player gets the same ticks as the master did, one at a time, with their own steering.
  claim identical(@shave, after_a_tick(old @shave, steering))

  // The new moment is noted, and no earlier one changes.
  claim if old @shave.outcome() is none { identical(@moments, old @moments + [@shave]) }
  claim if old @shave.outcome() is not none { identical(self, old self) }

  if @shave.outcome() is not none { return }
  @shave.advance(steering)
  @moves.push(steering)
  @moments = proof_only(@moments + [@shave])
}

fn after_a_tick(shave: Shave, steering: Point) -> Shave {
  var next = shave
  next.advance(steering)
  next
}
