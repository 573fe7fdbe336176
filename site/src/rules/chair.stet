// The page keeps its shave in a chair, which can only start one that booking passed.
import ./booking { book, rehearse }
import ./customers { Customer }
import ./geometry { Point }
import ./neck
import ./shave { Shave }

pub type Chair { booked: Shave, pub readonly shave: Shave }
  claim rehearse(@booked).outcome() == :saved and neck.percent_sound(rehearse(@booked).damage) >= 70
  claim @booked.is_untouched()
  // The shave that's under way starts as that one, and keeps its comet.
  claim @shave.tick > 0 or identical(@shave, @booked)
  claim identical(@shave.comet, @booked.comet)

pub fn Chair.new(customer: Customer) -> Chair {
  claim identical(result.shave.comet.customer, customer) and result.shave.is_untouched()

  booked = book(customer)
  Chair { booked, shave: booked }
}

pub fn Chair.start_over(edit self) {
  claim identical(@shave.comet, old @shave.comet) and @shave.is_untouched()

  @shave = @booked
}

pub fn Chair.advance(edit self, steering: Point) {
  // The player gets the same ticks as the master did, one at a time, with their own steering.
  claim identical(@shave, after_a_tick(old @shave, steering))

  @shave.advance(steering)
}

spec fn after_a_tick(shave: Shave, steering: Point) -> Shave {
  var next = shave
  next.advance(steering)
  next
}
