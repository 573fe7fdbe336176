// The page keeps its shave in a chair, which can only start one that booking passed.
import ./booking { book, rehearse }
import ./customers { Customer }
import ./geometry { Point }
import ./neck
import ./shave { Shave }

pub type Chair { booked: Shave, pub readonly shave: Shave }
  claim rehearse(@booked).outcome() == :saved and neck.percent_sound(rehearse(@booked).damage) >= 70
  claim @booked.is_untouched()
  // The shave that's under way starts as that one, and keeps its comet.
  claim @shave.tick > 0 or identical(@shave, @booked)
  claim identical(@shave.comet, @booked.comet)

pub fn Chair.new(customer: Customer) -> Chair {
  claim identical(result.shave.comet.customer, customer) and result.shave.is_untouched()

  booked = book(customer)
  Chair { booked, shave: booked }
}

pub fn Chair.start_over(edit self) {
  claim identical(@shave.comet, old @shave.comet) and @shave.is_untouched()

  @shave = @booked
}

pub fn Chair.advance(edit self, steering: Point) { @shave.advance(steering) }
