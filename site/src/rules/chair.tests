import ./apprentice { Key }
import ./customers { Regular }
import ./shave { skimming }

// Holds the keys until the shave is over.
pub fn hold_to_the_end(edit chair: Chair, keys: [Key]) {
  while chair.shave.outcome() is none { chair.advance(apprentice.steering(keys, chair.shave)) }
}

pub fn held(regular: Regular, keys: [Key]) -> Chair {
  var chair = Chair(regular.customer())
  hold_to_the_end(edit chair, keys)
  chair
}

test "a chair runs its shave, and starting over puts back the one that was booked" {
  customer = Regular.sleet.customer()
  var chair = Chair(customer), shave = book(customer)
  for _ in 0..300 {
    chair.advance(skimming(shave))
    shave.advance(skimming(shave))
  }

  expect chair.shave == shave and not shave.hair.tail.is_empty()
  chair.start_over()
  expect chair.shave == book(customer) and chair.moves.is_empty()
}
