import ./customers { Regular }
import ./shave { skimming }

test "a chair runs its shave, and starting over puts back the one that was booked" {
  customer = Regular.sleet.customer()
  var chair = Chair(customer), shave = book(customer)
  for _ in 0..300 {
    chair.advance(skimming(shave))
    shave.advance(skimming(shave))
  }

  expect chair.shave == shave and not shave.hair.tail.is_empty()
  chair.start_over()
  expect chair.shave == book(customer)
}
