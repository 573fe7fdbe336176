// No customer takes more than twice as long to seat as Old Sungrazer. This times the booking, since
// painting the ice is much the same work for everyone.
import /site/src/rules/chair { Chair }
import /site/src/rules/customers { Customer, Regular }

fn time_to_seat(customer: Customer) -> Duration {
  start = Clock.monotonic()
  chair = Chair(customer)
  taken = Clock.monotonic() - start

  // Using the chair keeps the work from being optimized away.
  if chair.shave.comet.customer != customer { panic("the wrong customer was seated") }
  taken
}

// A busy machine can hold up any one booking, so a customer is only slow if that keeps happening.
fn is_slow(customer: Customer) -> Bool {
  var quickest = time_to_seat(customer), yardstick = time_to_seat(Regular.grazer.customer())
  for _ in 0..10 {
    if quickest <= yardstick * 2 { return false }
    quickest = min(quickest, time_to_seat(customer))
    yardstick = min(yardstick, time_to_seat(Regular.grazer.customer()))
  }

  quickest > yardstick * 2
}

fn main() -> u8 {
  slow = customers.everyone().filter(customer => is_slow(customer))
  for customer in slow { Log.line("{customer.name} is slow to seat") }
  if slow.is_empty() { 0 } else { 1 }
}
