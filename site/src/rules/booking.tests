import ./customers { Regular }

test "each regular passes at the first try, and the master cuts a cowlick to save them" {
  regular = Regular.all[each(0..5)]
  ending = rehearse(book(regular.customer()))
  expect ending.comet.seed == regular.seed
  expect ending.outcome() == :saved and ending.tick == regular.seconds * 60
  expect ending.hair.tail.any(clipping => ending.comet.follicles[clipping.lock].is_cowlick)
}

test "a comet that the master loses, or barely saves, is turned away" {
  customer = Customer { ..Regular.grazer.customer(), seed: 558 }
  expect rehearse(Shave(Frozen.of(Comet(customer, 558)))).outcome() == :split
  expect rehearse(Shave(Frozen.of(Comet(customer, 559)))).outcome() == :saved
  expect book(customer).comet.seed == 560
}

// Nearly all the work of seating a customer goes on each comet that's tried for them.
test "every stranger passes at the first try" {
  set_time_limit(10m)
  customer = customers.walk_in(each(1..100))
  expect book(customer).comet.seed == customer.seed
}
