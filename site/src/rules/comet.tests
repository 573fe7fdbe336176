import ./customers { Regular }
import ./geometry { point, to_the_right }

// A rocket on top of the comet that blows to the left pushes the top to the right.
expect leverage_of(point(0, -1100), point(-1, 0)) == 20
expect leverage_of(point(0, -1100), point(0, -1)) == 0

test "every lock is rooted in the ground, and turns the comet away from its lean" {
  customer = Regular.all[each(0..5)].customer()
  comet = Comet(customer, customer.seed)
  expect comet.follicles.size > 70
  for follicle in comet.follicles {
    expect comet.terrain.clearance(follicle.root).abs() < 8.0
    lean = follicle.heading.dot(to_the_right(anatomy.up(follicle.root)))
    expect lean * F64(follicle.first_lock.leverage) < 0.0
  }
}

test "the cowlicks, and only they, grow in caves" {
  customer = Regular.all[each(0..5)].customer()
  comet = Comet(customer, customer.seed)
  expect comet.follicles.count(it => it.is_cowlick) == customer.cowlicks
  for follicle in comet.follicles {
    expect follicle.is_cowlick == comet.terrain.caves.any(cave => cave.holds(follicle.root))
  }
}
