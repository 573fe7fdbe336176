import ./booking
import ./customers { everyone }
import ./geometry { point, to_the_right }

// A rocket on top of the comet that blows to the left pushes the top to the right.
expect leverage_of(point(0, -1100), point(-1, 0)) == 20
expect leverage_of(point(0, -1100), point(0, -1)) == 0

test "every seated comet's locks push like rockets, and only its cowlicks grow in caves" {
  set_time_limit(10m)
  customer = everyone()[each(0..104)]
  comet = booking.book(customer).comet
  expect comet.follicles.size > 70
  expect comet.follicles.count(it => it.is_cowlick) == customer.cowlicks
  forest_spin = full_spin(comet.follicles.filter(it => not it.is_cowlick))
  for follicle in comet.follicles {
    (root, heading, leverage) = (follicle.root, follicle.heading, follicle.first_lock.leverage)
    expect comet.terrain.clearance(root).abs() < 8.0
    expect follicle.is_cowlick == comet.terrain.caves.any(cave => cave.holds(root))

    // It turns the comet away from its lean, and that's the way that a rocket would.
    lean = heading.dot(to_the_right(anatomy.up(root)))
    torque = root.y * heading.x - root.x * heading.y
    expect lean * F64(leverage) < 0.0
    expect torque * F64(leverage) > 0.0
    if follicle.is_cowlick {
      expect leverage * forest_spin > 0
      expect comet.terrain.room(root, heading, 160) == 160.0
    } else {
      expect F64(leverage).is_near(torque / 55.0, 0.501)
    }
  }
}
