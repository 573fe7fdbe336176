import random
import ./customers { Customer, Regular, everyone }
import ./geometry { angle_of, between, shortest_turn }
import ./hair { per_pace }
import ./mowing { reach }

pub fn seated(regular: Regular) -> Shave {
  Shave(Frozen.of(Comet(regular.customer(), regular.seed)))
}

// The customer's comet just after the start, with its locks grown or sunk to give exactly this
// spin.
pub fn spinning(customer: Customer, spin: Int) -> Shave {
  var shave = Shave(Frozen.of(Comet(customer, customer.seed)))
  set_spin(edit shave, spin)
  shave.tick = 1
  shave
}

fn set_spin(edit shave: Shave, spin: Int) {
  for nudged in 0..shave.hair.locks.size {
    // Each nudge leaves a different remainder, until there's one that the leverages divide.
    shave.hair.grow(nudged, 1)
    for i in 0..shave.hair.locks.size {
      shave.hair.grow(i, (spin - shave.hair.spin()) / shave.hair.locks[i].leverage)
    }

    if shave.hair.spin() == spin { return }
  }

  panic("these locks can't give that spin")
}

// Steers low along the ground, and climbs when there's ice ahead.
pub fn skimming(shave: Shave) -> Point {
  up = anatomy.up(shave.razor.position)
  ahead = shave.razor.position + to_the_right(up) * 40.0
  if shave.comet.terrain.clearance(ahead) < 25.0 { up } else { to_the_right(up) - up * 0.5 }
}

fn cowlicks_of(shave: Shave) -> List<Int> {
  List.filled_by(shave.hair.locks.size, i => i).filter(i => shave.comet.follicles[i].is_cowlick)
}

// Gives a cowlick this length, and puts the razor in the middle of its chamber.
fn enter_chamber(edit shave: Shave, cowlick: Int, length: Int) {
  root = shave.comet.follicles[cowlick].root
  cave = shave.comet.terrain.caves.first_where(it => it.holds(root)) else panic("it has a cave")
  shave.hair.grow(cowlick, length - shave.hair.locks[cowlick].length)
  shave.razor = Razor { position: cave.chamber }
}

fn toward(shave: Shave, goal: Point) -> Point { (goal - shave.razor.position).normalize_or_zero() }

test "flying through the root of a 15-pace cowlick cuts it to nothing, and takes away its push" {
  var shave = seated(:rime)
  cowlick = cowlicks_of(shave)[each(0, 1)]
  enter_chamber(edit shave, cowlick, 15 * per_pace)

  // In this shave the razor is far away, so it shows what the spin would have been.
  var missed = copy shave
  missed.razor = seated(:rime).razor
  while shave.hair.tail.is_empty() and shave.tick < 60 {
    shave.advance(Move(toward(shave, shave.comet.follicles[cowlick].root)))
    missed.advance(Move(point(0, 0)))
  }

  uncut = missed.hair.locks[cowlick]
  expect shave.hair.locks[cowlick].length == 0 and uncut.length / per_pace == 15
  expect shave.hair.spin() == missed.hair.spin() - 250 * uncut.length
  expect shave.hair.tail.map(it => (it.lock, it.length)) == [(cowlick, uncut.length)]
}

test "a folded blade passes through a cowlick, and cuts it on the tick that it's let go" {
  var shave = seated(:rime)
  cowlick = cowlicks_of(shave)[each(0, 1)]
  root = shave.comet.follicles[cowlick].root
  enter_chamber(edit shave, cowlick, 100 * per_pace)
  var chances = 0
  for _ in 0..60 {
    var opened = copy shave
    opened.advance(Move(toward(shave, root)))
    shave.advance(Move(toward(shave, root), is_folded: true))
    expect shave.razor == opened.razor
    chances += opened.hair.tail.count(it => it.lock == cowlick)
  }

  expect chances > 0 and shave.hair.tail.is_empty()
  expect shave.hair.locks[cowlick].length > 100 * per_pace
}

// A cowlick that's long enough to cut is no use if the cave's floor keeps the razor from it.
test "the razor can reach and cut every customer's cowlicks, at any length from 10 paces" {
  set_time_limit(10m)
  customer = everyone()[each(0..104)]
  start = Shave(Frozen.of(Comet(customer, customer.seed)))
  for cowlick in cowlicks_of(start) {
    follicle = start.comet.follicles[cowlick]
    for length in [10, 15, 25, 39, 45, 79, 160] {
      for aim in [0, length / 2, length - 2] {
        var shave = copy start
        enter_chamber(edit shave, cowlick, length * per_pace)
        while shave.tick < 60 and not shave.hair.tail.any(it => it.lock == cowlick) {
          shave.advance(Move(toward(shave, follicle.stem(aim * per_pace).to)))
        }

        expect shave.hair.locks[cowlick].length < length * per_pace
      }
    }
  }
}

test "locks grow by day and sink by night" {
  start = seated(:tuft)
  var shave = copy start
  shave.advance(Move(point(0, 0)))
  for index, follicle in start.comet.follicles {
    change = shave.hair.locks[index].length - start.hair.locks[index].length
    expect change != 0
    expect (change > 0) == (follicle.is_cowlick or anatomy.is_day(follicle.root, start.sunward()))
  }
}

test "the comet turns by what its standing locks push, with nothing carried over" {
  var shave = seated(:sleet)
  for _ in 0..400 {
    before = shave.turn
    shave.advance(Move(skimming(shave)))
    push = shave.hair.locks.sum(lock => lock.leverage * lock.length)

    // A push of 4,400,000 makes a whole turn in 1,920 ticks.
    expect (shave.turn - before).is_near(F64(push) / 4_400_000.0 * tau / 1920.0, 1e-9)
  }
}

test "the sun crosses the sky against the spin, whichever way that is" {
  (customer, seed, way) =
    each((Regular.tuft.customer(), 159, 1.0), (customers.walk_in(3), 3000, -1.0))
  var shave = Shave(Frozen.of(Comet(customer, seed))), crossed = 0.0, pushed = 0
  while shave.outcome() is none {
    before = angle_of(shave.sunward())
    shave.advance(Move(anatomy.up(shave.razor.position)))
    crossed += shortest_turn(angle_of(shave.sunward()) - before)
    pushed += shave.hair.locks.sum(lock => lock.leverage * lock.length)
  }

  turns = F64(pushed) / 4_400_000.0 / 1920.0
  by_orbit = orbit.sun_bearing(shave.tick) - orbit.sun_bearing(0)
  expect turns * way > 1.0
  expect crossed.is_near(by_orbit - turns * tau, 1e-6)
}

// How far the sun crosses the sky in a tick, at this spin and this share of the way along the fall.
fn sun_speed(start: Shave, spin: Int, progress: F64) -> F64 {
  var shave = start
  set_spin(edit shave, spin)
  shave.tick = (progress * F64(shave.comet.last_tick())).to_int_clamped()
  before = angle_of(shave.sunward())
  shave.turn += shave.turning_speed() * tick_seconds
  shave.tick += 1
  shortest_turn(angle_of(shave.sunward()) - before).abs()
}

// The spins are none, just uneven, two thirds of the safe spin, and the safe spin.
fn check_sun_hurries(shave: Shave, progress: F64) {
  for way in [1, -1] {
    speeds =
      [0, 2_000_001, 2_933_333, 4_400_000].map(spin => sun_speed(shave, way * spin, progress))

    // Even a still comet has a whole day in five minutes.
    expect speeds[0] * 60.0 * 300.0 > tau
    expect speeds[0] < speeds[1] < speeds[2] < speeds[3]
  }
}

test "at Little Tuft's nearest to the sun, more spin either way brings mornings sooner" {
  check_sun_hurries(seated(:tuft), orbit.perihelion)
}

test "spin hurries the sun for every customer, at the start, the nearest point and the end" {
  set_time_limit(10m)
  shave = spinning(everyone()[each(0..104)], 0)
  for progress in [orbit.perihelion, 0.0, 1.0] { check_sun_hurries(shave, progress) }
}

test "each clipping is a piece that a lock lost where the open blade was" {
  var shave = seated(:rime)
  for _ in 0..1200 {
    (before, cuts) = (copy shave.hair.locks, shave.hair.tail.size)
    shave.advance(Move(skimming(shave)))
    fresh = shave.hair.tail[cuts..]
    for index, lock in shave.hair.locks {
      lost = before[index].length - lock.length
      clipped = fresh.filter(it => it.lock == index).sum(it => it.length)

      // A lock also grows or sinks by under two paces in a tick.
      expect (lost - clipped).abs() < 2 * per_pace
    }

    for clipping in fresh {
      stem = shave.comet.follicles[clipping.lock].stem(clipping.stump + clipping.length)
      expect not shave.razor.is_overheated and stem.distance(shave.razor.position) < 1.5 * reach
    }
  }

  expect shave.hair.tail.size > 30
}

test "however it's flown, the razor stays out of the ice and under the ceiling" {
  choice = each(0..5)
  var shave = seated(Regular.all[choice]), rng = random.new(choice)
  for _ in 0..60 {
    steering = direction(between(edit rng, 0, tau)) - anatomy.up(shave.razor.position) * 0.4
    for _ in 0..40 {
      shave.advance(Move(steering * 3.0))
      expect shave.comet.terrain.clearance(shave.razor.position) > 0.0
      expect anatomy.distance_from_spine(shave.razor.position) < razor.ceiling + 1.0
    }
  }
}

test "the sun overheats the blade, and shelter cools it again" {
  var blade = Razor { position: point(0, 0) }
  for _ in 0..650 { blade.bask(1) }
  expect not blade.is_overheated
  for _ in 0..20 { blade.bask(1) }
  for _ in 0..80 { blade.bask(0) }
  expect blade.is_overheated
  for _ in 0..20 { blade.bask(0) }
  expect not blade.is_overheated
}

test "level flight keeps its height" {
  shave = seated(:tuft)
  var blade = copy shave.razor
  for _ in 0..120 {
    blade.fly(shave.comet.terrain, to_the_right(anatomy.up(blade.position)), point(0, 0))
  }

  expect blade.position.x > 700.0 and anatomy.altitude(blade.position).is_near(375, 10)
}

test "a razor that's pressed to the ground rides over the cliffs, from the crown to the belly" {
  shave = seated(:tuft)
  var blade = copy shave.razor
  for _ in 0..900 {
    up = anatomy.up(blade.position)
    blade.fly(shave.comet.terrain, to_the_right(up) - up, point(0, 0))
  }

  expect blade.position.y > anatomy.neck_y
}
