// The old master, who flies the same razor as the player, and can do nothing but steer it.
import ./anatomy
import ./geometry { Point, angle_of, point, shortest_turn, to_the_right }
import ./shave { Shave }

// He makes up his mind no faster than a person could.
const ticks_to_think = 24

// At this height he passes over most of the hair.
const cruising_altitude = 380.0

type Errand = rest | approach(goal: Point) | explore(waypoints: List<Point>)

pub type Master { errand: Errand = :rest }

pub fn Master.new() -> Master { Master {} }

pub fn Master.steer(edit self, shave: Shave) -> Point {
  if shave.tick % ticks_to_think == 0 and @errand is not :explore(_) {
    @errand = choose_errand(shave, was_resting: @errand == :rest)
  }

  match @errand {
    :rest => travel(shave, hideout(shave))
    :approach(goal) => travel(shave, goal)
    :explore(_) => @follow_waypoints(shave.razor.position)
  }
}

fn choose_errand(shave: Shave, was_resting: Bool) -> Errand {
  if shave.razor.heat > (if was_resting { 0.4 } else { 0.9 }) { return :rest }
  lock = worst_lock(shave) else return :rest
  follicle = shave.comet.follicles[lock]
  base = follicle.root + follicle.heading * 25.0
  cave = shave.comet.terrain.caves.first_where(it => it.holds(base)) else return :approach(base)
  if (cave.path[0] - shave.razor.position).length() > 110.0 { return :approach(cave.path[0]) }
  :explore(cave.path[1..] + [base] + cave.path.reversed())
}

// The driving lock that's most worth the flight. A trip into a cave counts as twice as far.
pub fn worst_lock(shave: Shave) -> Int? {
  spin = shave.hair.spin()
  var worst: Int? = none, most = 0.0
  for index, lock in shave.hair.locks {
    if lock.role(spin) != :driving or lock.length < 6000 { continue }
    follicle = shave.comet.follicles[index]
    flight = 500.0 + (follicle.root - shave.razor.position).length()
    worth = F64(lock.push().abs()) * (if follicle.is_cowlick { 0.5 } else { 1.0 }) / flight
    if worth > most { (worst, most) = (index, worth) }
  }

  worst
}

fn Master.follow_waypoints(edit self, at: Point) -> Point {
  if edit @errand is :explore(waypoints) and waypoints.first() is some(next) {
    gap = next - at
    if gap.length() < 28.0 { _ = waypoints.remove(0) }
    return gap.normalize_or_zero() * 0.75
  }

  @errand = :rest
  point(0, 0)
}

fn hideout(shave: Shave) -> Point {
  far = shave.sunward() * -1200.0
  far + anatomy.up(far) * (cruising_altitude - anatomy.altitude(far))
}

// Cruises round the comet until the goal is nearly underneath, and then dives for it.
fn travel(shave: Shave, goal: Point) -> Point {
  at = shave.razor.position
  (gap, up) = (goal - at, anatomy.up(at))
  distance = gap.length()
  heading = gap.normalize_or_zero()
  if distance < 650.0 and shave.comet.terrain.room(at, heading, distance) >= distance {
    return (gap - shave.razor.velocity * 0.1) / 50.0
  }

  way_round = shortest_turn(angle_of(goal) - angle_of(at)).sign()
  climb = ((cruising_altitude - anatomy.altitude(at)) / 150.0).clamp(-1.0, 1.5)
  to_the_right(up) * way_round + up * climb
}
