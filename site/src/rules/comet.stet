// Everything about a comet that stays the same through a shave: its ground, and where its hair
// grows.
import random { Rng }
import ./anatomy { Lobe }
import ./customers { Customer }
import ./geometry { Point, Rod, between, direction, either_way, turned }
import ./hair { Leverage, Lock, per_pace }
import ./landforms { Cave }
import ./neck
import ./orbit
import ./terrain { Terrain }

// Where a lock grows from and which way, with the lock as it is when the customer sits down.
pub type Follicle {
  pub readonly root: Point,
  pub readonly heading: Point,
  pub readonly is_cowlick: Bool = false,
  pub readonly first_lock: Lock,
}
  // Whichever way a lock turns the comet, a rocket with its root and heading would too.
  claim if @first_lock.leverage > 0 { @root.cross(-@heading) > 0.0 }
  claim if @first_lock.leverage < 0 { @root.cross(-@heading) < 0.0 }

pub type Comet {
  pub readonly customer: Customer,
  pub readonly seed: Int,
  pub readonly terrain: Terrain,
  pub readonly follicles: List<Follicle>,
}
  // Hair that's too short to cut can't crack the neck, whichever way it pushes.
  claim every way in Way.all { @follicles.sum(it => it.stubble_push(way)) <= neck.safe_spin }

pub table Way      | sign: Int {
  clockwise        | 1
  counterclockwise | -1
}

// The blade takes no shorter piece than this off a lock, and leaves no shorter stump. A young
// cowlick is the exception, and comes off whole.
pub const least_length = 40 * per_pace
const least_cowlick = 10 * per_pace

const root_spacing = 27.0
const paces_per_leverage = 55.0
const cowlick_length = 160 * per_pace
const cowlick_leverage = hair.strongest_push / cowlick_length

pub fn Comet.new(customer: Customer, seed: Int) -> Comet {
  claim identical(result.customer, customer)

  var rng = random.new(seed)
  terrain = Terrain(edit rng, min(customer.cowlicks + 1, 3))
  loop {
    var follicles = plant_lopsided_forests(edit rng, terrain)

    // The cowlicks side with the rest of the hair, so that they make matters worse.
    turn = if full_spin(follicles) < 0 { -1 } else { 1 }
    for cave in rng.sample(terrain.caves, customer.cowlicks) {
      follicles.push(plant_cowlick(terrain, cave, turn, cowlick_length / 6 / customer.cowlicks))
    }

    if Way.all.all(way => follicles.sum(it => it.stubble_push(way)) <= neck.safe_spin) {
      return Comet { customer, seed, terrain, follicles }
    }
  }
}

pub fn Comet.last_tick(self) -> Int { @customer.seconds * orbit.ticks_per_second }

// One of a forest's locks, which is partly grown when the customer sits down.
pub fn Follicle.new(root: Point, heading: Point, full_length: hair.Length) -> Follicle {
  leverage = leverage_of(root, heading)
  first_lock = Lock { leverage, length: full_length * 2 / 5, full_length }
  Follicle { root, heading, first_lock }
}

// The line that a lock of this length stands along.
pub fn Follicle.stem(self, length: Int) -> Rod {
  Rod { from: @root, to: @root + @heading * paces(length) }
}

pub fn Follicle.shortest_cut(self) -> hair.Length {
  if @is_cowlick { least_cowlick } else { least_length }
}

// The most that the lock can push one way while it's too short to cut.
pub fn Follicle.stubble_push(self, way: Way) -> Int {
  max(way.sign * @first_lock.leverage, 0) * @shortest_cut()
}

pub fn paces(length: Int) -> F64 { F64(length) / F64(per_pace) }

// A lock is a rocket, so it pushes its root the opposite way to its heading.
fn leverage_of(root: Point, heading: Point) -> Leverage {
  claim if result > 0 { root.cross(-heading) > 0.0 }
  claim if result < 0 { root.cross(-heading) < 0.0 }

  leverage = (root.cross(-heading) / paces_per_leverage).round()
  leverage.to_int(low: -40, high: 40) else panic("every root is on the comet")
}

fn full_spin(follicles: [Follicle]) -> Int {
  follicles.sum(it => it.first_lock.leverage * it.first_lock.full_length)
}

// Replants until the hair, fully grown, would spin the comet about half again as fast as is safe.
fn plant_lopsided_forests(edit rng: Rng, terrain: Terrain) -> List<Follicle> {
  loop {
    follicles = anatomy.lobes.flat_map(lobe => plant_forests(edit rng, terrain, lobe))
    if 135 <= full_spin(follicles).abs() * 100 / neck.safe_spin <= 175 { return follicles }
  }
}

// A forest is a run of locks that lean the same way, and are tallest in the middle.
fn plant_forests(edit rng: Rng, terrain: Terrain, lobe: Lobe) -> List<Follicle> {
  step = root_spacing / (2.0 * lobe.spread * lobe.radius)
  var follicles = List<Follicle>(), share = 0.0
  while share < 1.0 {
    count = 7 + rng.below(6)
    lean = either_way(edit rng) * between(edit rng, 0.3, 0.6)
    tallest = between(edit rng, 340, 520)
    for i in 0..count {
      place = F64(2 * i + 1) / F64(count) - 1.0
      height = tallest * (1.0 - 0.5 * place * place) * between(edit rng, 0.75, 1.0)
      if share < 1.0
          and plant(terrain, lobe, lobe.angle_at(share), lean + 0.1 * place, height)
            is some(follicle) {
        follicles.push(follicle)
      }

      share += step
    }

    share += step * between(edit rng, 1, 4)
  }

  follicles
}

// Returns none if there's no room for a lock at this angle.
fn plant(terrain: Terrain, lobe: Lobe, angle: F64, lean: F64, height: F64) -> Follicle? {
  (sky, down) = (lobe.at(angle, 230), -direction(angle))
  root = sky + down * terrain.room(sky, down, 600)
  if terrain.clearance(sky) < 0.0 or terrain.is_in_cave(root) { return none }

  // Hair that leans left always turns the comet clockwise, so a barber can judge it by eye.
  up = anatomy.up(root)
  tilt = if F64(leverage_of(root, turned(up, lean))) * lean < 0.0 { lean } else { -lean }
  heading = turned(up, tilt)
  room = terrain.room(root, heading, height)
  if room < 120.0 { return none }

  Follicle(root, heading, room.to_int_clamped(0, 600) * per_pace)
}

// A cowlick is far stronger than its place would make it, but it pushes the way a rocket would. So
// if one on the chamber's floor wouldn't help the turn, it's moved up the wall until it does.
fn plant_cowlick(terrain: Terrain, cave: Cave, turn: Int, length: hair.Length) -> Follicle {
  first_lock = Lock { leverage: turn * cowlick_leverage, length, full_length: cowlick_length }
  var inward = anatomy.up(cave.chamber)
  loop {
    heading = turned(inward, -0.35 * F64(turn))
    root = cave.chamber - inward * terrain.room(cave.chamber, -inward, 200)
    if leverage_of(root, heading) * turn > 0 {
      return Follicle { root, heading, is_cowlick: true, first_lock }
    }

    inward = turned(inward, -0.1 * F64(turn))
  }
}
