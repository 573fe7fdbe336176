// Everything about a comet that stays the same through a shave: its ground, and where its hair
// grows.
import random { Rng }
import ./anatomy { Lobe }
import ./customers { Customer }
import ./geometry { Point, Rod, between, direction, either_way, turned }
import ./hair { Leverage, Lock, per_pace }
import ./landforms { Cave }
import ./neck
import ./orbit
import ./terrain { Terrain }

// Where a lock grows from and which way, with the lock as it is when the customer sits down.
pub data Follicle { root: Point, heading: Point, is_cowlick: Bool = false, first_lock: Lock }

pub data Comet { customer: Customer, seed: Int, terrain: Terrain, follicles: List<Follicle> }

const root_spacing = 27.0
const paces_per_leverage = 55.0
const cowlick_length = 160 * per_pace
const cowlick_leverage = hair.strongest_push / cowlick_length

pub fn Comet.new(customer: Customer, seed: Int) -> Comet {
  var rng = random.new(seed)
  terrain = Terrain(edit rng, min(customer.cowlicks + 1, 3))
  var follicles = plant_lopsided_forests(edit rng, terrain)

  // The cowlicks side with the rest of the hair, so that they make matters worse.
  turn = if full_spin(follicles) < 0 { -1 } else { 1 }
  for cave in rng.sample(terrain.caves, customer.cowlicks) {
    follicles.push(plant_cowlick(terrain, cave, turn, cowlick_length / 6 / customer.cowlicks))
  }

  Comet { customer, seed, terrain, follicles }
}

pub fn Comet.last_tick(self) -> Int { @customer.seconds * orbit.ticks_per_second }

// The line that a lock of this length stands along.
pub fn Follicle.stem(self, length: Int) -> Rod {
  Rod { from: @root, to: @root + @heading * paces(length) }
}

pub fn paces(length: Int) -> F64 { F64(length) / F64(per_pace) }

// A lock is a rocket, so it pushes its root the opposite way to its heading.
fn leverage_of(root: Point, heading: Point) -> Leverage {
  (root.cross(-heading) / paces_per_leverage).round().to_int_clamped(-40, 40)
}

fn full_spin(follicles: [Follicle]) -> Int {
  follicles.sum(it => it.first_lock.leverage * it.first_lock.full_length)
}

// Replants until the hair, fully grown, would spin the comet about half again as fast as is safe.
fn plant_lopsided_forests(edit rng: Rng, terrain: Terrain) -> List<Follicle> {
  loop {
    follicles = anatomy.lobes.flat_map(lobe => plant_forests(edit rng, terrain, lobe))
    if 135 <= full_spin(follicles).abs() * 100 / neck.safe_spin <= 175 { return follicles }
  }
}

// A forest is a run of locks that lean the same way, and are tallest in the middle.
fn plant_forests(edit rng: Rng, terrain: Terrain, lobe: Lobe) -> List<Follicle> {
  step = root_spacing / (2.0 * lobe.spread * lobe.radius)
  var follicles = List<Follicle>(), share = 0.0
  while share < 1.0 {
    count = 7 + rng.below(6)
    lean = either_way(edit rng) * between(edit rng, 0.3, 0.6)
    tallest = between(edit rng, 340, 520)
    for i in 0..count {
      place = F64(2 * i + 1) / F64(count) - 1.0
      height = tallest * (1.0 - 0.5 * place * place) * between(edit rng, 0.75, 1.0)
      if share < 1.0
          and plant(terrain, lobe, lobe.angle_at(share), lean + 0.1 * place, height)
            is some(follicle) {
        follicles.push(follicle)
      }

      share += step
    }

    share += step * between(edit rng, 1, 4)
  }

  follicles
}

// Returns none if there's no room for a lock at this angle.
fn plant(terrain: Terrain, lobe: Lobe, angle: F64, lean: F64, height: F64) -> Follicle? {
  (sky, down) = (lobe.at(angle, 230), -direction(angle))
  root = sky + down * terrain.room(sky, down, 600)
  if terrain.clearance(sky) < 0.0 or terrain.is_in_cave(root) { return none }

  // Hair that leans left always turns the comet clockwise, so a barber can judge it by eye.
  up = anatomy.up(root)
  tilt = if F64(leverage_of(root, turned(up, lean))) * lean < 0.0 { lean } else { -lean }
  heading = turned(up, tilt)
  room = terrain.room(root, heading, height)
  if room < 120.0 { return none }

  full_length = room.to_int_clamped(0, 600) * per_pace
  first_lock = Lock {
    leverage: leverage_of(root, heading),
    length: full_length * 2 / 5,
    full_length,
  }

  Follicle { root, heading, first_lock }
}

fn plant_cowlick(terrain: Terrain, cave: Cave, turn: Int, length: hair.Length) -> Follicle {
  up = anatomy.up(cave.chamber)
  heading = turned(up, -0.35 * F64(turn))
  root = cave.chamber - up * terrain.room(cave.chamber, -up, 200)
  first_lock = Lock { leverage: turn * cowlick_leverage, length, full_length: cowlick_length }

  Follicle { root, heading, is_cowlick: true, first_lock }
}
