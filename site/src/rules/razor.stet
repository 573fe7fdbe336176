// How the razor handles: it glides, slides along the ice, and heats up in the sun.
import ./anatomy
import ./geometry { Point, limited, point, to_the_right }
import ./orbit { tick_seconds }
import ./terrain { Terrain }

pub const top_speed = 470.0
pub const radius = 17.0

// The razor can't go further than this from the comet's spine.
pub const ceiling = 1350.0

// The share of the gap between its velocity and the one asked for that the razor closes in a tick.
const agility = 0.085

const vaulting_speed = 300.0

const seconds_to_overheat = 11.0
const seconds_to_cool = 3.0

pub data Razor {
  position: Point,
  velocity: Point = point(0, 0),
  // At a heat of 1 the blade overheats, and it stays so until half of that has gone.
  heat: F64 = 0.0,
  is_overheated: Bool = false,
}

// A steering of length 1 asks for top speed. The drift carries the razor along whatever is asked.
pub fn Razor.fly(edit self, terrain: Terrain, steering: Point, drift: Point) {
  @velocity = @velocity.mix(limited(steering, 1) * top_speed + drift, agility)
  @glide()
  @rebuff(-anatomy.up(@position), anatomy.distance_from_spine(@position) - ceiling)

  // In a corner, one wall can push the razor into the other, so this takes a few goes.
  for _ in 0..4 {
    depth = radius - terrain.clearance(@position)
    if depth <= 0.0 { break }
    outward = terrain.outward(@position)
    if not terrain.is_in_cave(@position) { @vault(outward) }
    @rebuff(outward, depth)
  }
}

// The razor's course bends with the horizon, so that level flight stays level.
fn Razor.glide(edit self) {
  was_up = anatomy.up(@position)
  @position += @velocity * tick_seconds
  up = anatomy.up(@position)
  @velocity = @velocity.rotate(point(was_up.dot(up), was_up.cross(up)))
}

// Running into a cliff throws the razor up it, so that a low pass isn't stopped by every crag.
fn Razor.vault(edit self, outward: Point) {
  up = anatomy.up(@position)
  level = to_the_right(up)
  if outward.dot(up) > 0.75 { return }
  impact = max(-@velocity.dot(level) * outward.dot(level), 0.0)
  @velocity += up * min(3.0 * impact, max(vaulting_speed - @velocity.dot(up), 0.0))
}

// Moves the razor back out of a wall, and leaves it sliding along it.
fn Razor.rebuff(edit self, outward: Point, depth: F64) {
  if depth <= 0.0 { return }
  @position += outward * depth
  @velocity -= outward * min(@velocity.dot(outward), 0.0)
}

// The sunshine is 0 in shelter, and 1 in the open when the sun is at its nearest.
pub fn Razor.bask(edit self, sunshine: F64) {
  rate = if sunshine > 0.0 { sunshine / seconds_to_overheat } else { -1.0 / seconds_to_cool }
  @heat = (@heat + rate * tick_seconds).clamp(0.0, 1.0)
  if @heat >= 1.0 { @is_overheated = true }
  if @heat <= 0.5 { @is_overheated = false }
}
