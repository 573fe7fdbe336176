// The shape of a comet, as a grid of distances to its surface.
import random { Rng }
import extra/perlin { Noise }
import ./anatomy
import ./geometry { Point, mix, point }
import ./landforms { Cave, Landforms }

// The grid covers all of the ice, with some sky to spare.
pub const spacing = 12.0
pub const columns = 151
pub const rows = 221
pub const corner = point(-900, -1260)
const open_sky = 200.0

pub type Terrain { clearances: List<F64>, pub readonly caves: List<Cave> }

pub fn Terrain.new(edit rng: Rng, cave_count: Int) -> Terrain {
  land = Landforms(edit rng, cave_count)
  hills = Noise { grid_spacing: 420.0, seed: rng.next(), octaves: 2 }
  crags = Noise { grid_spacing: 70.0, seed: rng.next() }
  clearances =
    List.filled_by(columns * rows, i => survey(land, hills, crags, node(i % columns, i / columns)))
  Terrain { clearances, caves: land.caves }
}

pub fn node(column: Int, row: Int) -> Point { corner + point(F64(column), F64(row)) * spacing }

fn survey(land: Landforms, hills: Noise, crags: Noise, at: Point) -> F64 {
  var distance = anatomy.altitude(at)
  for rod in land.raised { distance = min(distance, rod.distance(at)) }
  distance += 36.0 * hills.sample(at.x, at.y)
  for rod in land.hollows { distance = max(distance, -rod.distance(at)) }
  min(distance + 7.0 * crags.sample(at.x, at.y), open_sky)
}

pub fn Terrain.at_node(self, column: Int, row: Int) -> F64 { @clearances[row * columns + column] }

// Roughly how far a point is from the ice, up to `open_sky`. It's negative inside the ice.
pub fn Terrain.clearance(self, at: Point) -> F64 {
  cell = (at - corner) / spacing
  column = cell.x.floor().to_int(low: 0, high: columns - 2) else return open_sky
  row = cell.y.floor().to_int(low: 0, high: rows - 2) else return open_sky
  across = cell.x - F64(column)
  upper = mix(@at_node(column, row), @at_node(column + 1, row), across)
  lower = mix(@at_node(column, row + 1), @at_node(column + 1, row + 1), across)
  mix(upper, lower, cell.y - F64(row))
}

pub fn Terrain.is_in_cave(self, at: Point) -> Bool { @caves.any(cave => cave.holds(at)) }

// The direction that leads out of the ice most quickly.
pub fn Terrain.outward(self, at: Point) -> Point {
  (across, down) = (point(6, 0), point(0, 6))
  x = @clearance(at + across) - @clearance(at - across)
  y = @clearance(at + down) - @clearance(at - down)
  point(x, y).normalize_or_zero()
}

// How far one can go from a point along a heading without meeting ice, up to `most`.
pub fn Terrain.room(self, from: Point, heading: Point, most: F64) -> F64 {
  var distance = 8.0
  while distance < most and @clearance(from + heading * distance) > 0.0 { distance += 3.0 }
  min(distance, most)
}
