// Lays out one comet's craters, cliffs, ravines and caves, as rods to add and rods to carve away.
import random { Rng }
import ./anatomy { Lobe, belly, head }
import ./geometry { Point, Rod, between, disc, either_way }

pub const tunnel_radius = 54.0
pub const chamber_radius = 98.0

// The path starts in the open air above the cave's mouth, and ends in the middle of its chamber.
pub data Cave { path: List<Point>, chamber: Point }

pub data Landforms { raised: List<Rod> = [], hollows: List<Rod> = [], caves: List<Cave> = [] }

// Each site has room for a cave, or for two smaller landforms.
const sites = [(head, 0.17), (head, 0.5), (head, 0.83), (belly, 0.26), (belly, 0.74)]

pub fn Landforms.new(edit rng: Rng, cave_count: Int) -> Landforms {
  var land = Landforms {}
  for index, (lobe, share) in rng.sample(sites, sites.size) {
    offset = either_way(edit rng) * 215.0 / lobe.radius
    (first, second) = (lobe.angle_at(share) - offset, lobe.angle_at(share) + offset)
    if index < cave_count {
      land.add_cave(edit rng, lobe, first, second + offset * 0.6)
      if index != 1 { land.add_cliffs(edit rng, lobe, second) }
    } else {
      land.add_crater(edit rng, lobe, first)
      if index == 3 {
        land.add_cliffs(edit rng, lobe, second)
      } else {
        land.add_ravine(edit rng, lobe, second)
      }
    }
  }

  land
}

fn Landforms.add_crater(edit self, edit rng: Rng, lobe: Lobe, angle: F64) {
  radius = between(edit rng, 135, 175)
  for side in [-1.0, 1.0] {
    rim = angle + side * radius * 0.85 / lobe.radius
    @raised.push(Rod {
      from: lobe.at(rim, -40),
      to: lobe.at(rim, 50),
      from_radius: 75,
      to_radius: 22,
    })
  }

  @hollows.push(disc(lobe.at(angle, radius - 95.0), radius))
}

fn Landforms.add_cliffs(edit self, edit rng: Rng, lobe: Lobe, angle: F64) {
  step = either_way(edit rng) * 68.0 / lobe.radius
  for index, height in [55.0, 100.0, 150.0] {
    foot = angle + step * F64(index - 1)
    top = lobe.at(foot - step * 0.15 * F64(index), height * between(edit rng, 0.8, 1.15))
    @raised.push(Rod { from: lobe.at(foot, -30), to: top, from_radius: 58, to_radius: 28 })
  }
}

fn Landforms.add_ravine(edit self, edit rng: Rng, lobe: Lobe, angle: F64) {
  floor = lobe.at(angle + between(edit rng, -0.1, 0.1), between(edit rng, -200, -150))
  @hollows.push(Rod { from: lobe.at(angle, 50), to: floor, from_radius: 85, to_radius: 14 })
}

fn Landforms.add_cave(edit self, edit rng: Rng, lobe: Lobe, mouth: F64, end: F64) {
  sweep = end - mouth
  chamber = lobe.at(end, -205)
  path: List<Point> = [
    lobe.at(mouth - sweep * 0.1, 130),
    lobe.at(mouth, -70),
    lobe.at(mouth + sweep * 0.18, between(edit rng, -215, -185)),
    lobe.at(mouth + sweep * 0.55, between(edit rng, -215, -165)),
    chamber,
  ]

  for i in 1..path.size {
    @hollows.push(Rod {
      from: path[i - 1],
      to: path[i],
      from_radius: tunnel_radius,
      to_radius: tunnel_radius,
    })
  }

  @hollows.push(disc(chamber, chamber_radius))
  @caves.push(Cave { path, chamber })
}

// Whether a point in the open is under the cave's roof.
pub fn Cave.holds(self, at: Point) -> Bool {
  for i in 2..@path.size {
    leg = Rod { from: @path[i - 1], to: @path[i] }
    if leg.distance(at) < tunnel_radius + 15.0 { return true }
  }

  (at - @chamber).length() < chamber_radius + 15.0
}
