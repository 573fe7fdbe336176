// What all comets have in common: a head and a belly, which meet at a neck. Positions are in the
// comet's own frame, which turns with it and has its center of mass at the origin.
import math { pi }
import ./geometry { Point, Rod, direction, point }

// A lobe is open to the sky for `spread` on either side of the angle `outward`.
pub data Lobe { center: Point, radius: F64, outward: F64, spread: F64 }

pub const head = Lobe { center: point(0, -355), radius: 600, outward: -pi / 2.0, spread: 2.4 }
pub const belly = Lobe { center: point(0, 605), radius: 460, outward: pi / 2.0, spread: 2.15 }
pub const lobes = [head, belly]
pub const neck_y = 202.0

const spine = Rod { from: head.center, to: belly.center }

pub fn Lobe.at(self, angle: F64, height: F64) -> Point {
  @center + direction(angle) * (@radius + height)
}

// The angle that's this share of the way round the lobe's open side.
pub fn Lobe.angle_at(self, share: F64) -> F64 { @outward + @spread * (2.0 * share - 1.0) }

// The point on the spine that's straight down from here.
pub fn below(at: Point) -> Point { spine.from.mix(spine.to, spine.share_nearest(at)) }

pub fn up(at: Point) -> Point { (at - below(at)).normalize_or_zero() }

pub fn distance_from_spine(at: Point) -> F64 { spine.distance(at) }

// The height above the nearer lobe, as if it were smooth.
pub fn altitude(at: Point) -> F64 {
  min((at - head.center).length() - head.radius, (at - belly.center).length() - belly.radius)
}

// It's night wherever a lobe is in the way of the sun, which lies in the direction `sunward`.
pub fn is_day(at: Point, sunward: Point) -> Bool {
  not head.shades(at, sunward) and not belly.shades(at, sunward)
}

fn Lobe.shades(self, at: Point, sunward: Point) -> Bool {
  offset = at - @center
  offset.dot(sunward) < 0.0 and offset.cross(sunward).abs() < @radius
}

test "each lobe casts a shadow, even on the other" {
  sunward = point(0, -1)
  expect is_day(point(0, -1000), sunward) and is_day(point(700, 0), sunward)
  expect not is_day(point(400, 350), sunward) and not is_day(point(0, 1100), sunward)
}

expect up(point(0, -1000)) == point(0, -1) and up(point(-300, 200)) == point(-1, 0)
