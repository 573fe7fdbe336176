// Distances are in paces, and y points down, so a positive angle turns clockwise.
import math { pi, tau }
import random { Rng }
import vectors
import extra/space

pub type Point = vectors.Vec2<F64>

pub fn point(x: F64, y: F64) -> Point { vectors.vec2(x, y) }

pub fn direction(angle: F64) -> Point { space.direction(angle) }

pub fn angle_of(arrow: Point) -> F64 { space.angle_of(arrow) }

pub fn turned(arrow: Point, angle: F64) -> Point { arrow.rotate(direction(angle)) }

pub fn to_the_right(arrow: Point) -> Point { point(-arrow.y, arrow.x) }

pub fn limited(arrow: Point, most: F64) -> Point {
  length = arrow.length()
  if length > most { arrow * (most / length) } else { arrow }
}

// The same angle, from -pi to pi.
pub fn shortest_turn(angle: F64) -> F64 { (angle + pi).floor_mod(tau) - pi }

pub fn mix(from: F64, to: F64, share: F64) -> F64 { from + (to - from) * share }

// Rises smoothly from 0 to 1 as the value goes from one limit to the other.
pub fn ease(from: F64, to: F64, value: F64) -> F64 {
  share = ((value - from) / (to - from)).clamp(0.0, 1.0)
  share * share * (3.0 - 2.0 * share)
}

pub fn between(edit rng: Rng, low: F64, high: F64) -> F64 { mix(low, high, rng.float()) }

pub fn either_way(edit rng: Rng) -> F64 {
  if rng.chance(0.5) { 1.0 } else { -1.0 }
}

// A rod with round ends, which may be thicker at one than at the other.
pub data Rod { from: Point, to: Point, from_radius: F64 = 0.0, to_radius: F64 = 0.0 }

pub fn disc(center: Point, radius: F64) -> Rod {
  Rod { from: center, to: center, from_radius: radius, to_radius: radius }
}

// How far along the rod its nearest point is, from 0 to 1.
pub fn Rod.share_nearest(self, at: Point) -> F64 {
  along = @to - @from
  ((at - @from).dot(along) / max(along.length_squared(), 0.001)).clamp(0.0, 1.0)
}

// This is negative inside the rod.
pub fn Rod.distance(self, at: Point) -> F64 {
  share = @share_nearest(at)
  (at - @from.mix(@to, share)).length() - mix(@from_radius, @to_radius, share)
}

test "a rod's distance is measured from its skin" {
  rod = Rod { from: point(0, 0), to: point(100, 0), from_radius: 10, to_radius: 30 }
  expect rod.distance(point(50, 25)) == 5.0
  expect rod.distance(point(-30, 40)) == 40.0
  expect rod.distance(point(100, 0)) == -30.0
}

expect shortest_turn(1.5 * pi).is_near(-0.5 * pi, 0.0001)
