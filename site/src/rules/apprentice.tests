// The apprentice does what the master would, as nearly as he can with a player's arrow keys.
import ./anatomy
import ./booking
import ./customers { everyone }
import ./geometry { Point, limited, point, to_the_right }
import ./master { Master }
import ./move { Move }
import ./neck
import ./razor
import ./shave { Shave }

// He can only move his fingers four times a second.
pub const ticks_per_move = 15

pub table Key | rightward: F64 | upward: F64 {
  left        | -1.0           | 0.0
  right       | 1.0            | 0.0
  up          | 0.0            | 1.0
  down        | 0.0            | -1.0
}

fn Key.way(self, shave: Shave) -> Point {
  up = anatomy.up(shave.razor.position)
  to_the_right(up) * @rightward + up * @upward
}

pub fn steering(keys: [Key], shave: Shave) -> Point {
  var way = point(0, 0)
  for key in keys { way += key.way(shave) }
  way
}

// The keys that lead toward a place that's in plain sight, allowing for the razor's glide.
pub fn keys_toward(goal: Point, shave: Shave) -> List<Key> {
  wanted = (goal - shave.razor.position - shave.razor.velocity * 0.2).normalize_or_zero()
  Key.all.filter(key => key.way(shave).dot(wanted) > 0.38)
}

// Each move is the keys that he held for it.
pub data Flight { moves: List<List<Key>>, ending: Shave }

// He holds each key that points the master's way by more than his reluctance, which is a cosine.
fn fly(start: Shave, reluctance: F64) -> Flight {
  var shave = start, teacher = Master(), moves = List<List<Key>>()
  while shave.outcome() is none {
    // Moving so seldom, he'd overshoot if he didn't allow for the razor's glide.
    glide = shave.razor.velocity * (0.25 / razor.top_speed)
    wanted = (limited(teacher.steer(shave), 1) - glide).normalize_or_zero()
    if shave.tick % ticks_per_move == 0 {
      moves.push(Key.all.filter(key => key.way(shave).dot(wanted) > reluctance))
    }

    shave.advance(Move(steering(moves[moves.size - 1], shave)))
  }

  Flight { moves, ending: shave }
}

// He has up to ten tries at saving the comet with at least half of its neck.
pub fn practice(start: Shave) -> Flight? {
  for attempt in 0..10 {
    flight = fly(start, 0.2 + 0.04 * F64(attempt))
    if neck.percent_sound(flight.ending.damage) >= 50 { return flight }
  }

  none
}

test "every customer can be saved with the arrow keys alone" {
  set_time_limit(10m)
  flight = practice(booking.book(everyone()[each(0..104)]))
  expect flight is some(found) and found.ending.outcome() == :saved
}
