// What the barber does on one tick. A shave's moves are all that it takes to fly it again.
import ./geometry { Point }

// A steering of length 1 asks for top speed.
pub data Move { steering: Point, is_folded: Bool }

pub fn Move.new(steering: Point, is_folded: Bool = false) -> Move { Move { steering, is_folded } }
