import ../rules/customers { Regular }
import ../rules/shave { spinning }
import ../rules/words

// The line that a wisp's darkest ink follows, from its root to the end of its curl. The tests keep
// their own numbers for both strands, so that they notice if the painter's change.
pub fn core_of(wisp: Wisp) -> List<Point> { wisp.strand(1, 0) }

// Its thinner strand, which curls to the other side.
pub fn flyaway_of(wisp: Wisp) -> List<Point> { wisp.strand(0.78, 2.2) }

fn color_of(lock: Lock, spin: Int) -> Ink { tint_of(lock, spin).color() }

test "a wisp starts at its root, and is as long as its lock" (seed: u8, is_cowlick: Bool) {
  length = each(40.0, 160.0, 520.0)
  core = core_of(Wisp { length, color: ink.gray, seed, is_cowlick })
  expect core[0] == point(0, 0)
  expect core.all(at => at.x <= length) and core.any(at => at.x > 0.95 * length)
}

test "the driving locks are plainly red as soon as the customer asks for a little off the red" {
  shave = spinning(Regular.tuft.customer(), 2_000_001)
  expect words.remark(shave) == "I feel lopsided. A little off the red, please."
  driving = shave.hair.locks.filter(lock => lock.push() > 0)
  expect driving.size > 10 and driving.all(lock => color_of(lock, 2_000_001) == ink.vermilion)
}

test "on an even comet, a cowlick that keeps the neck from cracking is painted blue" {
  expect color_of(Lock { leverage: -250, length: 16_000, full_length: 16_000 }, 1_500_000)
    == ink.indigo
  expect color_of(Lock { leverage: -10, length: 10_000, full_length: 40_000 }, 1_500_000)
    == ink.gray
}

type Spin = Int where -3_000_000 <= it <= 3_000_000

test "at any spin, every standing lock has the full color that its stroke would have" (spin: Spin) {
  shave =
    spinning(Regular.tuft.customer(), each(spin, 2_000_000 + spin / 10, -2_000_000 + spin / 10))
  for index, lock in shave.hair.locks {
    if lock.length == 0 { continue }
    var hair = copy shave.hair
    hair.cut(index, 0, 0)
    expect color_of(lock, shave.hair.spin()) == wisp_of(hair.tail[0], shave.comet.follicles).color
  }
}
