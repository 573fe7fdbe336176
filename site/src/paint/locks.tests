// The line that a wisp's darkest ink follows, from its root to the end of its curl.
pub fn core_of(wisp: Wisp) -> List<Point> { wisp.strand(1, 0) }

// Its thinner strand, which curls to the other side.
pub fn flyaway_of(wisp: Wisp) -> List<Point> { wisp.strand(0.78, 2.2) }

test "a wisp starts at its root, and is as long as its lock" (seed: u8, is_cowlick: Bool) {
  length = each(40.0, 160.0, 520.0)
  core = core_of(Wisp { length, color: ink.gray, seed, is_cowlick })
  expect core[0] == point(0, 0)
  expect core.all(at => at.x <= length) and core.any(at => at.x > 0.95 * length)
}
