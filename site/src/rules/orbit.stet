// The fall past the sun. Progress runs from 0 at the start of a shave to 1 at its end.

pub const ticks_per_second = 60
pub const tick_seconds = 1.0 / F64(ticks_per_second)

// The progress at which the sun is nearest.
pub const perihelion = 0.62

// The sun's strength, which peaks at 1.
pub fn warmth(progress: F64) -> F64 {
  away = (progress - perihelion) / 0.3
  0.25 + 0.75 / (1.0 + away * away)
}

// Where the sun is among the stars, on this tick of a shave. It swings round as the comet passes,
// so dawn keeps moving even on a comet that doesn't spin. A clockwise spin chases it, so it has to
// swing less than half as fast as any uneven haircut turns.
pub fn sun_bearing(tick: Int) -> F64 { -0.86 + 0.04 * tick_seconds * F64(tick) }

expect warmth(perihelion) == 1.0 and warmth(0) < 0.4 and warmth(1) < 0.6
