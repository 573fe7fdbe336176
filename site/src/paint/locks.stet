// Paints the locks that stand, and the clippings as they blow away.
import browser
import ../rules/comet { Follicle, paces }
import ../rules/geometry { Point, angle_of, direction, ease, point, shortest_turn }
import ../rules/hair { Clipping, Length, Lock, per_pace }
import ../rules/mowing { stump_after_cut }
import ../rules/orbit { tick_seconds }
import ../rules/shave { Shave }
import ./brush { scatter }
import ./ink { Ink, Pen }
import ./tint { Tint }

// A lock or a piece of one, lying along the x axis. Its seed gives it the same curl wherever it's
// painted, and its phase is how far it has got in its swaying.
pub data Wisp { length: F64, color: Ink, seed: Int, is_cowlick: Bool, phase: F64 = 0.0 }

// Gray ink alone would be lost in the night, so it's laid over white, as much as the wisp is gray.
pub fn Wisp.paint(self, pen: Pen, grayness: F64) {
  @paint_vapour(pen)
  if grayness > 0.0 {
    brush.wet(pen, @core(), 5.0 + @width() * 0.55, ink.white.at(0.85 * grayness))
  }

  @paint_strands(pen)
}

pub fn Wisp.paint_vapour(self, pen: Pen) {
  (width, vapour) = (@width(), ink.white.toward(@color, 0.42).at(0.34))
  brush.ribbon(pen, @core(), vapour, along => 1.5 * width * billow(along))
  brush.ribbon(pen, @flyaway(), vapour, along => 0.8 * width * billow(along))
}

pub fn Wisp.paint_strands(self, pen: Pen) {
  brush.wet(pen, @flyaway(), @width() * 0.11, @color.at(0.6))
  brush.wet(
    pen,
    @core(),
    @width() * (if @is_cowlick { 0.6 } else { 0.14 + 0.2 * scatter(@seed, 1) }),
    @color.toward(ink.black, 0.25 * scatter(@seed, 6)).at(0.85),
  )
}

fn Wisp.width(self) -> F64 {
  if @is_cowlick { 4.0 + @length * 0.11 } else { min(8.0 + @length * 0.07, 30.0) }
}

// These are too slow to paint on every frame, so only the scroll has them.
pub fn Wisp.paint_bristles(self, pen: Pen) {
  brush.dry(
    pen,
    @core()[..12].reversed(),
    6.0 + @length * 0.06,
    @color.toward(ink.black, 0.5).at(0.45),
    @seed,
  )
}

// Vapour leaves the ground in a thin jet, and swells before it thins away.
fn billow(along: F64) -> F64 { 0.12 + 2.2 * along * (1.0 - along).sqrt() }

// A wisp has two strands. The core is its whole length, and the flyaway curls to the other side.
fn Wisp.core(self) -> List<Point> { @strand(share: 1, lag: 0) }
fn Wisp.flyaway(self) -> List<Point> { @strand(share: 0.78, lag: 2.2) }

// It has this share of the wisp's length, and its swaying lags by this many radians.
fn Wisp.strand(self, share: F64, lag: F64) -> List<Point> {
  length = @length * share
  side = (if scatter(@seed, 2) < 0.5 { 1.0 } else { -1.0 }) * lag.cos().sign()
  curl = if @is_cowlick {
    length * 0.3
  } else {
    min(length * 0.14, 11.0 + 17.0 * scatter(@seed, 3))
  }

  var path = List<Point>()
  for i in 0..=11 {
    x = (length - curl) * F64(i) / 11.0
    sway = (x / 46.0 - @phase + lag + F64(@seed) * 0.5).sin()
    path.push(point(x, sway * min(x * 0.07, 10.0)))
  }

  eye = path[11] + point(0, side * curl)
  steps = if @is_cowlick { 32 } else { 16 }
  for i in 1..=steps {
    radius = curl * (1.0 - 0.7 * F64(i) / F64(steps))
    path.push(eye + direction(side * (F64(i) * 0.4 - 1.57)) * radius)
  }

  path
}

// `faded` is the tint that the scene has for the lock. A scroll has none, and nor has a scene that
// has just started afresh.
pub fn tint_of(lock: Lock, spin: Int, faded: Tint? = none) -> Tint {
  faded else Tint {}.after(lock.role(spin), 0)
}

fn is_drawn(follicle: Follicle, length: Length) -> Bool {
  claim if length >= 10 * per_pace { result }

  // Wherever the blade meets a cowlick that can be seen, it takes something off.
  claim if result and follicle.is_cowlick {
    every met_at: Length {
      met_at > length
        or (stump_after_cut(follicle, length, met_at) is some(stump) and stump < length)
    }
  }

  length >= (if follicle.is_cowlick { follicle.shortest_cut() } else { 3 * per_pace })
}

pub fn paint_standing(
  pen: Pen,
  shave: Shave,
  clock: F64,
  tints: [Tint],
  is_wanted: fn(Point) -> Bool,
) {
  spin = shave.hair.spin()
  for seed, follicle in shave.comet.follicles {
    lock = shave.hair.locks[seed]
    if not is_drawn(follicle, lock.length) or not is_wanted(follicle.root) { continue }
    lock_tint = tint_of(lock, spin, faded: tints.get(seed))
    wisp = Wisp {
      length: paces(lock.length),
      color: lock_tint.color(),
      seed,
      is_cowlick: follicle.is_cowlick,
      phase: clock * 3.0,
    }

    ink.placed(pen, follicle.root, angle_of(follicle.heading), () => {
      wisp.paint(pen, lock_tint.grayness())
      paint_exhaust(pen, wisp, clock)
    })
  }
}

// Specks fly from the tip, to show which way the lock is blowing.
fn paint_exhaust(pen: Pen, wisp: Wisp, clock: F64) {
  age = brush.fraction(clock * 0.9 + scatter(wisp.seed, 4))
  at = point(wisp.length * (0.95 + 0.3 * age), (scatter(wisp.seed, 5) - 0.5) * 40.0 * age)
  brush.dot(pen, at, min(wisp.length / 60.0, 3.5) * (1.0 - age), wisp.color.at(0.6))
}

pub fn wisp_of(clipping: Clipping, follicles: [Follicle]) -> Wisp {
  Wisp {
    length: paces(clipping.length),
    color: ink.ink_for(clipping.role),
    seed: clipping.lock,
    is_cowlick: follicles[clipping.lock].is_cowlick,
  }
}

const seconds_adrift = 6.0

// `seconds` is the time since the shave began.
pub fn paint_clippings(pen: Pen, shave: Shave, seconds: F64) {
  downwind = -shave.sunward()
  for clipping in reverse shave.hair.tail {
    age = seconds - F64(clipping.tick) * tick_seconds
    if age > seconds_adrift { break }
    follicle = shave.comet.follicles[clipping.lock]
    (cut_at, heading) = (follicle.stem(clipping.stump).to, angle_of(follicle.heading))
    at = cut_at + follicle.heading * (420.0 * age / (age + 1.2)) + downwind * (85.0 * age * age)
    angle = heading + shortest_turn(angle_of(downwind) - heading) * ease(0, 2.5, age)
    wisp = Wisp { ..wisp_of(clipping, shave.comet.follicles), phase: seconds * 6.0 }
    ink.placed(pen, at, angle, () => {
      pen.global_alpha = 0.45 * ease(seconds_adrift, 3, age) + 0.55 * ease(0.7, 0, age)
      wisp.paint(pen, if clipping.role == :resting { 1.0 } else { 0.0 })
    })

    if age < 0.6 { paint_spatter(pen, cut_at, wisp, age / 0.6) }
  }
}

fn paint_spatter(pen: Pen, center: Point, wisp: Wisp, age: F64) {
  for i in 0..(if wisp.is_cowlick { 40 } else { 7 }) {
    throw = direction(7.0 * scatter(wisp.seed, i)) * (20.0 + 70.0 * scatter(i, wisp.seed))
    brush.dot(pen, center + throw * age.sqrt(), 4.5 * (1.0 - age), wisp.color.at(0.85))
  }
}
