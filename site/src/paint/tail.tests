// Checks a picture of a scroll against the shave that it should show.
import test_tabs { TestColor }
import ../helpers/picture { Picture }
import ../rules/geometry { Rod, turned }
import ../rules/hair { Role }
import ./locks { Wisp, core_of, flyaway_of }

pub fn role_shown(color: TestColor) -> Role {
  if color.r - color.b > 45 {
    :driving
  } else if color.b - color.r > 25 {
    :braking
  } else {
    :resting
  }
}

// Where on the scroll a stroke's two strands should be.
data Mark { role: Role, core: List<Point>, flyaway: List<Point> }

fn marks_for(shave: Shave) -> List<Mark> {
  (cuts, layout) = (shave.hair.tail, Scroll(shave.hair.tail))
  List.filled_by(cuts.size, i => {
    (start, angle) = pose_of(layout, layout.strokes[i])
    expect start.x == 800.0 + F64(i * min(1900, 260_000 / cuts.size)) / 100.0
    (length, seed) = (F64(cuts[i].length) / 100.0, cuts[i].lock)
    is_cowlick = shave.comet.follicles[seed].is_cowlick
    wisp = Wisp { length, color: black, seed, is_cowlick }
    Mark {
      role: cuts[i].role,
      core: laid(core_of(wisp), start, angle),
      flyaway: laid(flyaway_of(wisp), start, angle),
    }
  })
}

fn laid(strand: [Point], start: Point, angle: F64) -> List<Point> {
  strand.map(at => start + turned(at.times(point(1.25, 1)), angle))
}

fn passes(strand: [Point], at: Point, gap: F64) -> Bool {
  at.x < strand[0].x + gap and any i in 1..strand.size {
    Rod { from: strand[i - 1], to: strand[i] }.distance(at) < gap
  }
}

// The vapour round a strand is never wider than this.
fn Mark.covers(self, at: Point) -> Bool { passes(@core, at, 30) or passes(@flyaway, at, 18) }

// The strands themselves are never wider than this.
fn Mark.crosses(self, at: Point) -> Bool { passes(@core, at, 9) or passes(@flyaway, at, 3.5) }

// The picture has this many pixels across each of the scroll's.
const scale = 1.5

fn color_at(saved: Picture, at: Point) -> TestColor {
  saved.color_at((at.x * scale).to_int_clamped(), (at.y * scale).to_int_clamped())
}

// Whether a place is clear of the title, the mirror and the mounting.
fn is_open_paper(saved: Picture, at: Point) -> Bool {
  380.0 < at.x < F64(saved.width) / scale - 570.0 and 30.0 < at.y < 610.0
}

fn has_ink(saved: Picture, at: Point, role: Role) -> Bool {
  color_at(saved, at).g < 150 and role_shown(color_at(saved, at)) == role
}

// No stroke is lost under the others.
pub fn check_all_seen(saved: Picture, shave: Shave) {
  lost = marks_for(shave).count(
    mark => not mark.core.any(at => is_open_paper(saved, at) and has_ink(saved, at, mark.role))
  )
  expect lost == 0
}

// Each stroke has its own color at eight places along it, except just where a later strand of
// another color crosses it.
pub fn check_strokes(saved: Picture, shave: Shave) {
  marks = marks_for(shave)
  var seen = 0
  for i, mark in marks {
    spots = mark.core[1..9].filter(at => is_open_paper(saved, at))
    hidden = spots.filter(at => not has_ink(saved, at, mark.role))
    for at in hidden {
      expect marks[i + 1..].any(later => later.role != mark.role and later.crosses(at))
    }

    if hidden.size < spots.size { seen += 1 }
  }

  expect seen * 100 >= marks.size * 97
}

// The sun and the bleeding are soft, so a sharp change in the red is always the edge of a stroke.
pub fn check_no_stray_ink(saved: Picture, shave: Shave) {
  marks = marks_for(shave)
  for x in 0..saved.width by 24 {
    for y in 2..saved.height by 2 {
      at = point(F64(x), F64(y)) / scale
      is_edge = (saved.color_at(x, y).r - saved.color_at(x, y - 2).r).abs() >= 25
      if is_edge and is_open_paper(saved, at) { expect marks.any(mark => mark.covers(at)) }
    }
  }
}

// Whether there's red writing beside the seal.
pub fn is_marked_retouched(saved: Picture) -> Bool {
  List.filled_by(170, i => point(150.0 + F64(i), 398)).count(at => has_ink(saved, at, :driving))
    > 30
}
