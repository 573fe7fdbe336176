// Lays the tail out along a scroll, with the first cut on the left and the last beside the comet.
import ./hair { Clipping }

// Places along the scroll are in hundredths of a pixel, so that no two strokes have to share one.
pub const per_pixel = 100

// A long tail is packed more tightly, to keep the scroll to about this length.
const usual_length = 2600 * per_pixel
const widest_gap = 19 * per_pixel

// `place` is where the brush comes down, which is the end that was cut.
pub data Stroke { clipping: Clipping, place: Int }

pub data Scroll { strokes: List<Stroke>, length: Int }

pub fn Scroll.new(tail: [Clipping]) -> Scroll {
  // There's one stroke for each clipping, and no other.
  claim result.strokes.size == tail.size
  claim every i in 0..tail.size { result.strokes[i].clipping == tail[i] }

  // They run from left to right in the order of cutting, and all start on the paper.
  claim every i in 1..tail.size { result.strokes[i - 1].place < result.strokes[i].place }
  claim every i in 0..tail.size { 0 <= result.strokes[i].place < result.length }

  gap = (usual_length / max(tail.size, 1)).clamp(1, widest_gap)
  strokes = List.filled_by(tail.size, i => Stroke { clipping: tail[i], place: i * gap })
  Scroll { strokes, length: tail.size * gap }
}

test "a scroll grows with its tail, until the strokes have to close up" {
  clipping = Clipping { lock: 0, length: 5000, stump: 0, role: :driving, tick: 0 }
  expect Scroll(List.filled(0, clipping)).length == 0
  expect Scroll(List.filled(3, clipping)).strokes.map(it => it.place) == [0, 1900, 3800]
  expect Scroll(List.filled(5000, clipping)).length == 260_000
}
