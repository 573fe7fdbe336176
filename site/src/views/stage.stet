// The canvas that fills the window, and the loop that keeps the game running on it.
import browser
import ../paint/ink
import ../state/controls
import ../state/frames
import ../state/game
import ../state/ice
import ../state/scenery

// A longer gap between frames counts as this long, so that a stall can't cost the neck.
const longest_frame_ms = 250.0

// Brushwork looks no worse for being a little soft, and a large screen's pixels are slow to fill.
const most_pixels = 3_500_000.0

// A machine that can't keep up paints fewer pixels. A longer gap is a stall, and doesn't count.
fn adjusted(detail: F64, frame_ms: F64) -> F64 {
  if 36.0 < frame_ms < 200.0 { return max(detail - 0.005, 0.6) }
  if frame_ms < 20.0 { min(detail + 0.0002, 1.0) } else { detail }
}

expect adjusted(1, 50) < 1.0 and adjusted(0.6, 50) == 0.6 and adjusted(0.6, 16) > 0.6
expect adjusted(1, 16) == 1.0 and adjusted(1, 2000) == 1.0

fn run(canvas: HTMLCanvasElement) {
  pen = canvas.get_context("2d") else return
  var last_frame = await Window.next_frame()
  var detail = 1.0
  loop {
    now = await Window.next_frame()
    frames.advance(min(now - last_frame, longest_frame_ms) / 1000.0)
    detail = adjusted(detail, now - last_frame)
    last_frame = now
    if game.phase is not :mirror { paint(pen, detail.round_to(1)) }
  }
}

fn paint(pen: ink.Pen, detail: F64) {
  sheet = ice.sheet else return
  size = scenery.picture.window
  sharpness = detail * min(window.device_pixel_ratio, (most_pixels / (size.x * size.y)).sqrt())
  ink.fresh_sheet(pen, size * sharpness)
  pen.scale(sharpness, sharpness)
  scenery.picture.paint(pen, game.shave, sheet, game.is_folded)
}

pub view Stage() {
  <canvas
    id="stage"
    role="img"
    aria-label="A barber rides a razor over a comet"
    on.mount={await run(element)}
    on.pointerdown={controls.hold_pointer(event)}
    on.pointermove={controls.move_pointer(event)}
    on.pointerup={controls.release_pointer(event)}
    on.pointercancel={controls.release_pointer(event)}
    on.contextmenu={event.prevent_default()}
  ></canvas>
}
