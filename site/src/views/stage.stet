// The canvas that fills the window, and the loop that keeps the game running on it.
import browser
import ../paint/ink
import ../state/controls
import ../state/game

// A longer gap between frames counts as this long, so that a stall can't cost the neck.
const longest_frame_ms = 250.0

// Brushwork looks no worse for being a little soft, and a large screen's pixels are slow to fill.
const most_pixels = 3_500_000.0

fn run(canvas: HTMLCanvasElement) {
  pen = canvas.get_context("2d") else return
  var last_frame = await Window.next_frame()
  loop {
    now = await Window.next_frame()
    game.advance(min(now - last_frame, longest_frame_ms) / 1000.0)
    last_frame = now
    if game.phase != :mirror { paint(pen) }
  }
}

fn paint(pen: ink.Pen) {
  ice = game.ice else return
  size = game.picture.window
  sharpness = min(window.device_pixel_ratio, (most_pixels / (size.x * size.y)).sqrt())
  ink.fresh_sheet(pen, size * sharpness)
  pen.scale(sharpness, sharpness)
  game.picture.paint(pen, game.shave, ice)
}

pub view Stage() {
  <canvas
    id="stage"
    role="img"
    aria-label="A barber rides a razor over a comet"
    on.mount={await run(element)}
    on.pointerdown={controls.hold_pointer(event)}
    on.pointermove={controls.move_pointer(event)}
    on.pointerup={controls.release_pointer(event)}
    on.pointercancel={controls.release_pointer(event)}
    on.contextmenu={event.prevent_default()}
  ></canvas>
}
