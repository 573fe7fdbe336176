import browser
import ./paint/ink
import ./paint/land
import ./rules/booking
import ./rules/customers { Regular }
import ./rules/geometry { point }

fn show_comet(canvas: HTMLCanvasElement) {
  pen = canvas.get_context("2d") else return
  sheet = land.prepare(booking.book(Regular.tuft.customer()).comet.terrain) else return
  ink.fresh_sheet(pen, point(1280, 800))
  pen.translate(640, 700)
  pen.scale(0.55, 0.55)
  land.paint(pen, sheet)
}

view Page() {
  <canvas role="img" aria-label="A comet" on.mount={show_comet(element)}></canvas>
}
