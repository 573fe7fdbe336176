import browser
import ./paint/camera
import ./paint/ink
import ./paint/land
import ./paint/scene { Scene }
import ./rules/booking
import ./rules/customers { Regular }
import ./rules/geometry { point }
import ./rules/master { Master }

fn show_comet(canvas: HTMLCanvasElement) {
  pen = canvas.get_context("2d") else return
  var shave = booking.book(Regular.tuft.customer()), barber = Master()
  ice = land.prepare(shave.comet.terrain) else return
  for _ in 0..2400 { shave.advance(barber.steer(shave)) }
  picture = Scene { camera: camera.whole_comet(point(1280, 800)), window: point(1280, 800) }
  ink.fresh_sheet(pen, picture.window)
  picture.paint(pen, shave, ice)
}

view Page() {
  <canvas role="img" aria-label="A comet" on.mount={show_comet(element)}></canvas>
}
