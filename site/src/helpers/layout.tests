// Checks where things are on the screen.
import math { pi }
import test_tabs { BoundingBox, BrowserTab, css }
import ../paint/camera
import ../rules/anatomy
import ../rules/geometry { Point, direction, point }

// A box that just fills another may stick out by this many pixels.
pub const rounding = 0.5

pub fn is_inside(box: BoundingBox, outer: BoundingBox, slack: F64 = 0.0) -> Bool {
  box.x >= outer.x - slack
    and box.y >= outer.y - slack
    and box.x + box.width <= outer.x + outer.width + slack
    and box.y + box.height <= outer.y + outer.height + slack
}

pub fn is_in_window(box: BoundingBox, width: Int, height: Int) -> Bool {
  is_inside(box, BoundingBox { x: 0, y: 0, width: F64(width), height: F64(height) })
}

// Where the barber may be in the window: at any height, while the camera lags in any direction.
pub fn barber_boxes(window: Point) -> List<BoundingBox> {
  var boxes = List<BoundingBox>()
  for altitude in -250..=750 by 50 {
    for way in 0..8 {
      at = anatomy.head.at(-pi / 2.0, F64(altitude))
      lens = camera.chasing(at + direction(F64(way) * pi / 4.0) * 75.0, 0, 0)
      (middle, size) = (lens.on_screen(at, window), 110.0 * lens.zoom(window))
      boxes.push(BoundingBox {
        x: middle.x - size / 2.0,
        y: middle.y - size / 2.0,
        width: size,
        height: size,
      })
    }
  }

  boxes
}

pub const windows = [
  (320, 568), (375, 550), (390, 800), (600, 900), (768, 1024), (568, 320), (667, 340), (844, 390),
  (800, 600), (1280, 720),
]

pub fn check_barber_is_clear(tab: BrowserTab) {
  for (width, height) in windows {
    tab.resize(width, height)
    covers = tab.bounding_boxes(css(".overlay :is(canvas, p, dl, button, .reel)"))
    expect covers.all(it => is_in_window(it, width, height))
    for box in barber_boxes(point(F64(width), F64(height))) {
      expect is_in_window(box, width, height) and not covers.any(cover => cover.overlaps(box))
    }
  }
}
