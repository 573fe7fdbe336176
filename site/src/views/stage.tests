import math { pi }
import test_tabs { BrowserTab, TestColor, becomes_true, css, wait }
import ../app { choose, hold, open_shop, reading }
import ../paint/camera
import ../paint/tail { role_shown }
import ../rules/booking
import ../rules/customers { Regular }
import ../rules/geometry { Point, direction, point }

with test_tabs

fn color_at(tab: BrowserTab, at: Point) -> TestColor { tab.color_at(css("#stage"), at.x, at.y) }

// Little Tuft turns clockwise, so the night comes to meet a razor that flies to the right.
fn seat_tuft() -> BrowserTab {
  tab = open_shop()
  choose(tab, "Little Tuft")
  wait(8s)
  tab
}

test "the locks that push with the spin are red, the others are blue, and the gauge has their sum" {
  set_time_limit(120s)
  shave = booking.book(Regular.tuft.customer())
  spin = shave.hair.locks.sum(lock => lock.leverage * lock.length)
  tab = seat_tuft()
  expect reading(tab, "Spin") == "A turn in {(32.0 * 4_400_000.0 / F64(spin)).round()} s"

  lens = camera.chasing(shave.razor.position, 0, 0)
  var seen = 0
  for index, follicle in shave.comet.follicles {
    if follicle.root.y > -800.0 { continue }
    lock = shave.hair.locks[index]
    spot = lens.on_screen(follicle.stem(lock.length / 3).to, point(800, 600))
    near = [-2.0, -1.0, 0.0, 1.0, 2.0].map(dx => color_at(tab, spot + point(dx, 0)))
    boldest = near.max_by(color => color.a) else panic("five pixels were read")
    expect role_shown(boldest) == (if lock.leverage * spin > 0 { :driving } else { :braking })
    seen += 1
  }

  expect seen > 15
}

test "the night is painted on the side away from the sun" {
  set_time_limit(120s)
  tab = open_shop()
  wait(500ms)
  (lens, sunward) = (camera.beside_menu(point(800, 600)), direction(-0.28 * pi))
  night = color_at(tab, lens.on_screen(sunward * -1300.0, point(800, 600)))
  day = color_at(tab, lens.on_screen(sunward * 1500.0, point(800, 600)))
  expect night.a > 180 and night.r < 80
  expect day.r > 200 and day.b < 100
}

test "the head's shadow falls across the neck when the sun is nearly overhead" {
  set_time_limit(120s)
  tab = open_shop()
  wait(3500ms)
  beside_neck = camera.beside_menu(point(800, 600)).on_screen(point(340, 200), point(800, 600))
  expect color_at(tab, beside_neck).a > 150
}

test "the keys fly right into the night, or left with the day" {
  set_time_limit(120s)
  (key, light) = each(("right", "In the shade"), ("d", "In the shade"), ("left", "In the sun"))
  tab = seat_tuft()
  hold(tab, key, 7s)
  expect reading(tab, "Blade") == light
}

test "the razor follows the pointer, but only while it's pressed" {
  set_time_limit(120s)
  tab = seat_tuft()
  tab.point_at(css("#stage"), 500, 170)
  wait(1s)
  expect tab.is_visible("Little Tuft is in the chair")
  tab.pointer_down()
  tab.point_at(css("#stage"), 770, 220)
  expect becomes_true(7s, () => reading(tab, "Blade") == "In the shade")

  // If it flew on, it would be out of the night by now.
  tab.pointer_up()
  wait(3s)
  expect reading(tab, "Blade") == "In the shade"
}

test "a finger steers too" {
  set_time_limit(120s)
  tab = seat_tuft()
  tab.finger_down(css("#stage"), 770, 220)
  expect becomes_true(7s, () => reading(tab, "Blade") == "In the shade")
}
