import test_tabs { BoundingBox, BrowserTab, css }
import ../app { choose, fly, hold, open_shop, reading }
import ../paint/camera
import ../rules/anatomy
import ../rules/booking
import ../rules/customers { Regular }
import ../rules/geometry { point }

with test_tabs

// How far along its track a gauge's bar or needle ends, from 0 to 1.
fn level(tab: BrowserTab, gauge: Str) -> F64 {
  track = tab.bounding_box(css("[data-name={gauge}] .track"))
  mark = tab.bounding_box(css("[data-name={gauge}] i:last-child"))
  (mark.x + mark.width - track.x) / track.width
}

test "after 49 seconds of neglect, each gauge shows the state that the comet is in" {
  set_time_limit(5m)
  var shave = booking.book(Regular.tuft.customer())
  for _ in 0..49 * 60 { shave.advance(anatomy.up(shave.razor.position)) }
  tab = open_shop()
  choose(tab, "Little Tuft")
  hold(tab, "up", 49s)

  expect reading(tab, "Neck") == "{100 - shave.damage / 1200}% whole"
  expect level(tab, "Neck").is_near(1.0 - F64(shave.damage) / 120_000.0, 0.02)
  expect level(tab, "Spin").is_near(0.5 + F64(shave.hair.spin()) / 22_000_000.0, 0.03)
  expect level(tab, "Blade").is_near(shave.razor.heat, 0.02)
  expect level(tab, "Orbit").is_near(0.7, 0.02)
}

test "on a phone that's held sideways, the customer's remark doesn't hide the razor" {
  set_time_limit(120s)
  var shave = booking.book(Regular.tuft.customer())
  tab = open_shop()
  tab.resize(667, 340)
  choose(tab, "Little Tuft")
  fly(tab, edit shave, [:right], 5)
  at = camera.chasing(shave.razor.position, 0, 0).on_screen(shave.razor.position, point(667, 340))
  expect not tab.bounding_box(css(".customer p"))
    .overlaps(BoundingBox { x: at.x, y: at.y, width: 1, height: 1 })
}
