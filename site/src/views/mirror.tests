import test_tabs { BrowserTab, TestColor, css, wait }
import ../app { choose, fly, hold, open_shop, reading }
import ../rules/apprentice { Key }
import ../rules/booking
import ../rules/customers { Regular }
import ../rules/geometry { Rod, direction }
import ../rules/hair { Clipping }
import ../rules/scroll { Scroll, Stroke }
import ./picture { Picture }

with test_tabs

pub fn role_shown(color: TestColor) -> Role {
  if color.r - color.b > 45 {
    :driving
  } else if color.b - color.r > 25 {
    :braking
  } else {
    :resting
  }
}

fn line_of(layout: Scroll, stroke: Stroke) -> Rod {
  (from, angle) = tail.pose_of(layout, stroke)
  Rod { from, to: from + direction(angle) * (F64(stroke.clipping.length) / 80.0) }
}

// Looks at each long stroke that has no other color over it, and returns how many there were.
fn check_strokes(tab: BrowserTab, layout: Scroll) -> Int {
  scale = tab.bounding_box(css("#scroll")).width / (1340.0 + 19.0 * F64(layout.strokes.size))
  var checked = 0
  for i, stroke in layout.strokes {
    line = line_of(layout, stroke)
    expect line.from.x == 800.0 + 19.0 * F64(i)
    spot = line.from.mix(line.to, 0.06)
    is_covered = layout.strokes[i + 1..].any(
      later => later.clipping.role != stroke.clipping.role
        and line_of(layout, later).distance(spot) < 35.0
    )
    if is_covered or stroke.clipping.length < 12_000 { continue }

    near = [-1.0, 0.0, 1.0].map(
      dy => tab.color_at(css("#scroll"), spot.x * scale, (spot.y + dy) * scale)
    )
    darkest = near.min_by(color => color.g) else panic("three pixels were read")
    expect darkest.g < 150 and role_shown(darkest) == stroke.clipping.role
    checked += 1
  }

  checked
}

// Saves the scroll, and checks at 200 places that the file has the very pixels that are on show.
fn save_scroll(tab: BrowserTab) -> Picture {
  (canvas, earlier) = (css("#scroll"), tab.downloads().size)
  tab.click("Save the scroll")
  wait(1s)
  saved = Picture(tab.downloads()[earlier].body)
  expect tab.attribute(canvas, "width") == "{saved.width}"
  expect tab.attribute(canvas, "height") == "{saved.height}"

  box = tab.bounding_box(canvas)
  (across, down) = (box.width / F64(saved.width), box.height / F64(saved.height))
  for i in 1..=200 {
    (x, y) = (i * saved.width / 201, i * 77 % 201 * saved.height / 201)
    expect saved.color_at(x, y)
      == tab.color_at(canvas, (F64(x) + 0.5) * across, (F64(y) + 0.5) * down)
  }

  saved
}

fn check_legend(tab: BrowserTab, cuts: [Clipping]) {
  expect tab.texts(css("li")) == [
    "{cuts.count(it => it.role == :driving)} red, which slowed the spin",
    "{cuts.count(it => it.role == :braking)} blue, which sped it up",
    "{cuts.count(it => it.role == :resting)} gray, from an even head",
  ]
}

test "the master saves a comet, and the scroll shows his cuts in order" {
  set_time_limit(5m)
  ending = booking.rehearse(booking.book(Regular.tuft.customer()))
  cuts = ending.hair.tail
  tab = open_shop()
  choose(tab, "Little Tuft")
  tab.click("Pause")
  tab.click("Watch the master")

  // The player's keys can't jog his elbow.
  hold(tab, "left", 72s)
  expect tab.is_visible("Is it over? Oh, do let me see!")
  wait(14s)
  expect tab.is_visible("The master saved Little Tuft")
  expect tab.is_visible("Past the sun, with the neck {100 - ending.damage / 1200}% whole.")
  check_legend(tab, cuts)

  // After the tour, the entire scroll is in the window.
  box = tab.bounding_box(css("#scroll"))
  expect box.x >= 0.0 and box.x + box.width <= 800.0
  expect check_strokes(tab, Scroll(cuts)) >= 5

  _ = save_scroll(tab)
  expect tab.downloads().map(file => file.name) == ["The tail of Little Tuft.png"]
  tab.click("Next customer")

  // The player gets no credit for his work.
  expect tab.is_visible("A stranger") and tab.count(css(".seal")) == 0
}

test "the page's keys fly all eight ways just as the apprentice's do" {
  set_time_limit(10m)
  var shave = booking.book(Regular.grazer.customer())
  tab = open_shop()
  choose(tab, "Old Sungrazer")
  ways: List<List<Key>> = [
    [:down],
    [:right],
    [:down, :right],
    [:up, :right],
    [],
    [:down, :left],
    [:up, :left],
    [:left],
    [:up],
  ]
  for keys in ways { fly(tab, edit shave, keys, 1) }
  fly(tab, edit shave, [:down, :right], 120)
  wait(16s)
  expect tab.name_of(css("#scroll")) == "A tail of {shave.hair.tail.size} strokes"
  check_legend(tab, shave.hair.tail)
}

test "a neglected comet comes apart, and can be tried again" {
  set_time_limit(5m)
  tab = open_shop()
  choose(tab, "Little Tuft")
  hold(tab, "up", 55s)
  expect tab.count(css(".urgent[data-name=Spin]")) == 1 and reading(tab, "Neck") != "100% whole"
  hold(tab, "up", 15s)
  expect tab.is_visible("Little Tuft came apart")
  expect tab.is_visible("Not one lock was cut, so there's no tail to see.")
  tab.click("Try again")
  expect reading(tab, "Neck") == "100% whole" and reading(tab, "Orbit") == "70 s to go"
  expect tab.count(css(".urgent")) == 0 and tab.stored(:local, "best-shaves") is none
}
