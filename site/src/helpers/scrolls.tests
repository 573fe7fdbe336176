// Checks the mirror, and the picture that it saves.
import test_tabs { BrowserTab, css, wait }
import ../paint/tail
import ../rules/hair { Clipping }
import ../rules/shave { Shave }
import ./picture { Picture }

// Saves the scroll, and checks at 200 places that the file has the very pixels that are on show.
pub fn save_scroll(tab: BrowserTab) -> Picture {
  (canvas, earlier) = (css("#scroll"), tab.downloads().size)
  tab.click("Save the scroll")
  wait(1s)
  saved = Picture(tab.downloads()[earlier].body)
  expect tab.attribute(canvas, "width") == "{saved.width}"
  expect tab.attribute(canvas, "height") == "{saved.height}"

  box = tab.bounding_box(canvas)
  (across, down) = (box.width / F64(saved.width), box.height / F64(saved.height))
  for i in 1..=200 {
    (x, y) = (i * saved.width / 201, i * 77 % 201 * saved.height / 201)
    expect saved.color_at(x, y)
      == tab.color_at(canvas, (F64(x) + 0.5) * across, (F64(y) + 0.5) * down)
  }

  saved
}

fn check_legend(tab: BrowserTab, cuts: [Clipping]) {
  expect tab.texts(css("li")) == [
    "{cuts.count(it => it.role == :driving)} red, which slowed the spin",
    "{cuts.count(it => it.role == :braking)} blue, which sped it up",
    "{cuts.count(it => it.role == :resting)} gray, from an even head",
  ]
}

// The mirror shows this shave's tail and nothing else, in words and in the picture.
pub fn check_mirror(tab: BrowserTab, shave: Shave, is_retouched: Bool = false) {
  expect tab.name_of(css("#scroll")) == "A tail of {shave.hair.tail.size} strokes"
  check_legend(tab, shave.hair.tail)
  saved = save_scroll(tab)
  tail.check_all_seen(saved, shave)
  tail.check_strokes(saved, shave)
  tail.check_no_stray_ink(saved, shave)
  expect tab.is_visible("Retouched") == is_retouched
  expect tail.is_marked_retouched(saved) == is_retouched
}
