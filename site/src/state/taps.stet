// The browser makes no click of a tap if another finger was down during any of it, and this game is
// played with two. So the page makes those clicks itself.
import browser

// Whether a second finger has come down since the screen was last clear.
var has_company = false

pub fn listen(screen: HTMLElement) {
  screen.on_touchstart(event => @has_company = event.touches.size > 1, passive: true)
  screen.on_touchend(event => lift(event))

  // The browser has taken the fingers over, to scroll or to zoom.
  screen.on_pointercancel(_ => @has_company = false)
}

fn lift(event: TouchEvent) {
  if not @has_company { return }
  button = button_under(event.target) else return
  if event.changed_touches.any(touch => is_tap_on(button, touch)) {
    // Otherwise a browser that does make the click would press the button twice.
    if event.cancelable { event.prevent_default() }
    Window.click_match("button", button)
  }
}

// A touch's target is where it began.
fn is_tap_on(button: Int, touch: Touch) -> Bool {
  button_under(touch.target) == button
    and button_under(document.element_from_point(touch.client_x, touch.client_y)) == button
}

// Which of the page's buttons this is a part of.
fn button_under(target: EventTarget?) -> Int? {
  part = try target?.as<Element>()
  document.query_selector_all("button").find_where(button => button.contains(part))
}
