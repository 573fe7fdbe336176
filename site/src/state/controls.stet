// The keys and the pointers that are being held.
import ../paint/scene { Scene }
import ../rules/anatomy
import ../rules/geometry { Point, point, to_the_right, turned }

// The razor eases off once it's within this many pixels of the pointer.
const slowing_distance = 110.0

data Press { id: Int, at: Point }

var held_keys = Set<Text>()

// Several fingers may be down at once. They're in the order that they came, and the last steers.
var presses: List<Press> = []

var is_space_held = false

// Whether the latest press of Space was for the blade, even if a pause has since let go of it.
var was_space_for_blade = false

// The pointers that went down on the Fold button, wherever they are now.
var fold_pointers = Set<Int>()

pub live is_folding = @is_space_held or not @fold_pointers.is_empty()

// These are places on the keyboard, so the letters are in the same spot in any layout.
table way_of(code: Str) -> Point? {
  "ArrowLeft" or "KeyA"  => point(-1, 0)
  "ArrowRight" or "KeyD" => point(1, 0)
  "ArrowUp" or "KeyW"    => point(0, -1)
  "ArrowDown" or "KeyS"  => point(0, 1)
  else                   => none
}

pub fn hold_key(event: KeyEvent) {
  if way_of(event.code) is none or event.ctrl or event.meta or event.alt { return }
  event.prevent_default()
  @held_keys.add(event.code)
}

pub fn release_key(event: KeyEvent) {
  @held_keys.swap_remove(event.code)
  if event.code == "Space" { @is_space_held = false }
}

// A Space that's for the blade mustn't press the button that has the focus, even if it's still
// repeating when a menu comes up.
pub fn hold_space(event: KeyEvent, has_razor: Bool) {
  @was_space_for_blade = has_razor or (@was_space_for_blade and event.repeat)
  if @was_space_for_blade { event.prevent_default() }
  if has_razor and not (event.ctrl or event.meta or event.alt) { @is_space_held = true }
}

pub fn hold_pointer(event: PointerEvent) {
  if event.button == 0 {
    @presses.push(Press { id: event.id, at: point(event.x, event.y) })
  }
}

pub fn move_pointer(event: PointerEvent) {
  for edit press in @presses {
    if press.id == event.id { press.at = point(event.x, event.y) }
  }
}

pub fn release_pointer(event: PointerEvent) { @presses.retain(press => press.id != event.id) }

pub fn hold_fold(event: PointerEvent) {
  if event.button == 0 { @fold_pointers.add(event.id) }
}

pub fn release_fold(event: PointerEvent) { @fold_pointers.swap_remove(event.id) }

pub fn release_all() {
  @held_keys = Set<Text>()
  @presses.clear()
  @is_space_held = false
  @fold_pointers = Set<Int>()
}

// The way that the player is steering a razor that's at this place in the picture.
pub fn steering(razor: Point, picture: Scene) -> Point {
  if toward_pointer(picture.camera.on_screen(razor, picture.window)) is some(way) {
    return turned(way, picture.camera.angle)
  }

  // The keys go by the true horizon, since the camera lags and lurches.
  along_keys().rotate(to_the_right(anatomy.up(razor)))
}

// The way that the keys point, where x is along the horizon and y is toward the ground.
fn along_keys() -> Point {
  var way = point(0, 0)
  for code in @held_keys { way += way_of(code) else point(0, 0) }
  way
}

// The way to the pointer from the razor's place on the screen, or none if it isn't pressed.
fn toward_pointer(razor: Point) -> Point? {
  @presses.last().map(it => (it.at - razor) / slowing_distance)
}
