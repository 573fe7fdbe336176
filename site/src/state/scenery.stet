// The camera, and whatever else in the picture moves from frame to frame without being a rule.
import browser
import ../paint/camera { Camera }
import ../paint/scene { Scene }
import ../rules/geometry { Point, point }
import ../rules/shave { Shave }
import ./phases { Phase }

pub var picture = Scene { camera: camera.beside_menu(window_size()), window: window_size() }

pub fn start_afresh() { @picture.start_afresh() }

pub fn begin_frame(seconds: F64) {
  @picture.window = window_size()
  @picture.clock += seconds
}

pub fn set_since_tick(seconds: F64) { @picture.since_tick = seconds }

// Catches up with the shave, once a frame's ticks have run.
pub fn follow(phase: Phase, shave: Shave, seconds: F64) {
  @picture.fade_locks(shave.hair, seconds)
  @picture.turn_barber(shave.razor.velocity, seconds)
  is_chasing = phase is :flying | :paused | :replay(_) and shave.outcome() is none
  lag = if is_chasing { 0.16 } else { 0.4 }
  @picture.camera.ease_toward(wanted_camera(phase, shave), seconds / lag)
}

fn wanted_camera(phase: Phase, shave: Shave) -> Camera {
  is_paused = phase is :paused or (phase is :replay(viewing) and viewing.status != :playing)
  dizziness = if wants_calm() or is_paused { 0.0 } else { shave.dizziness() }
  match phase {
    :shop => camera.beside_menu(@picture.window)
    :replay(_) if shave.outcome() is not none => camera.whole_comet(@picture.window)
    :ready | :flying | :paused | :replay(_) =>
      camera.chasing(@picture.rider(shave), dizziness, @picture.clock)
    :farewell | :mirror => camera.whole_comet(@picture.window)
  }
}

pub fn wants_calm() -> Bool { Window.matches_media("(prefers-reduced-motion: reduce)") }

fn window_size() -> Point {
  (width, height) = Window.size()
  point(F64(max(width, 1)), F64(max(height, 1)))
}
