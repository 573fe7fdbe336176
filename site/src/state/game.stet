// The shave that's under way, and who is flying it.
import browser
import ../paint/camera { Camera }
import ../paint/land
import ../paint/scene { Scene }
import ../rules/anatomy
import ../rules/chair { Chair }
import ../rules/customers { Customer, Regular }
import ../rules/geometry { Point, point, to_the_right, turned }
import ../rules/master { Master }
import ../rules/neck
import ../rules/orbit { tick_seconds }
import ./controls
import ./records
import ./sound

// In the shop, the master is at work behind the menu. A shave is ready until the player first
// steers, and its farewell is a last look at the whole comet.
pub type Phase = shop | ready | flying | paused | farewell | mirror

pub var phase = Phase.shop
pub var chair = Chair(Regular.tuft.customer())
pub var ice = land.prepare(@chair.shave.comet.terrain)
pub var picture = Scene { camera: camera.beside_menu(window_size()), window: window_size() }

// This is none when the player is flying.
var stand_in: Master? = Master()
pub live is_lesson = @stand_in is not none

pub fn seat(customer: Customer) {
  if customer != @chair.shave.comet.customer {
    @chair = Chair(customer)
    @ice = land.prepare(@chair.shave.comet.terrain)
  }

  start_over()
}

pub fn start_over() { begin(:ready, none) }

pub fn watch_master() { begin(:flying, Master()) }

pub fn return_to_shop() { begin(:shop, Master()) }

fn begin(first: Phase, take flier: Master?) {
  @phase = first
  @stand_in = flier
  @chair.start_over()
  @picture.since_tick = 0.0
  controls.release_all()
}

// A key that's let go during a pause might never be reported, so they're all let go here.
pub fn pause() {
  controls.release_all()
  if @phase is :ready | :flying { @phase = :paused }
}

pub fn resume() {
  if @phase == :paused {
    @phase = if @chair.shave.tick == 0 and not @is_lesson { :ready } else { :flying }
  }
}

task pause_when_away {
  loop {
    await Window.wait_for(["blur", "visibilitychange"])
    pause()
  }
}

pub fn advance(seconds: F64) {
  @picture.window = window_size()
  @picture.clock += seconds
  if @phase == :ready and player_steering() != point(0, 0) { @phase = :flying }
  if @phase is :flying | :farewell or (@phase == :shop and not wants_calm()) { run_ticks(seconds) }
  if @chair.shave.outcome() is not none { wind_up() }

  @picture.turn_barber(@chair.shave.razor.velocity, seconds)
  lag = if @phase is :flying | :paused { 0.16 } else { 0.4 }
  @picture.camera.ease_toward(wanted_camera(), seconds / lag)
}

fn run_ticks(seconds: F64) {
  @picture.since_tick += seconds
  while @picture.since_tick >= tick_seconds and @chair.shave.outcome() is none {
    run_tick()
    @picture.since_tick -= tick_seconds
  }
}

fn run_tick() {
  (cuts, soundness) = (@chair.shave.hair.tail.size, neck.percent_sound(@chair.shave.damage))
  steering = if edit @stand_in is some(flier) {
    flier.steer(@chair.shave)
  } else {
    player_steering()
  }

  @chair.advance(steering)
  if @phase == :shop { return }

  for clipping in @chair.shave.hair.tail[cuts..] { sound.snip(clipping) }
  if neck.percent_sound(@chair.shave.damage) < soundness { sound.crack() }
  if @chair.shave.outcome() is some(outcome) { sound.farewell(outcome) }
}

const farewell_seconds = 4.0

fn wind_up() {
  match @phase {
    :flying => finish()
    :farewell if @picture.since_tick > farewell_seconds => @phase = :mirror
    :shop if @picture.since_tick > farewell_seconds => return_to_shop()
    else => return
  }
}

fn finish() {
  @phase = :farewell
  if @chair.shave.outcome() == :saved and not @is_lesson {
    records.note_saved(@chair.shave.comet.customer.name, neck.percent_sound(@chair.shave.damage))
  }
}

fn player_steering() -> Point {
  (lens, razor) = (@picture.camera, @chair.shave.razor.position)
  if controls.toward_pointer(lens.on_screen(razor, @picture.window)) is some(way) {
    return turned(way, lens.angle)
  }

  // The keys go by the true horizon, since the camera lags and lurches.
  controls.along_keys().rotate(to_the_right(anatomy.up(razor)))
}

fn wanted_camera() -> Camera {
  dizziness = if wants_calm() or @phase == :paused { 0.0 } else { @chair.shave.dizziness() }
  match @phase {
    :shop => camera.beside_menu(@picture.window)
    :ready | :flying | :paused =>
      camera.chasing(@picture.rider(@chair.shave), dizziness, @picture.clock)
    :farewell | :mirror => camera.whole_comet(@picture.window)
  }
}

pub fn wants_calm() -> Bool { Window.matches_media("(prefers-reduced-motion: reduce)") }

fn window_size() -> Point {
  (width, height) = Window.size()
  point(F64(max(width, 1)), F64(max(height, 1)))
}
