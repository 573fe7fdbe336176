// The shave that's under way, and who is flying it.
import browser
import ../paint/camera { Camera }
import ../paint/land
import ../paint/scene { Scene }
import ../rules/anatomy
import ../rules/chair { Chair }
import ../rules/customers { Customer, Regular }
import ../rules/geometry { Point, point, to_the_right, turned }
import ../rules/master { Master }
import ../rules/neck
import ../rules/orbit { tick_seconds }
import ../rules/replay { Replay }
import ./controls
import ./records
import ./shelf
import ./sound

// In the shop, the master is at work behind the menu. A shave is ready until the player first
// steers, and its farewell is a last look at the whole comet.
pub type Phase = shop | ready | flying | paused | farewell | mirror | replay

pub var phase = Phase.shop
pub var chair = Chair(Regular.tuft.customer())
pub var ice = land.prepare(@chair.shave.comet.terrain)
pub var picture = Scene { camera: camera.beside_menu(window_size()), window: window_size() }

// This is none when the player is flying.
var stand_in: Master? = Master()
pub live is_lesson = @stand_in is not none

// A replay has a shave of its own, so the one in the chair stays as it ended.
pub var playback: Replay? = none
pub var is_playing = false
pub var jumps = 0

// A replay stands still under a pointer that's on its timeline.
var is_held = false

// The moment at which the razor was handed back, and how much of the neck the master would leave.
pub data Handover { tick: Int, percent: Int }
pub var handover: Handover? = none

// An earlier tick to take the shave up at, since the master can't save it from the one on show.
pub var offer: Int? = none

// When the player flew the chair's shave to its end, unless it's a lesson or came from the album.
var ended_at: Moment? = none
pub live is_unkept = @ended_at is not none and shelf.refused == @ended_at

// The shave that's on the stage.
pub live shave = if @playback is some(playback) { playback.shave } else { @chair.shave }

// Whether the razor is the player's, and the game isn't paused.
pub live has_razor = not @is_lesson and @phase is :ready | :flying | :farewell

// Whether the barber on the stage is holding his blade folded.
pub live is_folded = if @playback is some(playback) {
  playback.is_folded()
} else {
  @has_razor and controls.is_folding
}

pub fn seat(customer: Customer) {
  if customer != @chair.shave.comet.customer {
    @chair = Chair(customer)
    @ice = land.prepare(@chair.shave.comet.terrain)
  }

  start_over()
}

// After the browser resets its graphics, it gives the sheet back blank.
task restore_ice {
  restart on @ice

  sheet = @ice else return
  _ = await sheet.next_contextrestored()
  @ice = land.prepare(@chair.shave.comet.terrain)
}

// Shows the mirror of a shave from the album.
pub fn reopen(take finished: Chair) {
  begin(:mirror, none)
  if finished.shave.comet.customer != @chair.shave.comet.customer {
    @ice = land.prepare(finished.shave.comet.terrain)
  }

  @chair = finished
}

pub fn start_over() { begin(:ready, none) }

pub fn watch_master() { begin(:flying, Master()) }

pub fn return_to_shop() { begin(:shop, Master()) }

fn begin(first: Phase, take flier: Master?) {
  @phase = first
  @stand_in = flier
  end_replay()
  @handover = none
  @ended_at = none
  @chair.start_over()
  @picture.start_afresh()
  controls.release_all()
}

pub fn watch_again() {
  @phase = :replay
  @playback = Replay(@chair)
  @is_playing = true
  @is_held = false
  @picture.start_afresh()
}

pub fn toggle_playing() {
  withdraw_offer()
  @is_playing = not @is_playing
}

pub fn hold_timeline(is_held: Bool) { @is_held = is_held }

pub fn jump_to(tick: Int) {
  if edit @playback is some(playback) { playback.go_to(tick) }
  withdraw_offer()
  @jumps += 1
  @picture.start_afresh()
}

pub fn return_to_mirror() {
  @phase = :mirror
  end_replay()
}

fn end_replay() {
  withdraw_offer()
  @playback = none
}

// A rehearsal can take a moment, so the page says so before it starts.
pub action take_up(tick: Int) {
  skip if running

  @is_playing = false
  await sleep(30ms)
  if @chair.take_up(tick) is some(percent) {
    @phase = :ready
    @playback = none
    @offer = none
    @handover = Handover { tick, percent }
    @picture.start_afresh()
    controls.release_all()
  } else {
    @offer = @playback.map(it => it.last_chance_before(tick))
  }
}

fn withdraw_offer() {
  take_up.stop()
  @offer = none
}

// A key that's let go during a pause might never be reported, so they're all let go here.
pub fn pause() {
  controls.release_all()
  @is_playing = false
  if @phase is :ready | :flying { @phase = :paused }
}

pub fn resume() {
  if @phase == :paused {
    is_waiting = @chair.shave.tick == (@handover?.tick else 0) and not @is_lesson
    @phase = if is_waiting { :ready } else { :flying }
  }
}

task pause_when_away {
  loop {
    await Window.wait_for(["blur", "visibilitychange"])
    pause()
  }
}

pub fn advance(seconds: F64) {
  @picture.window = window_size()
  @picture.clock += seconds
  if @phase == :ready and player_steering() != point(0, 0) { @phase = :flying }
  if is_time_passing() { run_ticks(seconds) }
  if @shave.outcome() is not none { wind_up() }

  @picture.fade_locks(@shave.hair, seconds)
  @picture.turn_barber(@shave.razor.velocity, seconds)
  lag = if @phase is :flying | :paused | :replay and @shave.outcome() is none { 0.16 } else { 0.4 }
  @picture.camera.ease_toward(wanted_camera(), seconds / lag)
}

fn is_time_passing() -> Bool {
  match @phase {
    :flying | :farewell => true
    :shop => not wants_calm()
    :replay => @is_playing and not @is_held
    :ready | :paused | :mirror => false
  }
}

fn run_ticks(seconds: F64) {
  @picture.since_tick += seconds
  while @picture.since_tick >= tick_seconds and @shave.outcome() is none {
    run_tick()
    @picture.since_tick -= tick_seconds
  }
}

fn run_tick() {
  (cuts, soundness) = (@shave.hair.tail.size, neck.percent_sound(@shave.damage))
  if edit @playback is some(playback) { playback.go_to(playback.shave.tick + 1) } else { fly() }
  if @phase == :shop { return }

  for clipping in @shave.hair.tail[cuts..] { sound.snip(clipping) }
  if neck.percent_sound(@shave.damage) < soundness { sound.crack() }
  if @shave.outcome() is some(outcome) { sound.farewell(outcome) }
}

fn fly() {
  steering = if edit @stand_in is some(flier) {
    flier.steer(@chair.shave)
  } else {
    player_steering()
  }

  @chair.advance(steering, is_folded: @is_folded)
}

const farewell_seconds = 4.0

fn wind_up() {
  match @phase {
    :flying => finish()
    :farewell | :replay if @picture.since_tick > farewell_seconds => return_to_mirror()
    :shop if @picture.since_tick > farewell_seconds => return_to_shop()
    else => return
  }
}

fn finish() {
  @phase = :farewell
  if @is_lesson { return }
  if @chair.score() is some(percent) {
    records.note_saved(@chair.shave.comet.customer.name, percent)
  }

  now = Clock.now()
  @ended_at = now
  shelf.keep(@chair, now, @ice)
}

fn player_steering() -> Point {
  (lens, razor) = (@picture.camera, @chair.shave.razor.position)
  if controls.toward_pointer(lens.on_screen(razor, @picture.window)) is some(way) {
    return turned(way, lens.angle)
  }

  // The keys go by the true horizon, since the camera lags and lurches.
  controls.along_keys().rotate(to_the_right(anatomy.up(razor)))
}

fn wanted_camera() -> Camera {
  is_paused = @phase == :paused or (@phase == :replay and not @is_playing)
  dizziness = if wants_calm() or is_paused { 0.0 } else { @shave.dizziness() }
  match @phase {
    :shop => camera.beside_menu(@picture.window)
    :replay if @shave.outcome() is not none => camera.whole_comet(@picture.window)
    :ready | :flying | :paused | :replay =>
      camera.chasing(@picture.rider(@shave), dizziness, @picture.clock)
    :farewell | :mirror => camera.whole_comet(@picture.window)
  }
}

pub fn wants_calm() -> Bool { Window.matches_media("(prefers-reduced-motion: reduce)") }

fn window_size() -> Point {
  (width, height) = Window.size()
  point(F64(max(width, 1)), F64(max(height, 1)))
}
