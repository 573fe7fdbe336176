// The shave that's in the chair, and every way from one phase to another.
import browser
import ../rules/chair { Chair }
import ../rules/customers { Customer, Regular }
import ../rules/geometry { Point, point }
import ../rules/master { Master }
import ../rules/move { Move }
import ./controls
import ./phases { Attempt, Handover, Phase }
import ./records
import ./scenery
import ./shelf
import ./viewing { Viewing }

pub var chair = Chair(Regular.tuft.customer())
pub var phase = Phase.shop
var attempt = Attempt.by_master(Master())

pub live is_lesson = @attempt is :by_master(_)
pub live handover = if @attempt is :by_player(handover) { handover } else { none }
pub live is_unkept = @attempt is :ended(moment) and shelf.refused == moment
pub live viewing = if @phase is :replay(viewing) { viewing } else { none }

// The shave that's on the stage.
pub live shave = if @phase is :replay(viewing) { viewing.replay.shave } else { @chair.shave }

// Whether the razor is the player's, and the game isn't paused.
pub live has_razor = not @is_lesson and @phase is :ready | :flying | :farewell

// Whether the barber on the stage is holding his blade folded.
pub live is_folded = if @phase is :replay(viewing) {
  viewing.replay.is_folded()
} else {
  @has_razor and controls.is_folding
}

pub fn seat(customer: Customer) {
  if customer != @chair.shave.comet.customer { @chair = Chair(customer) }
  start_over()
}

pub fn start_over() { begin(:ready, :by_player(none)) }

pub fn watch_master() { begin(:flying, :by_master(Master())) }

pub fn return_to_shop() { begin(:shop, :by_master(Master())) }

// Shows the mirror of a shave from the album.
pub fn reopen(take finished: Chair) {
  @chair = finished
  @attempt = :from_album
  cut_to(:mirror)
}

fn begin(take first: Phase, take attempt: Attempt) {
  @chair.start_over()
  @attempt = attempt
  cut_to(first)
}

// The next phase shows another moment, so nothing lingers from this one.
fn cut_to(take next: Phase) {
  @phase = next
  scenery.start_afresh()
  controls.release_all()
}

pub fn fall_if_steered() {
  if @phase is :ready and player_steering() != point(0, 0) { @phase = :flying }
}

pub fn run_tick() {
  if edit @phase is :replay(viewing) { return viewing.run_tick() }
  steering = if edit @attempt is :by_master(master) {
    master.steer(@chair.shave)
  } else {
    player_steering()
  }

  @chair.advance(Move(steering, is_folded: @is_folded))
}

fn player_steering() -> Point {
  controls.steering(@chair.shave.razor.position, scenery.picture)
}

// A key that's let go during a pause might never be reported, so they're all let go here.
pub fn pause() {
  controls.release_all()
  if edit @phase is :replay(viewing) { viewing.pause() }
  if @phase is :ready | :flying { @phase = :paused }
}

pub fn resume() {
  if @phase is :paused {
    is_waiting = @chair.shave.tick == (@handover?.tick else 0) and not @is_lesson
    @phase = if is_waiting { :ready } else { :flying }
  }
}

task pause_when_away {
  loop {
    await Window.wait_for(["blur", "visibilitychange"])
    pause()
  }
}

// The ice is for the album's picture.
pub fn finish(ice: HTMLCanvasElement?) {
  @phase = :farewell
  if @is_lesson { return }
  if @chair.score() is some(percent) {
    records.note_saved(@chair.shave.comet.customer.name, percent)
  }

  now = Clock.now()
  @attempt = :ended(now)
  shelf.keep(@chair, now, ice)
}

pub fn show_mirror() { @phase = :mirror }

pub fn watch_again() { cut_to(:replay(Viewing(@chair))) }

pub fn toggle_playing() {
  if edit @phase is :replay(viewing) { viewing.toggle_playing() }
}

pub fn hold_timeline(is_held: Bool) {
  if edit @phase is :replay(viewing) { viewing.hold(is_held) }
}

pub fn jump_to(tick: Int) {
  if edit @phase is :replay(viewing) { viewing.jump_to(tick) }
  scenery.start_afresh()
}

pub fn take_up(tick: Int) {
  if edit @phase is :replay(viewing) { viewing.ask_master(tick) }
}

// A rehearsal can take a moment, so the page says so before it starts.
task rehearse {
  run while @viewing?.status is some(:rehearsing(tick))

  await sleep(30ms)
  if @chair.take_up(tick) is some(percent) {
    @attempt = :by_player(Handover { tick, percent })
    cut_to(:ready)
  } else if edit @phase is :replay(viewing) {
    viewing.offer_earlier(tick)
  }
}
