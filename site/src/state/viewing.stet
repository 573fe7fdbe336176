// A replay, as the player is watching it.
import ../rules/chair { Chair }
import ../rules/replay { Replay }

// A replay stands still while the master rehearses from a tick. If he can't save the comet from
// there, he offers an earlier one.
pub type Status = playing | paused | rehearsing(tick: Int) | offering(tick: Int)

pub type Viewing {
  pub readonly replay: Replay,
  pub readonly status: Status = :playing,
  pub readonly jumps: Int = 0,
  // A replay that's playing waits while a pointer is held on its timeline.
  is_held: Bool = false,
}

pub fn Viewing.new(chair: Chair) -> Viewing { Viewing { replay: Replay(chair) } }

pub fn Viewing.is_running(self) -> Bool { @status == :playing and not @is_held }

pub fn Viewing.run_tick(edit self) { @replay.go_to(@replay.shave.tick + 1) }

pub fn Viewing.hold(edit self, is_held: Bool) { @is_held = is_held }

pub fn Viewing.pause(edit self) {
  if @status == :playing { @status = :paused }
}

// Playing on or jumping leaves the moment that the master was asked about, so it ends his rehearsal
// or his offer.
pub fn Viewing.toggle_playing(edit self) {
  @status = if @status == :playing { :paused } else { :playing }
}

pub fn Viewing.jump_to(edit self, tick: Int) {
  @replay.go_to(tick)
  @jumps += 1
  if @status != :playing { @status = :paused }
}

pub fn Viewing.ask_master(edit self, tick: Int) {
  if @status is not :rehearsing(_) { @status = :rehearsing(tick) }
}

pub fn Viewing.offer_earlier(edit self, tick: Int) {
  @status = :offering(@replay.last_chance_before(tick))
}
