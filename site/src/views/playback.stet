// The controls of a replay.
import icons { Icon }
import ../rules/replay { five_seconds }
import ../rules/words
import ../state/game
import ../state/viewing { Status }

pub fn press_key(event: KeyEvent) {
  if event.ctrl or event.meta or event.alt { return }
  match event.key {
    "Escape" => if not event.repeat { game.toggle_playing() }
    "ArrowLeft" => game.jump_to(game.shave.tick - five_seconds)
    "ArrowRight" => game.jump_to(game.shave.tick + five_seconds)
    else => return
  }

  event.prevent_default()
}

pub view ReplayButtons(is_playing: Bool) {
  <button
    class="icon"
    autofocus
    aria-label={if is_playing { "Pause" } else { "Play" }}
    on.click={game.toggle_playing()}
  >
    <Icon name={if is_playing { icons.pause } else { icons.play }}/>
  </button>
  <button class="icon" aria-label="Back to the mirror" on.click={game.show_mirror()}>
    <Icon name={icons.x}/>
  </button>
}

pub view TakeUpButton() {
  <button
    class="primary"
    disabled={game.shave.outcome() is not none}
    on.click={game.take_up(game.shave.tick)}
  >
    "Take it from here"
  </button>
}

// What the master has to say, until the razor is handed back.
pub view Verdict(status: Status) {
  <div class="verdict" role="status">
    if status is :rehearsing(_) {
      <section class="sheet"><p>"The master is rehearsing…"</p></section>
    } else if status is :offering(tick) {
      <section class="sheet">
        <p>"The master can't save the comet from here, but he can from {words.moment(tick)} s."</p>
        <button class="primary" on.click={game.take_up(tick)}>
          "Take it from {words.moment(tick)} s"
        </button>
      </section>
    }
  </div>
}
