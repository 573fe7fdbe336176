// The controls of a replay.
import icons { Icon }
import ../rules/replay { five_seconds }
import ../state/game

pub fn press_key(event: KeyEvent) {
  if event.ctrl or event.meta or event.alt { return }
  match event.key {
    "Escape" => if not event.repeat { game.toggle_playing() }
    "ArrowLeft" => game.jump_to(game.shave.tick - five_seconds)
    "ArrowRight" => game.jump_to(game.shave.tick + five_seconds)
    else => return
  }

  event.prevent_default()
}

pub view ReplayButtons() {
  <button
    class="icon"
    autofocus
    aria-label={if game.is_playing { "Pause" } else { "Play" }}
    on.click={game.toggle_playing()}
  >
    <Icon name={if game.is_playing { icons.pause } else { icons.play }}/>
  </button>
  <button class="icon" aria-label="Back to the mirror" on.click={game.return_to_mirror()}>
    <Icon name={icons.x}/>
  </button>
}
