// The controls of a replay.
import icons { Icon }
import ../state/game

pub fn press_key(event: KeyEvent) {
  if event.key == "Escape" and not event.repeat { game.toggle_playing() }
}

pub view ReplayButtons() {
  <button
    class="icon"
    autofocus
    aria-label={if game.is_playing { "Pause" } else { "Play" }}
    on.click={game.toggle_playing()}
  >
    <Icon name={if game.is_playing { icons.pause } else { icons.play }}/>
  </button>
  <button on.click={game.return_to_mirror()}>"Back to the mirror"</button>
}
