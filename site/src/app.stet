// A game in which a barber flies a razor over a comet, to keep its hair from spinning it apart.
import browser
import ./state/controls
import ./state/game
import ./state/speaker { Speaker, WebAudio }
import ./state/taps
import ./views/gauges { Gauges }
import ./views/mirror { Mirror }
import ./views/pause { Briefing, PauseMenu }
import ./views/playback { Verdict }
import ./views/shop { Shop }
import ./views/stage { Stage }

with Speaker = WebAudio {}

fn press_key(event: KeyEvent) {
  if game.phase is :replay(_) { return playback.press_key(event) }
  if event.code == "Space" { return controls.hold_space(event, game.has_razor) }
  if game.phase is not :ready | :flying { return }
  if event.key == "Escape" {
    // Otherwise the same press would close the dialog that it opens.
    event.prevent_default()
    if not event.repeat { game.pause() }
  } else {
    controls.hold_key(event)
  }
}

view Page() {
  <main
    class="light"
    on.mount={taps.listen(element)}
    on.keydown={press_key(event)}
    on.keyup={controls.release_key(event)}
  >
    <Stage/>
    if game.phase is not :shop | :mirror { <Gauges/> }
    match game.phase {
      :shop => <Shop/>
      :ready => <Briefing/>
      :paused => <PauseMenu/>
      :mirror => <Mirror/>
      :replay(viewing) => <Verdict status={viewing.status}/>
      :flying | :farewell => {}
    }
  </main>
}
