// The instructions, which are shown before a shave and whenever it's paused.
import widgets/dialog
import ../state/game

pub view Briefing() {
  if game.handover is some(handover) {
    <section class="briefing handover sheet" role="status">
      <h2>"The razor is yours again"</h2>
      <p>"The master would leave {handover.percent}% of the neck."</p>
      <p class="cue">"The fall goes on when you move."</p>
    </section>
  } else {
    <section class="briefing sheet">
      <h2>"{game.chair.shave.comet.customer.name} is in the chair"</h2>
      <Advice/>
      <p class="cue">"The fall begins when you move."</p>
    </section>
  }
}

pub view PauseMenu() {
  // The Escape that opened it may still be held down, or the Space that was folding the blade, and
  // neither may close it.
  <dialog.Dialog
    class="menu sheet"
    aria-label="Paused"
    on.close={game.resume()}
    on.keydown={if event.repeat and event.key is "Escape" | " " { event.prevent_default() }}
  >
    <h2>"Paused"</h2>
    <Advice/>
    <div class="row">
      <button class="primary" autofocus on.click={game.resume()}>"Carry on"</button>
      <button on.click={game.start_over()}>"Start over"</button>
      <button on.click={game.watch_master()}>"Watch the master"</button>
      <button on.click={game.return_to_shop()}>"Back to the shop"</button>
    </div>
  </dialog.Dialog>
}

view Advice() {
  <ul>
    <li><b>"Fly"</b> " with the arrow keys or WASD, or press and hold where you want to go."</li>
    <li>
      <b class="red">"Mow the red locks,"</b> " which drive the spin. "
      <b class="blue">"Spare the blue,"</b> " which brake it."
    </li>
    <li><b>"Hold Space or “Fold”"</b> " to cut nothing."</li>
    <li>
      <b>"Stop when no red is left."</b> " Then the haircut is even, until more of it grows."
    </li>
    <li>
      <b>"Cool your blade"</b> " in the night, and " <b>"search the caves"</b> " for cowlicks."
    </li>
  </ul>
}
