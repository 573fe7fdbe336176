// The first screen, where the player chooses a customer.
import ../rules/customers { Regular }
import ../state/game
import ../state/records

pub view Shop() {
  <section class="shop sheet">
    <h1>"A Close Shave " <span>"for Comets"</span></h1>
    <p>
      "Sunlight makes a comet's hair grow, and every lock pushes like a rocket. "
      "Ride the razor and keep the haircut even, or your customer will spin apart."
    </p>
    <h2>"Who's next?"</h2>
    <ul>
      for regular in Regular.all { <li><RegularButton regular={regular}/></li> }
      <li><StrangerButton/></li>
    </ul>
  </section>
}

view RegularButton(regular: Regular) {
  <button class="plain" aria-label={regular.title} on.click={game.seat(regular.customer())}>
    <strong>{regular.title}</strong>
    <small>"“{regular.remark}”"</small>
    if records.best_percent(regular.title) is some(percent) {
      <span class="seal" title="Your best shave left the neck {percent}% whole">"{percent}%"</span>
    }
  </button>
}

view StrangerButton() {
  // A stranger may need several rehearsals, so the button says so before the page stops for them.
  action show_in() {
    skip if running

    await sleep(50ms)
    game.seat(customers.walk_in(1 + Random.below(99)))
  }

  <button class="plain" aria-label="A stranger" on.click={show_in()}>
    <strong>"A stranger"</strong>
    <small>
      if show_in.running { "Showing them in…" } else { "One of ninety-nine, in from the cold." }
    </small>
  </button>
}
