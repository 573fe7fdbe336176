// The first screen, where the player chooses a customer.
import widgets/tooltips
import ../rules/customers { Customer, Regular }
import ../state/game
import ../state/records
import ./album { Album }

// Rehearsing and painting a comet can take a second or so, so the page says so before it starts.
action show_in(customer: Customer) {
  skip if running

  await sleep(30ms)
  game.seat(customer)
}

pub view Shop() {
  var is_album_open = false

  <section class="shop sheet">
    <h1>"A Close Shave " <span>"for Comets"</span></h1>
    <p>
      "Sunlight makes a comet's hair grow, and every lock pushes like a rocket. "
      "Ride the razor and keep the haircut even, or your customer will spin apart."
    </p>
    <h2>
      if show_in.running { "Showing them in…" } else { "Who's next?" }
    </h2>
    <ul>
      for regular in Regular.all { <li><RegularButton regular={regular}/></li> }
      <li><StrangerButton/></li>
    </ul>
    <button class="plain to-album" aria-label="The album" on.click={@is_album_open = true}>
      <strong>"The album"</strong>
    </button>
    <tooltips.Tooltips/>
  </section>
  if @is_album_open { <Album on.close={@is_album_open = false}/> }
}

view RegularButton(regular: Regular) {
  live best = records.best_percent(regular.title)

  <button
    class="plain"
    aria-label={regular.title}
    data-tip={@best.map(percent => "Your best shave left the neck {percent}% whole")}
    on.click={show_in(regular.customer())}
  >
    <strong>{regular.title}</strong>
    <small>"“{regular.remark}”"</small>
    if @best is some(percent) { <span class="seal">"{percent}%"</span> }
  </button>
}

view StrangerButton() {
  <button
    class="plain"
    aria-label="A stranger"
    on.click={show_in(customers.walk_in(1 + Random.below(99)))}
  >
    <strong>"A stranger"</strong>
    <small>"One of ninety-nine, in from the cold."</small>
  </button>
}
