// The first screen, where the player chooses a customer.
import ../rules/customers { Regular }
import ../state/game

pub view Shop() {
  <section class="shop sheet">
    <h1>"A Close Shave " <span>"for Comets"</span></h1>
    <p>
      "Sunlight makes a comet's hair grow, and every lock pushes like a rocket. "
      "Ride the razor and keep the haircut even, or your customer will spin apart."
    </p>
    <h2>"Who's next?"</h2>
    <ul>
      for regular in Regular.all {
        <li>
          <button class="plain" aria-label={regular.title} on.click={game.seat(regular.customer())}>
            <strong>{regular.title}</strong>
            <small>"“{regular.remark}”"</small>
          </button>
        </li>
      }
      <li>
        <button
          class="plain"
          aria-label="A stranger"
          on.click={game.seat(customers.walk_in(1 + Random.below(99)))}
        >
          <strong>"A stranger"</strong>
          <small>"One of ninety-nine, in from the cold."</small>
        </button>
      </li>
    </ul>
  </section>
}
