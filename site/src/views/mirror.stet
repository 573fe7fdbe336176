// The last screen, where the barber holds up the mirror.
import browser
import extra/zoomable { Zoom, Zoomable }
import ../paint/print
import ../paint/tail
import ../rules/geometry { Point, ease, mix }
import ../rules/hair { Role }
import ../rules/neck
import ../state/game
import ../state/ice
import ../state/scenery

const most_zoom = 8.0

// A tall window up to this many pixels wide is an upright phone. A style sheet can't read this, so
// gauges.css, mirror.css and pause.css each repeat it, and mirror.tests checks that they agree.
const upright_width = 700

// There the scroll rests at this share of the window's height, for which mirror.css has to leave
// room. The margin is the padding that it gives each side of the mirror, in pixels.
const upright_share = 0.35
const side_margin = 16.0

table caption(role: Role) -> Str {
  :driving => "red, which slowed the spin"
  :braking => "blue, which sped it up"
  :resting => "gray, from an even head"
}

pub view Mirror() {
  live name = game.chair.shave.comet.customer.name
  live is_saved = game.chair.shave.outcome() == :saved

  <section class="mirror">
    <header>
      if @is_saved {
        <h1>
          if game.is_lesson { "The master saved {@name}" } else { "You saved {@name}" }
        </h1>
        <p>"Past the sun, with the neck {neck.percent_sound(game.chair.shave.damage)}% whole."</p>
      } else {
        <h1>"{@name} came apart"</h1>
        <p>"Every comet can be saved. The master will show you how, if you like."</p>
      }
      if game.chair.is_retouched {
        <p><b class="retouched">"Retouched"</b> " It sets no record."</p>
      }
      if game.is_unkept {
        <p role="alert">"This shave wasn't kept, since the browser won't store it."</p>
      }
    </header>
    <Painting/>
    <Legend/>
    <div class="row">
      <button
        class="primary"
        autofocus
        on.click={if @is_saved { game.return_to_shop() } else { game.start_over() }}
      >
        if @is_saved { "Next customer" } else { "Try again" }
      </button>
      if @is_saved {
        <button on.click={game.start_over()}>
          if game.is_lesson { "My turn" } else { "Shave again" }
        </button>
      } else {
        <button on.click={game.watch_master()}>"Watch the master"</button>
        <button on.click={game.return_to_shop()}>"Back to the shop"</button>
      }
      <button on.click={game.watch_again()}>"Watch it again"</button>
      <button on.click={await save_painting()}>"Save the scroll"</button>
    </div>
  </section>
}

view Legend() {
  <div class="legend">
    if game.chair.shave.hair.tail.is_empty() {
      <p>"Not one lock was cut, so there's no tail to see."</p>
    } else {
      <p>"Each stroke is a lock that was cut, from the first on the left to the last."</p>
      <ul>
        for role in Role.all {
          <li class="role-{role.name}">
            "{game.chair.shave.hair.tail.count(it => it.role == role)} {caption(role)}"
          </li>
        }
      </ul>
    }
  </div>
}

view Painting() {
  var zoom = Zoom()
  var is_touring = not scenery.wants_calm()

  live size = tail.size_for(game.chair.shave)
  live resting = resting_scale(@size, scenery.picture.window)

  // A reset of the browser's graphics wipes the scroll and the ice, and either may come back first.
  task keep_painted {
    restart on ice.sheet

    await next_draw()
    canvas = document.element("canvas#scroll")
    loop {
      if ice.sheet is some(land) { print.paint_on(canvas, game.chair, land, :full) }
      _ = await canvas.next_contextrestored()
    }
  }

  // Without a tour, or once a phone has been turned, the scroll rests at its start.
  task settle {
    restart on @resting

    @zoom = Zoom(scale: @resting, x: 0.5 / @resting)
  }

  // The view travels the length of the scroll, and then draws back to rest.
  task tour {
    run while @is_touring

    frame = scenery.picture.window
    closest = (@size.x / @size.y * frame.y * 0.52 / frame.x).clamp(1.0, most_zoom)
    start = await Window.next_frame()
    var seconds = 0.0
    while seconds < 10.0 {
      @zoom = tour_stop(closest, @resting, seconds)
      seconds = (await Window.next_frame() - start) / 1000.0
    }

    @zoom = tour_stop(closest, @resting, seconds)
  }

  <div
    class="painting"
    on.pointerdown={@is_touring = false}
    on.wheel={@is_touring = false}
    on.focusin={@is_touring = false}
  >
    <Zoomable label="The scroll" zoom={edit @zoom} most={most_zoom} fills={true} wheel_zooms={true}>
      <canvas
        id="scroll"
        role="img"
        aria-label="A tail of {game.chair.shave.hair.tail.size.with_noun("stroke", "strokes")}"
      ></canvas>
    </Zoomable>
  </div>
}

// A scale of 1 shows the whole scroll, which on an upright phone would be a thin strip. There it
// rests a little over a third of the screen high, within the mirror's margins.
fn resting_scale(size: Point, window: Point) -> F64 {
  if window.x > F64(upright_width) or window.x > window.y { return 1.0 }
  frame_width = window.x - 2.0 * side_margin
  (size.x / size.y * window.y * upright_share / frame_width).clamp(1.0, most_zoom)
}

fn tour_stop(closest: F64, resting: F64, seconds: F64) -> Zoom {
  scale = mix(closest, resting, ease(8, 10, seconds))
  edge = 0.5 / scale
  Zoom(scale: scale, x: mix(edge, 1.0 - edge, ease(0.5, 7.5, seconds)))
}

fn save_painting() {
  name = "The tail of {game.chair.shave.comet.customer.name}.png"
  (canvas, land) = (document.element("canvas#scroll"), ice.sheet else fail Unprinted {})
  picture = await print.of_sheet(canvas, game.chair, land, :full) else fail Unprinted {}
  Files.download(File([picture], name))
}

// The page's own notice tells the player of this.
data Unprinted {}
