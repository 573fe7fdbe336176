// A whole shave at a glance, from left to right, with a mark at the moment that's being shown.
import ../paint/ink
import ../rules/neck
import ../rules/orbit
import ../rules/replay
import ../rules/words
import ../state/game

// The pointer goes by tenths of a second, so that a moment can be found again.
const ticks_per_step = orbit.ticks_per_second / 10

// `share` is how far along the timeline the pointer is, from 0 to 1.
fn tick_at(share: F64, last_tick: Int) -> Int {
  if share >= 1.0 { return last_tick }
  (share * F64(last_tick) / F64(ticks_per_step)).round().to_int_clamped() * ticks_per_step
}

expect tick_at(0.5, 3908) == 1956 and tick_at(1, 3908) == 3908 and tick_at(0, 3908) == 0

pub view Timeline() {
  var pointer: Int? = none
  live last_tick = game.chair.shave.tick
  live now = words.moment(game.shave.tick)

  fn follow(event: PointerEvent) {
    if @pointer == event.id { game.jump_to(tick_at(event.x / event.width, @last_tick)) }
  }

  fn press(event: PointerEvent) {
    if event.button != 0 { return }
    @pointer = event.id
    game.hold_timeline(true)
    follow(event)
  }

  fn release(event: PointerEvent) {
    if @pointer != event.id { return }
    @pointer = none
    game.hold_timeline(false)
  }

  <div class="caption">
    <b class="now">"{@now} s"</b>
    <span class="spin">"Spin"</span>
    <span class="safe">"Safe"</span>
    <span class="cracking">"Cracking"</span>
    <span class="cut">"Cuts"</span>
  </div>
  <div
    class="timeline"
    role="slider"
    tabindex="0"
    aria-label="Timeline"
    aria-valuemin="0"
    aria-valuemax={words.moment(@last_tick)}
    aria-valuenow={@now}
    aria-valuetext="{@now} s"
    on.pointerdown={press(event)}
    on.pointermove={follow(event)}
    on.pointerup={release(event)}
    on.pointercancel={release(event)}
  >
    <Graph/>
    <i style.left="{100.0 * F64(game.shave.tick) / F64(@last_tick)}%"></i>
  </div>
}

// A tick is one unit wide. The spin has 50 units above and below the middle, with clockwise on top,
// and the cuts have a row beneath that.
view Graph() {
  // These don't change during a replay, so they aren't worked out on every frame.
  var spins: List<Int> = game.viewing?.replay.spins else []
  live fastest = max(@spins.map(it => it.abs()).max() else 0, neck.safe_spin * 3 / 2)
  live scale = 48.0 / F64(@fastest)
  live safe = F64(neck.safe_spin) * @scale

  <svg viewBox="0 -50 {@spins.size} 130" preserveAspectRatio="none">
    for stretch in replay.cracking(@spins) key stretch.from {
      <rect
        class="cracking"
        x={stretch.from}
        y="-50"
        width={stretch.to - stretch.from}
        height="100"
      >
        <title>"Cracking from {words.moment(stretch.from)} to {words.moment(stretch.to)} s"</title>
      </rect>
    }
    <rect class="safe" x="0" y={-@safe} width={@spins.size} height={2.0 * @safe}/>
    <polyline class="spin" points={curve(@spins, @scale)}/>
    for i, clipping in game.chair.shave.hair.tail key i {
      color = ink.ink_for(clipping.role)
      <line
        class="cut"
        x1={clipping.tick + 1}
        x2={clipping.tick + 1}
        y1="54"
        y2="80"
        stroke="rgb({color.red} {color.green} {color.blue})"
      />
    }
  </svg>
}

fn curve(spins: [Int], scale: F64) -> Text {
  var points = ""
  for tick, spin in spins {
    if tick % ticks_per_step == 0 or tick == spins.size - 1 {
      points.add("{tick + 1},{(F64(-spin) * scale).round_to(1)} ")
    }
  }

  points
}
