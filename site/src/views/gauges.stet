// What's shown round the edges of the window during a shave.
import browser
import icons { Icon }
import ../paint/insets
import ../rules/hair
import ../rules/neck
import ../rules/orbit
import ../rules/words
import ../state/controls
import ../state/game
import ../state/ice
import ../state/scenery
import ../state/sound
import ./playback { ReplayButtons, TakeUpButton }
import ./timeline { Timeline }

pub view Gauges() {
  live soundness = neck.percent_sound(game.shave.damage)

  <div class="overlay" class.replaying={game.phase is :replay(_)}>
    <Customer/>
    <dl class="sheet">
      <SpinGauge/>
      <Gauge name="Neck" reading="{@soundness}% whole" is_urgent={@soundness < 35}>
        <Bar percent={F64(@soundness)}/>
      </Gauge>
      <Gauge
        name="Blade"
        reading={words.blade_state(game.shave, game.is_folded)}
        is_urgent={game.shave.razor.is_overheated}
      >
        <Bar percent={game.shave.razor.heat * 100.0}/>
      </Gauge>
      <Gauge name="Orbit" reading="{words.seconds_left(game.shave)} s to go" is_urgent={false}>
        <i class="sun" style.left="{orbit.perihelion * 100.0}%"></i>
        <Bar percent={game.shave.progress() * 100.0}/>
      </Gauge>
    </dl>
    <canvas
      class="chart"
      class.waiting={game.phase is :ready and game.handover is none}
      role="img"
      aria-label="A chart of the haircut"
      on.mount={await keep_chart(element)}
    ></canvas>
    <Buttons/>
    if game.phase is :replay(_) { <div class="reel sheet"><Timeline/></div> }
  </div>
}

view Buttons() {
  <div class="buttons row">
    if game.is_lesson {
      <button on.click={game.start_over()}>"My turn"</button>
    } else if game.phase is :replay(_) {
      <TakeUpButton/>
    } else {
      <FoldButton/>
    }
    <button
      class="icon"
      aria-label={if sound.is_muted { "Turn the sound on" } else { "Turn the sound off" }}
      on.click={sound.toggle()}
    >
      <Icon name={if sound.is_muted { icons.volume_x } else { icons.volume_2 }}/>
    </button>
    if game.phase is :replay(viewing) {
      <ReplayButtons is_playing={viewing.status == :playing}/>
    } else {
      <button
        class="icon"
        aria-label="Pause"
        disabled={game.phase is :farewell}
        on.click={game.pause()}
      >
        <Icon name={icons.pause}/>
      </button>
    }
  </div>
}

// Having a handler for moves makes it follow a pointer that slides off it.
view FoldButton() {
  <button
    class="fold"
    class.primary={game.is_folded}
    on.pointerdown={controls.hold_fold(event)}
    on.pointermove={}
    on.pointerup={controls.release_fold(event)}
    on.pointercancel={controls.release_fold(event)}
    on.contextmenu={event.prevent_default()}
  >
    "Fold"
  </button>
}

view Gauge(name: Str, reading: Str, is_urgent: Bool, children: view()) {
  <div class="gauge" class.urgent={is_urgent} data-name={name}>
    <dt>{name}</dt>
    <dd>{reading}<span class="track">children()</span></dd>
  </div>
}

view Bar(percent: F64) {
  <i class="bar" style.width="{percent.round()}%"></i>
}

// The needle is in the middle when the comet is still, and the middle two fifths are safe.
view SpinGauge() {
  live dizziness = game.shave.dizziness()

  <Gauge
    name="Spin"
    reading={words.day_length(game.shave.turning_speed())}
    is_urgent={@dizziness.abs() > 1.0}
  >
    <i class="limits"></i>
    <i class="needle" style.left="{(50.0 + 20.0 * @dizziness).clamp(0.0, 100.0).round()}%"></i>
  </Gauge>
}

view Customer() {
  var remark = words.remark(game.shave)
  live is_even = hair.is_even(game.shave.hair.spin())

  // A remark stays up long enough to be read, unless the red that it may speak of has gone.
  task chat {
    restart on game.phase.name, game.viewing?.jumps

    loop {
      @remark = words.remark(game.shave)
      was_even = @is_even
      _ = await race(() => await sleep(1500ms), () => await until @is_even and not was_even)
    }
  }

  <div class="customer" class.waiting={game.phase is :ready}>
    <canvas
      role="img"
      aria-label="The face of {game.shave.comet.customer.name}"
      on.mount={await keep_portrait(element)}
    ></canvas>
    <p role="status">{@remark}</p>
  </div>
}

fn keep_portrait(canvas: HTMLCanvasElement) {
  pen = canvas.get_context("2d") else return
  loop {
    insets.paint_portrait(pen, game.shave, scenery.picture)
    _ = await Window.next_frame()
  }
}

fn keep_chart(canvas: HTMLCanvasElement) {
  pen = canvas.get_context("2d") else return
  loop {
    if ice.sheet is some(sheet) { insets.paint_chart(pen, game.shave, scenery.picture, sheet) }
    _ = await Window.next_frame()
  }
}
