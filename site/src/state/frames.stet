// The game's clock, which turns the time between two frames into the shave's ticks.
import ../rules/orbit { tick_seconds }
import ./game
import ./ice
import ./scenery
import ./sound

const farewell_seconds = 4.0

pub fn advance(seconds: F64) {
  scenery.begin_frame(seconds)
  game.fall_if_steered()
  if is_time_passing() { run_ticks(seconds) }
  if game.shave.outcome() is not none { wind_up() }
  scenery.follow(game.phase, game.shave, seconds)
}

fn is_time_passing() -> Bool {
  match game.phase {
    :flying | :farewell => true
    :shop => not scenery.wants_calm()
    :replay(viewing) => viewing.is_running()
    :ready | :paused | :mirror => false
  }
}

// Once the shave is over no tick uses the time up, so it counts the seconds of the farewell.
fn run_ticks(seconds: F64) {
  var since_tick = scenery.picture.since_tick + seconds
  while since_tick >= tick_seconds and game.shave.outcome() is none {
    (cuts, damage) = (game.shave.hair.tail.size, game.shave.damage)
    game.run_tick()
    if game.phase is not :shop { sound.play_tick(game.shave, cuts, damage) }
    since_tick -= tick_seconds
  }

  scenery.set_since_tick(since_tick)
}

fn wind_up() {
  is_farewell_over = scenery.picture.since_tick > farewell_seconds
  match game.phase {
    :flying => game.finish(ice.sheet)
    :farewell | :replay(_) if is_farewell_over => game.show_mirror()
    :shop if is_farewell_over => game.return_to_shop()
    else => return
  }
}
