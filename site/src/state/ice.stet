// The comet's ice is too slow to paint on every frame, so it's kept on a sheet of its own.
import browser
import ../paint/land
import ./game

pub var sheet: HTMLCanvasElement? = none

// Each customer has their own, and a reset of the browser's graphics leaves it blank.
task keep_painted {
  restart on game.chair.shave.comet.customer

  loop {
    @sheet = land.prepare(game.chair.shave.comet.terrain)
    painted = @sheet else return
    _ = await painted.next_contextrestored()
  }
}
