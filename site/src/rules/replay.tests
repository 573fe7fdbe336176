import ./chair { folded, held }
import ./customers { Regular }
import ./geometry { direction }
import ./move { Move }
import ./neck
import ./shave { skimming }

test "a neglected Little Tuft's neck is 47% whole at 50 s, 61% at 45 s and 31% at 55 s" {
  var replay = Replay(held(:tuft, [:up]))
  expect replay.last_tick() / 60 == 65
  for (second, percent) in [(50, 47), (45, 61), (55, 31), (-5, 100), (70, 0)] {
    replay.go_to(second * 60)
    expect neck.percent_sound(replay.shave.damage) == percent
  }
}

test "a replay's blade is folded after each tick that was flown so, and at a folded start" {
  (from, shown) =
    each((105, [false, false, true, true, false]), (0, [true, true, true, true, false]))
  var replay = Replay(folded(from, 360))
  for i, tick in [0, 105, 106, 360, 361] {
    replay.go_to(tick)
    expect replay.is_folded() == shown[i]
  }
}

type Jump = Int where -400 <= it <= 1400

test "after any jumps, a replay is just as the shave was at that moment" (jumps: List<Jump>) {
  set_time_limit(2m)
  var chair = Chair(Regular.tuft.customer()), moments: List<Shave> = [chair.shave]
  for tick in 0..1000 {
    steering = skimming(chair.shave) + direction(F64(tick) / 7.0) * 0.3
    chair.advance(Move(steering, is_folded: tick % 140 < 30))
    moments.push(chair.shave)
  }

  var replay = Replay(chair)
  expect chair.shave.hair.tail.size > 20 and replay.spins == moments[1..].map(it => it.hair.spin())
  for tick in jumps + [299, 300, 301, 300, 299, 1000, 0] {
    replay.go_to(tick)
    expect replay.shave == moments[tick.clamp(0, 1000)]
  }
}

test "the neck cracks beyond the safe spin, either way round, from the first tick to the last" {
  spins = [4_400_001, -4_400_001, 4_400_000, -4_400_000, 0, -9_000_000]
  expect cracking(spins) == [Stretch { from: 0, to: 2 }, Stretch { from: 5, to: 6 }]
  expect cracking([]) == []
}

test "where the master can't save a neglected Little Tuft, an earlier moment is found" {
  replay = Replay(held(:tuft, [:up]))
  for (tick, chance) in [(2400, 2100), (2401, 2100), (2701, 2700), (3600, 3300), (1, 0)] {
    expect replay.last_chance_before(tick) == chance
  }
}
