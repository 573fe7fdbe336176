import random

test "a comet has a solid neck, open sky round it, and caves that can be flown through" {
  var rng = random.new(each(1..5))
  terrain = Terrain(edit rng, 3)
  for x in -150..=150 by 50 {
    expect terrain.clearance(point(F64(x), anatomy.neck_y)) < 0.0
  }

  for row in 0..rows {
    expect min(terrain.at_node(0, row), terrain.at_node(columns - 1, row)) > 30.0
  }

  for column in 0..columns {
    expect min(terrain.at_node(column, 0), terrain.at_node(column, rows - 1)) > 30.0
  }

  expect terrain.caves.size == 3
  for cave in terrain.caves {
    expect cave.path.all(at => terrain.clearance(at) > 40.0)
    expect cave.holds(cave.chamber) and not cave.holds(cave.path[0])

    // The chamber has a roof.
    expect terrain.room(cave.chamber, anatomy.up(cave.chamber), 300) < 120.0
  }
}
