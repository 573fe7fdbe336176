import random

test "the painted outline is closed, and lies on the ground that the razor meets" {
  var rng = random.new(each(1..4))
  ground = Terrain(edit rng, 3)
  loops = at_depth(ground, 0)
  expect loops.sum(path => path.size) > 600
  for path in loops {
    for i, at in path {
      expect ground.clearance(at).abs() < 0.01
      expect (path[(i + 1) % path.size] - at).length() < 17.0
    }
  }
}
