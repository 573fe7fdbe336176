// Finds the lines along which the ice has a given depth, by marching squares.
import ../rules/geometry { Point }
import ../rules/terrain { Terrain }

type Node = (Int, Int)

// A side of a grid square that the line crosses.
data Crossing { inside: Node, outside: Node }

// Each contour is a closed loop. Those at a depth of 0 are the comet's outline.
pub fn at_depth(ground: Terrain, depth: F64) -> List<List<Point>> {
  var links = Map<Crossing, Crossing>()
  for row in 1..terrain.rows {
    for column in 1..terrain.columns { link_square(edit links, ground, depth, column, row) }
  }

  var loops = List<List<Point>>()
  for start in links.keys() {
    var path = List<Point>(), crossing = start
    while links.swap_remove(crossing) is some(next) {
      path.push(locate(crossing, ground, depth))
      crossing = next
    }

    if path.size > 5 { loops.push(path) }
  }

  loops
}

// Going round the square, joins each crossing into the ice to the next crossing out of it.
fn link_square(
  edit links: Map<Crossing, Crossing>,
  ground: Terrain,
  depth: F64,
  column: Int,
  row: Int,
) {
  if (ground.at_node(column, row) + depth).abs() > 4.0 * terrain.spacing { return }

  corners = [(column - 1, row - 1), (column, row - 1), (column, row), (column - 1, row)]
  is_ice = corners.map(((x, y)) => ground.at_node(x, y) < -depth)
  for first in 0..4 {
    if is_ice[first] or not is_ice[(first + 1) % 4] { continue }
    var last = (first + 1) % 4
    while is_ice[(last + 1) % 4] { last = (last + 1) % 4 }
    entry = Crossing { inside: corners[(first + 1) % 4], outside: corners[first] }
    links[entry] = Crossing { inside: corners[last], outside: corners[(last + 1) % 4] }
  }
}

fn locate(crossing: Crossing, ground: Terrain, depth: F64) -> Point {
  (inside, outside) = (crossing.inside, crossing.outside)
  (low, high) = (ground.at_node(inside.0, inside.1), ground.at_node(outside.0, outside.1))
  share = (-depth - low) / (high - low)
  terrain.node(inside.0, inside.1).mix(terrain.node(outside.0, outside.1), share)
}
