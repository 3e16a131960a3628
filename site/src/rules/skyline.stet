// Finds the outline of a drawing, as seen against the sky.
//
// The lines are inked onto a grid, and a walk follows the edge of the ink from the sea on the left
// to the sea on the right. It never sees what the ink encloses, so that all becomes ice, and
// however the lines cross, the outline doesn't.
import ./line { Line, simplified }
import ./plane { Bounds, Point, distance_to_segment, point }

// Even a single line is ice this thick on each side.
pub const pen_radius = 4.0

const spacing = 2.0
const margin = pen_radius + 2.0 * spacing

// Row 0 of the grid lies on the sea, and the rows count upward.
data Node { column: Int, row: Int }

// `ink` says how far inside the ink each node is, and is negative outside it.
type Grid { left: F64, columns: Int, rows: Int, ink: List<F64> }

// The outline from its left foot to its right one. It's empty if no line reaches the sea.
pub fn skyline(lines: [Line]) -> Line {
  var grid = Grid(Bounds.around_all(lines).grown(margin))
  for line in lines {
    var from = line.first() else continue
    for to in line {
      grid.add_ink(from, to)
      from = to
    }
  }

  edge = grid.walk_edge()
  first_dry = edge.find_where(spot => spot.y < 0.0) else return []
  last_dry = edge.find_last_where(spot => spot.y < 0.0) else return []
  simplified(edge[first_dry - 1..last_dry + 2], 0.3)
}

fn steps_in(length: F64) -> Int { (length / spacing).ceil().to_int_clamped(0, 100_000) }

fn Grid.new(bounds: Bounds) -> Grid {
  columns = steps_in(bounds.size().x) + 1
  rows = steps_in(-bounds.low.y) + 2
  Grid { left: bounds.low.x, columns, rows, ink: List.filled(columns * rows, -spacing) }
}

fn Grid.spot(self, node: Node) -> Point {
  point(@left + F64(node.column) * spacing, 0.0 - F64(node.row) * spacing)
}

fn Grid.add_ink(edit self, from: Point, to: Point) {
  reach = Bounds.around([from, to]).grown(pen_radius + spacing)
  for row in steps_in(-reach.high.y)..steps_in(-reach.low.y) {
    for column in steps_in(reach.low.x - @left)..steps_in(reach.high.x - @left) {
      ink = pen_radius - distance_to_segment(@spot(Node { column, row }), from, to)
      at = row * @columns + column
      @ink[at] = max(@ink[at], ink)
    }
  }
}

// The sea counts as solid, so that the walk follows it wherever there's no ink.
fn Grid.solidity(self, node: Node) -> F64 {
  ink = @ink[node.row * @columns + node.column]
  if node.row == 0 { max(ink, 0.0) } else { ink }
}

// This is marching squares. The walk straddles the edge, with one foot on a solid node and the
// other on an open one beside it, and it moves whichever feet it must to keep that so.
fn Grid.walk_edge(self) -> Line {
  var solid = Node { column: 0, row: 0 }, open = Node { column: 0, row: 1 }
  var edge = Line()
  while solid.column < @columns - 1 {
    share = @solidity(solid) / (@solidity(solid) - @solidity(open))
    edge.push(@spot(solid).mix(@spot(open), share))

    (across, up) = (open.row - solid.row, solid.column - open.column)
    past_solid = Node { column: solid.column + across, row: solid.row + up }
    past_open = Node { column: open.column + across, row: open.row + up }
    if @solidity(past_open) >= 0.0 {
      solid = past_open
    } else if @solidity(past_solid) >= 0.0 {
      solid = past_solid
      open = past_open
    } else {
      open = past_solid
    }
  }

  edge
}
