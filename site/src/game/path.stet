// The route of a borehole or a tunnel, as a chain of small square cells. Every route uses the same
// grid and never steps diagonally, so two that cross can't slip past each other: they share a cell.
import ../geology/point { Point }

pub const cell = 50

pub fn snap(at: Point) -> Point {
  claim (result.x - at.x).abs() <= 25 and (result.y - at.y).abs() <= 25

  Point { x: cell * cell_of(at.x), y: cell * cell_of(at.y) }
}

fn cell_of(length: Int) -> Int { (length + cell / 2).floor_div(cell) }

spec fn are_neighbors(a: Point, b: Point) -> Bool { (a.x - b.x).abs() + (a.y - b.y).abs() == cell }

// Cells of the grid, each beside the one before.
pub spec fn is_chain(cells: [Point]) -> Bool {
  cells.all(at => at.x % 50 == 0 and at.y % 50 == 0)
    and every i in 1..cells.size { are_neighbors(cells[i - 1], cells[i]) }
}

// The line from start to end passes through this cell's square, or touches its corner.
spec fn is_on_line(at: Point, start: Point, end: Point) -> Bool {
  (width, height) = ((end.x - start.x).abs(), (end.y - start.y).abs())
  min(start.x, end.x) <= at.x <= max(start.x, end.x)
    and min(start.y, end.y) <= at.y <= max(start.y, end.y)
    and is_near_diagonal((at.x - start.x).abs(), (at.y - start.y).abs(), width, height)
}

spec fn is_near_diagonal(x: Int, y: Int, width: Int, height: Int) -> Bool {
  opaque
  2 * (x * height - y * width).abs() <= cell * (width + height)
}

// A step toward the side by which the diagonal leaves a cell stays near it.
proof fn steps_stay_near(x: Int, y: Int, width: Int, height: Int) {
  require 0 <= x <= width and 0 <= y <= height and is_near_diagonal(x, y, width, height)

  spec leaves_sideways = (2 * x + cell) * height < (2 * y + cell) * width
  claim if x + cell <= width and (y == height or leaves_sideways) {
    is_near_diagonal(x + cell, y, width, height)
  }

  claim if y + cell <= height and (x == width or not leaves_sideways) {
    is_near_diagonal(x, y + cell, width, height)
  }
}

// The cells along a straight line, from one end to the other.
pub fn between(from: Point, to: Point) -> List<Point> {
  claim result.first() == snap(from) and result.last() == snap(to)
  claim every place in result { is_on_line(place, snap(from), snap(to)) }
  claim is_chain(result)

  (start, end) = (snap(from), snap(to))
  (width, height) = ((end.x - start.x).abs(), (end.y - start.y).abs())
  var at = start
  var cells: List<Point> = [start]
  while at != end {
    invariant at.x % 50 == 0 and at.y % 50 == 0

    proof steps_stay_near((at.x - start.x).abs(), (at.y - start.y).abs(), width, height)

    // It steps whichever way the line leaves this cell first.
    across = (2 * (at.x - start.x).abs() + cell) * height
    along = (2 * (at.y - start.y).abs() + cell) * width
    if at.y == end.y or (at.x != end.x and across < along) {
      at.x += step_toward(at.x, end.x)
    } else {
      at.y += step_toward(at.y, end.y)
    }

    cells.push(at)
  }

  cells
}

fn step_toward(from: Int, to: Int) -> Int {
  if from < to { cell } else { -cell }
}
