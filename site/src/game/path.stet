// The route of a borehole or a tunnel, as a chain of small square cells. Every route uses the same
// grid and never steps diagonally, so two that cross can't slip past each other: they share a cell.
import ../geology/point { Point }

pub const cell = 50

pub fn snap(at: Point) -> Point { Point { x: cell * cell_of(at.x), y: cell * cell_of(at.y) } }

fn cell_of(length: Int) -> Int { (length + cell / 2).floor_div(cell) }

spec fn are_neighbors(a: Point, b: Point) -> Bool { (a.x - b.x).abs() + (a.y - b.y).abs() == cell }

// The cells along a straight line, from one end to the other.
pub fn between(from: Point, to: Point) -> List<Point> {
  claim result.first() == snap(from) and result.last() == snap(to)
  claim every i in 1..result.size { are_neighbors(result[i - 1], result[i]) }

  (start, end) = (snap(from), snap(to))
  (width, height) = ((end.x - start.x).abs(), (end.y - start.y).abs())
  var at = start
  var cells: List<Point> = [start]
  while at != end {
    // It steps whichever way the line leaves this cell first.
    across = (2 * (at.x - start.x).abs() + cell) * height
    along = (2 * (at.y - start.y).abs() + cell) * width
    if at.y == end.y or (at.x != end.x and across < along) {
      at.x += step_toward(at.x, end.x)
    } else {
      at.y += step_toward(at.y, end.y)
    }

    cells.push(at)
  }

  cells
}

fn step_toward(from: Int, to: Int) -> Int {
  if from < to { cell } else { -cell }
}
