fn at(x: Int, y: Int) -> Point { Point { x, y } }

expect between(at(10, -20), at(0, 0)) == [at(0, 0)]
expect between(at(0, 100), at(0, 0)) == [at(0, 100), at(0, 50), at(0, 0)]
expect between(at(0, 0), at(100, -50)) == [at(0, 0), at(50, 0), at(50, -50), at(100, -50)]

test "a path strays less than a cell from its line" (x: i16, y: i16) {
  end = snap(at(x, y))
  length = end.distance(at(0, 0))
  for place in between(at(0, 0), end) {
    expect (place.x * end.y - place.y * end.x).abs() <= cell * length
  }
}

test "a path from west to east shares a cell with one from top to bottom" (
  west: u8,
  east: u8,
  top: u8,
  bottom: u8,
) {
  across = between(at(0, Int(west) * 10), at(2550, Int(east) * 10))
  down = between(at(Int(top) * 10, 2550), at(Int(bottom) * 10, 0))
  expect across.any(place => down.has(place))
}

// Positive if c is to the left of the line from a to b, and negative if it's to the right.
fn side(a: Point, b: Point, c: Point) -> Int {
  (b.x - a.x) * (c.y - a.y) - (b.y - a.y) * (c.x - a.x)
}

test "in a small grid, every two lines that cross share a cell, even at the shallowest angle" {
  grid = List.filled_by(25, i => at(i % 5 * cell, i / 5 * cell))
  lines = grid.flat_map(from => grid.map(to => (from, to, between(from, to))))
  for (a, b, first) in lines {
    for (c, d, second) in lines {
      if side(a, b, c) * side(a, b, d) < 0 and side(c, d, a) * side(c, d, b) <= 0 {
        expect first.any(place => second.has(place))
      }
    }
  }
}
