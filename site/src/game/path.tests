// Unlike other tests, these give their points in centimeters.
fn spot(x: Int, y: Int) -> Point { Point { x, y } }

expect between(spot(10, -20), spot(0, 0)) == [spot(0, 0)]
expect between(spot(0, 100), spot(0, 0)) == [spot(0, 100), spot(0, 50), spot(0, 0)]

expect between(spot(0, 0), spot(100, -50))
  == [spot(0, 0), spot(50, 0), spot(50, -50), spot(100, -50)]

test "a path strays less than a cell from its line" (x: i16, y: i16) {
  end = snap(spot(x, y))
  length = end.distance(spot(0, 0))
  for place in between(spot(0, 0), end) {
    expect (place.x * end.y - place.y * end.x).abs() <= cell * length
  }
}

test "a path from west to east shares a cell with one from top to bottom" (
  west: u8,
  east: u8,
  top: u8,
  bottom: u8,
) {
  across = between(spot(0, Int(west) * 10), spot(2550, Int(east) * 10))
  down = between(spot(Int(top) * 10, 2550), spot(Int(bottom) * 10, 0))
  expect across.any(place => down.has(place))
}

// Positive if c is to the left of the line from a to b, and negative if it's to the right.
fn side(a: Point, b: Point, c: Point) -> Int {
  (b.x - a.x) * (c.y - a.y) - (b.y - a.y) * (c.x - a.x)
}

test "in a small grid, every two lines that cross share a cell, even at the shallowest angle" {
  grid = List.filled_by(25, i => spot(i % 5 * cell, i / 5 * cell))
  lines = grid.flat_map(from => grid.map(to => (from, to, between(from, to))))
  for (a, b, first) in lines {
    for (c, d, second) in lines {
      if side(a, b, c) * side(a, b, d) < 0 and side(c, d, a) * side(c, d, b) <= 0 {
        expect first.any(place => second.has(place))
      }
    }
  }
}
