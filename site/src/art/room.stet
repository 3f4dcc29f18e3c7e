// Finding room on the cliff for marks that mustn't cover anything.
import ../geology/point { Point, cliff_height, cliff_width }

// A rectangle that reaches this far from its middle each way.
pub data Patch { middle: Point, half_width: Int, half_height: Int }

pub fn square(middle: Point, radius: Int) -> Patch {
  Patch { middle, half_width: radius, half_height: radius }
}

fn Patch.overlaps(self, other: Patch) -> Bool {
  (@middle.x - other.middle.x).abs() < @half_width + other.half_width
    and (@middle.y - other.middle.y).abs() < @half_height + other.half_height
}

fn Patch.is_in_cliff(self) -> Bool {
  @half_width <= @middle.x <= cliff_width - @half_width
    and @half_height <= @middle.y <= cliff_height - @half_height
}

// The ways that a mark can be moved, in halves of its radius, from the shortest up.
const moves: List<(Int, Int)> = List
  .filled_by(41 * 41, i => (i % 41 - 20, 20 - i / 41))
  .sorted_by(((east, up)) => east * east + up * up)

// Puts each mark in turn as near as it can be to where it's wanted, clear of what's taken and of
// the marks before it. Only a canvas far smaller than a phone's has no room, and there it stays
// put.
pub fn arrange(wanted: [Point], radius: Int, take taken: List<Patch>) -> List<Point> {
  var placed = List<Point>()
  for at in wanted {
    spot = nearest_free(at, radius, taken) else at
    placed.push(spot)
    taken.push(square(spot, radius))
  }

  placed
}

fn nearest_free(wanted: Point, radius: Int, taken: [Patch]) -> Point? {
  for (east, up) in moves {
    mark = square(wanted.moved(east * radius / 2, up * radius / 2), radius)
    if mark.is_in_cliff() and not taken.any(other => mark.overlaps(other)) { return mark.middle }
  }

  none
}
