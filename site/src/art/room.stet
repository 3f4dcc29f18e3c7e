// Finding room on the cliff for marks that mustn't cover anything.
import ../geology/point { Point, cliff_height, cliff_width }

// A rectangle that reaches this far from its middle each way.
pub data Patch { middle: Point, half_width: Int, half_height: Int }

pub fn square(middle: Point, radius: Int) -> Patch {
  Patch { middle, half_width: radius, half_height: radius }
}

// The part of the cliff that's between these limits.
pub fn region(west: Int = 0, east: Int = cliff_width, low: Int = 0) -> Patch {
  Patch {
    middle: Point { x: (west + east) / 2, y: (low + cliff_height) / 2 },
    half_width: (east - west) / 2,
    half_height: (cliff_height - low) / 2,
  }
}

fn Patch.overlaps(self, other: Patch) -> Bool {
  (@middle.x - other.middle.x).abs() < @half_width + other.half_width
    and (@middle.y - other.middle.y).abs() < @half_height + other.half_height
}

fn Patch.is_within(self, other: Patch) -> Bool {
  (@middle.x - other.middle.x).abs() + @half_width <= other.half_width
    and (@middle.y - other.middle.y).abs() + @half_height <= other.half_height
}

// Moves it only as far as that takes. If it's too large, it's centered.
pub fn Patch.pushed_within(self, other: Patch) -> Patch {
  across = max(other.half_width - @half_width, 0)
  up = max(other.half_height - @half_height, 0)
  middle = Point {
    x: @middle.x.clamp(other.middle.x - across, other.middle.x + across),
    y: @middle.y.clamp(other.middle.y - up, other.middle.y + up),
  }

  Patch { ..self, middle }
}

// The ways that a mark can be moved, in quarters of its height, from the shortest up.
const moves: List<(Int, Int)> = List
  .filled_by(61 * 61, i => (i % 61 - 30, 30 - i / 61))
  .sorted_by(((east, up)) => east * east + up * up)

// Puts each mark in turn as near as it can be to where it's wanted, clear of what's taken and of
// the marks before it. Only a canvas far smaller than a phone's has no room, and there it stays
// put.
pub fn arrange(wanted: [Point], radius: Int, take taken: List<Patch>) -> List<Point> {
  var placed = List<Point>()
  for at in wanted {
    spot = nearest_free(square(at, radius), region(), taken)?.middle else at
    placed.push(spot)
    taken.push(square(spot, radius))
  }

  placed
}

pub fn nearest_free(wanted: Patch, bounds: Patch, taken: [Patch]) -> Patch? {
  for (east, up) in moves {
    middle = wanted.middle.moved(east * wanted.half_height / 2, up * wanted.half_height / 2)
    mark = Patch { ..wanted, middle }
    if mark.is_within(bounds) and not taken.any(other => mark.overlaps(other)) { return mark }
  }

  none
}
