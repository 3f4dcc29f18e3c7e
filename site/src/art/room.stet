// Finding room on the cliff for rectangles that mustn't overlap. lettering.stet places words by it.
import ../geology/point { Point, cliff_height, cliff_width }

// A rectangle that reaches this far from its middle each way.
pub data Patch { middle: Point, half_width: Int, half_height: Int }

pub fn square(middle: Point, radius: Int) -> Patch {
  Patch { middle, half_width: radius, half_height: radius }
}

// The part of the cliff that's between these limits.
pub fn region(west: Int = 0, east: Int = cliff_width, low: Int = 0) -> Patch {
  Patch {
    middle: Point { x: (west + east) / 2, y: (low + cliff_height) / 2 },
    half_width: (east - west) / 2,
    half_height: (cliff_height - low) / 2,
  }
}

fn Patch.overlaps(self, other: Patch) -> Bool {
  (@middle.x - other.middle.x).abs() < @half_width + other.half_width
    and (@middle.y - other.middle.y).abs() < @half_height + other.half_height
}

fn Patch.is_within(self, other: Patch) -> Bool {
  (@middle.x - other.middle.x).abs() + @half_width <= other.half_width
    and (@middle.y - other.middle.y).abs() + @half_height <= other.half_height
}

// Moves it only as far as that takes. If it's too large, it's centered.
pub fn Patch.pushed_within(self, other: Patch) -> Patch {
  across = max(other.half_width - @half_width, 0)
  up = max(other.half_height - @half_height, 0)
  middle = Point {
    x: @middle.x.clamp(other.middle.x - across, other.middle.x + across),
    y: @middle.y.clamp(other.middle.y - up, other.middle.y + up),
  }

  Patch { ..self, middle }
}

// A mark looks this many steps each way, and a step is a quarter of its own height. With 20, a few
// cliffs left "old tunnel" no room among the knobs on the smallest canvas. With 30, none of 72,000
// did.
const most_steps = 30
const steps_across = 2 * most_steps + 1

// Every move of up to that many steps east and up, from the shortest to the longest.
const moves: List<(Int, Int)> = List
  .filled_by(
    steps_across * steps_across,
    i => (i % steps_across - most_steps, most_steps - i / steps_across),
  )
  .sorted_by(((east, up)) => east * east + up * up)

// The cliff, as it fills up with marks.
pub data Room { taken: List<Patch> = [] }

// Takes the free patch within `bounds` that's nearest to the one that's wanted, if there is one.
pub fn Room.take_nearest(edit self, wanted: Patch, bounds: Patch) -> Patch? {
  for (east, up) in moves {
    middle = wanted.middle.moved(east * wanted.half_height / 2, up * wanted.half_height / 2)
    mark = Patch { ..wanted, middle }
    if mark.is_within(bounds) and not @taken.any(other => mark.overlaps(other)) {
      @taken.push(mark)
      return mark
    }
  }

  none
}
