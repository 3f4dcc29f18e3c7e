import random

// These sizes are those of a canvas 240 pixels wide, which is the least that a phone gives it.
const radius = 12_00

fn words_at(x: Int, y: Int) -> Patch {
  Patch { middle: Point { x, y }, half_width: 30_00, half_height: 11_00 }
}

test "a mark that has room stays where it's wanted" {
  wanted: List<Point> = [Point { x: 100_00, y: 50_00 }, Point { x: 124_00, y: 50_00 }]
  expect arrange(wanted, radius, [words_at(100_00, 6_00)]) == wanted
}

test "six letters find room, though they crowd one spot with three knobs and the scale" (
  seed: u32,
) {
  var rng = random.new(seed)
  crowd = Point { x: [0, 400_00, rng.below(400_00)][seed % 3], y: [0, rng.below(212_00)][seed % 2] }
  near = List.filled_by(9, _ => crowd.moved(rng.below(60_00) - 30_00, rng.below(60_00) - 30_00))
  var taken = List.filled_by(7, i => words_at(50_00 * (i + 1), 6_00))
    + List.filled_by(3, i => words_at(30_00, 50_00 * (i + 1)))
    + near[6..].map(at => words_at(at.x, at.y + 9_00))
    + near[6..].map(at => square(at, radius))

  for at in arrange(near[..6], radius, taken) {
    expect radius <= at.x <= 400_00 - radius and radius <= at.y <= 240_00 - radius
    for other in taken {
      expect at.x + radius <= other.middle.x - other.half_width
        or at.x - radius >= other.middle.x + other.half_width
        or at.y + radius <= other.middle.y - other.half_height
        or at.y - radius >= other.middle.y + other.half_height
    }

    taken.push(square(at, radius))
  }
}
