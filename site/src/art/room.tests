import random
import ../helpers { least_canvas }

// A letter and some words, as large as they are on a canvas of so many pixels.
fn letter_radius(width: Int) -> Int { 12_00 * 240 / width }

fn words_at(width: Int, x: Int, y: Int) -> Patch {
  Patch {
    middle: Point { x, y },
    half_width: 30_00 * 240 / width,
    half_height: 11_00 * 240 / width,
  }
}

test "a mark that has room stays where it's wanted" {
  var cliff = Room { taken: [words_at(240, 100_00, 6_00)] }
  for x in [100_00, 124_00] {
    wanted = square(Point { x, y: 50_00 }, letter_radius(240))
    expect cliff.take_nearest(wanted, region()) == wanted
  }
}

test "six letters find room, though they crowd one spot with three knobs and the scale" (
  seed: u32,
) {
  width = each(least_canvas, 240)
  radius = letter_radius(width)
  var rng = random.new(seed)
  crowd = Point { x: [0, 400_00, rng.below(400_00)][seed % 3], y: [0, rng.below(212_00)][seed % 2] }
  near = List.filled_by(9, _ => crowd.moved(rng.below(60_00) - 30_00, rng.below(60_00) - 30_00))
  var taken = List.filled_by(7, i => words_at(width, 50_00 * (i + 1), 6_00))
    + List.filled_by(3, i => words_at(width, 30_00, 50_00 * (i + 1)))
    + near[6..].map(at => words_at(width, at.x, at.y + 9_00))
    + near[6..].map(at => square(at, radius))

  var cliff = Room { taken }
  for wanted in near[..6] {
    at = cliff.take_nearest(square(wanted, radius), region())?.middle else panic("it has no room")
    expect radius <= at.x <= 400_00 - radius and radius <= at.y <= 240_00 - radius
    for other in taken {
      expect at.x + radius <= other.middle.x - other.half_width
        or at.x - radius >= other.middle.x + other.half_width
        or at.y + radius <= other.middle.y - other.half_height
        or at.y - radius >= other.middle.y + other.half_height
    }

    taken.push(square(at, radius))
  }
}
