// What the miners have dug, and where they could dig next. The player can see all of this, so
// nothing here holds the real history.
import ../geology/event { Event, shaft_x }
import ../geology/hills { Hills }
import ../geology/history { grain_at, rock_at }
import ../geology/point { Point, meter }
import ../geology/rock { Rock, seam_level }
import ./difficulty { Difficulty }
import ./path { cell }

// The final tunnel ends in a chamber, which forgives a theory that's this far out.
pub const chamber_radius = 3 * meter

// Seam that's this near the old tunnel is the part that the miners already have.
const worked_margin = 8 * meter

// `tunnel` follows the seam east from the foot of the shaft, with a point for each cell.
pub data Workings { hills: Hills, tunnel: List<Point> } where not tunnel.is_empty()

// The end of the old tunnel, where the seam stops.
pub fn Workings.face(self) -> Point { @tunnel[@tunnel.size - 1] }

pub fn Workings.shaft_top(self) -> Point { Point { x: shaft_x, y: @hills.height_at(shaft_x) } }

// The point of the old tunnel that's at x, or else its nearer end.
pub fn Workings.tunnel_at(self, x: Int) -> Point {
  claim @tunnel.has(result)

  @tunnel[((x - shaft_x) / cell).clamp(0, @tunnel.size - 1)]
}

// The claims measure with this and spell out their limits, so that they share no slip with the
// code.
pub spec fn is_within(limit: Int, a: Point, b: Point) -> Bool {
  (a.x - b.x) * (a.x - b.x) + (a.y - b.y) * (a.y - b.y) <= limit * limit
}

pub fn Workings.can_reach(self, target: Point, difficulty: Difficulty) -> Bool {
  spec is_underground =
    0 <= target.x <= 400_00 and 0 <= target.y <= 240_00 and target.y <= @hills.height_at(target.x)
  spec limit = if difficulty == :hard { 50_00 } else { 80_00 }
  claim result == (is_underground and is_within(limit, @tunnel[@tunnel.size - 1], target))

  @hills.cover(target) and @face().squared_distance(target) <= difficulty.reach * difficulty.reach
}

// Lost seam is any gold that's clear of the old tunnel, in reach or not.
pub fn Workings.is_lost_seam(self, events: [Event], at: Point) -> Bool {
  claim result == (rock_at(events, at) == Rock.seam and not is_within(8_00, @tunnel_at(at.x), at))

  rock_at(events, at) == Rock.seam
    and @tunnel_at(at.x).squared_distance(at) > worked_margin * worked_margin
}

// The places that a game's tunnel can be aimed at, on this theory.
pub fn Workings.targets(self, theory: [Event], difficulty: Difficulty) -> List<Point> {
  claim every target in result {
    @can_reach(target, difficulty) and @is_lost_seam(theory, target)
  }

  claim every at in @usual_targets(theory) { result.has(at) == @can_reach(at, difficulty) }

  @usual_targets(theory).filter(at => @can_reach(at, difficulty))
}

// A usual game's targets: the places within its tunnel's reach where these events put the middle of
// the lost seam, from west to east.
pub fn Workings.usual_targets(self, events: [Event]) -> List<Point> {
  claim every at in result { @can_reach(at, :usual) and @is_lost_seam(events, at) }

  (face, reach) = (@face(), Difficulty.usual.reach)
  var found = List<Point>()
  for east in -reach..=reach by meter {
    for up in -reach..=reach by meter {
      at = Point { x: face.x + east, y: face.y + up }
      if @can_reach(at, :usual) and is_mid_seam(events, at) and @is_lost_seam(events, at) {
        found.push(at)
      }
    }
  }

  found
}

fn is_mid_seam(events: [Event], at: Point) -> Bool {
  grain = grain_at(events, at) else return false
  -meter / 2 <= grain.origin.y - seam_level < meter / 2
}

// A chamber is tried every half meter, out to 3 m from its center.
pub spec fn is_in_chamber(center: Point, at: Point) -> Bool {
  claim if result {
    (at.x - center.x).abs() <= 3_00 and (at.y - center.y).abs() <= 3_00
  }

  is_within(3_00, center, at) and is_on_grid(center, at)
}

spec fn is_on_grid(center: Point, at: Point) -> Bool {
  (at.x - center.x) % 50 == 0 and (at.y - center.y) % 50 == 0
}

pub fn chamber(center: Point) -> List<Point> {
  claim every at in result { is_in_chamber(center, at) }
  claim every at: Point {
    if is_in_chamber(center, at) { result.has(at) }
  }

  span = chamber_radius / cell
  var cells = List<Point>()
  for east in -span..span + 1 {
    invariant every at in cells { is_on_grid(center, at) }

    for up in -span..span + 1 {
      invariant every at: Point {
        if is_in_chamber(center, at)
            and (at.x < center.x + east * cell
              or (at.x == center.x + east * cell and at.y < center.y + up * cell)) {
          cells.has(at)
        }
      }

      cells.push(center.moved(east * cell, up * cell))
    }
  }

  cells.filter(at => at.squared_distance(center) <= chamber_radius * chamber_radius)
}
