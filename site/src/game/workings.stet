// What the miners have dug, and where they could dig next. The player can see all of this, so
// nothing here holds the real history.
import ../geology/event { Event, shaft_x }
import ../geology/hills { Hills }
import ../geology/history { grain_at, rock_at }
import ../geology/point { Point, meter }
import ../geology/rock { Rock, seam_level }
import ./path { cell }

// How far the final tunnel can go from the face.
pub const reach = 80 * meter

// The final tunnel ends in a chamber, which forgives a theory that's this far out.
pub const chamber_radius = 3 * meter

// Seam that's this near the old tunnel is the part that the miners already have.
const worked_margin = 8 * meter

// `tunnel` follows the seam east from the foot of the shaft, with a point for each cell.
pub data Workings { hills: Hills, tunnel: List<Point> } where not tunnel.is_empty()

// The end of the old tunnel, where the seam stops.
pub fn Workings.face(self) -> Point { @tunnel[@tunnel.size - 1] }

pub fn Workings.shaft_top(self) -> Point { Point { x: shaft_x, y: @hills.height_at(shaft_x) } }

// The point of the old tunnel that's at x, or else its nearer end.
pub fn Workings.tunnel_at(self, x: Int) -> Point {
  @tunnel[((x - shaft_x) / cell).clamp(0, @tunnel.size - 1)]
}

pub fn Workings.can_reach(self, target: Point) -> Bool {
  // The limit is spelled out here, so that the claims that rest on this don't rest on a helper.
  spec east = target.x - @face().x
  spec up = target.y - @face().y
  claim if result { east * east + up * up <= 80_00 * 80_00 }

  @hills.cover(target) and @face().squared_distance(target) <= reach * reach
}

pub fn Workings.is_lost_seam(self, events: [Event], at: Point) -> Bool {
  rock_at(events, at) == Rock.seam
    and @tunnel_at(at.x).squared_distance(at) > worked_margin * worked_margin
}

// The places within reach where these events put the middle of the lost seam, from west to east.
pub fn Workings.targets(self, events: [Event]) -> List<Point> {
  claim every target in result { @can_reach(target) and @is_lost_seam(events, target) }

  face = @face()
  var found = List<Point>()
  for east in -reach..=reach by meter {
    for up in -reach..=reach by meter {
      at = Point { x: face.x + east, y: face.y + up }
      if @can_reach(at) and is_mid_seam(events, at) and @is_lost_seam(events, at) { found.push(at) }
    }
  }

  found
}

fn is_mid_seam(events: [Event], at: Point) -> Bool {
  grain = grain_at(events, at) else return false
  -meter / 2 <= grain.origin.y - seam_level < meter / 2
}

// Whether a tunnel to this target would meet the lost seam, on its way or in its chamber.
pub fn Workings.strikes(self, events: [Event], target: Point) -> Bool {
  claim if @is_lost_seam(events, target) { result }

  @is_lost_seam(events, target)
    or (path.between(@face(), target) + chamber(target)).any(at => @is_lost_seam(events, at))
}

fn chamber(center: Point) -> List<Point> {
  var cells = List<Point>()
  for east in -chamber_radius..=chamber_radius by cell {
    for up in -chamber_radius..=chamber_radius by cell { cells.push(center.moved(east, up)) }
  }

  cells.filter(at => at.squared_distance(center) <= chamber_radius * chamber_radius)
}
