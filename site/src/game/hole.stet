// A borehole: where the rig stands, which way it points, and how far it gets.
import ../geology/event { Easting, shaft_x }
import ../geology/point { Point, cliff_width, meter }
import ./path
import ./workings { Workings }

// The rig that fits in the tunnel is small, but it can point any way.
pub table Rig | title: Str | range: Int  | widest_bearing: Int {
  surface     | "Surface"  | 180 * meter | 60
  tunnel      | "Tunnel"   | 60 * meter  | 180
}

// Whole degrees from straight down, and positive toward the east.
pub type Bearing = Int where -180 <= it <= 180

pub data Hole { rig: Rig, x: Easting, bearing: Bearing }

// The most westerly and easterly places where this rig can stand.
pub fn Rig.span(self, workings: Workings) -> (Int, Int) {
  match self {
    :surface => (5 * meter, cliff_width - 5 * meter)
    :tunnel => (shaft_x, workings.face().x / meter * meter)
  }
}

// The hole that's nearest to a wish, out of those that the rig can drill.
pub fn Hole.nearest(workings: Workings, rig: Rig, x: Int, bearing: Int) -> Hole {
  (west, east) = rig.span(workings)
  Hole {
    rig,
    x: (x.clamp(west, east) + meter / 2) / meter * meter,
    bearing: bearing.clamp(-rig.widest_bearing, rig.widest_bearing),
  }
}

pub fn Hole.is_possible(self, workings: Workings) -> Bool {
  self == Hole.nearest(workings, @rig, @x, @bearing)
}

pub fn Hole.aimed_at(self, workings: Workings, target: Point) -> Hole {
  collar = @collar(workings)
  bearing = F64(target.x - collar.x).atan2(F64(collar.y - target.y)).to_degrees()
  Hole.nearest(workings, @rig, @x, bearing.round().to_int_clamped())
}

// The point where the hole starts.
pub fn Hole.collar(self, workings: Workings) -> Point {
  match @rig {
    :surface => Point { x: @x, y: workings.hills.height_at(@x) }
    :tunnel => workings.tunnel_at(@x)
  }
}

// The point where it ends, which is short of the rig's range if it would leave the cliff.
pub fn Hole.tip(self, workings: Workings) -> Point {
  claim result == @collar(workings) or workings.hills.cover(result)

  collar = @collar(workings)
  angle = F64(@bearing).to_radians()
  var tip = collar
  for depth in meter..=@rig.range by meter {
    next = Point {
      x: collar.x + (F64(depth) * angle.sin()).round().to_int_clamped(),
      y: collar.y - (F64(depth) * angle.cos()).round().to_int_clamped(),
    }

    if not workings.hills.cover(next) { break }
    tip = next
  }

  tip
}

// The cells that it passes through. Two settings of the rig can give the same ones, as 180°
// and -180° do.
pub fn Hole.route(self, workings: Workings) -> List<Point> {
  path.between(@collar(workings), @tip(workings))
}
