// The things that can happen to rock. An event either moves the rock that's there, or changes it
// where it lies.
import ./point { Point, Slant, cliff_width, degree, meter, rise, wave }
import ./rock { Grain, seam_level }

// Tilts and folds turn about the miners' shaft, and a fault moves only its east side. Movement is
// relative, so this loses nothing, and the rock that the player knows best stays put.
pub const shaft_x = 40 * meter

pub const dike_width = 10 * meter

pub type Easting = Int where 0 <= it <= cliff_width
pub type Level = Int where 60 * meter <= it <= 220 * meter
pub type TiltAngle = Int where -15 * degree <= it <= 15 * degree
pub type FoldHeight = Int where 0 <= it <= 30 * meter
pub type Wavelength = Int where 140 * meter <= it <= 400 * meter
pub type Throw = Int where -70 * meter <= it <= 70 * meter

// A fault or a dike crosses the seam's first level at x, and its top leans east if `lean` is
// positive. A positive `angle` or `throw` raises the east.
pub type Event =
  | tilt(angle: TiltAngle)
  | fold(crest: Easting, height: FoldHeight, wavelength: Wavelength)
  | fault(x: Easting, lean: Slant, throw: Throw)
  | erosion(level: Level)
  | flood(level: Level)
  | dike(x: Easting, lean: Slant)

// Where a fault's or a dike's plane is at the height y.
pub fn plane_x(x: Int, lean: Slant, y: Int) -> Int { x + rise(y - seam_level, lean) }

// Erosion leaves a surface that's nearly level.
pub fn worn_surface(level: Int, x: Int) -> Int { level + wave(x, 53 * meter, 3 * meter / 2) }

// Where this event takes the rock that's at a point.
pub fn Event.carry(self, from: Point) -> Point { @shift(from, 1) }

// Where the rock that's at a point was before this event.
pub fn Event.source(self, at: Point) -> Point { @shift(at, -1) }

fn Event.shift(self, at: Point, direction: Int) -> Point {
  match self {
    :tilt(angle) => Point { x: at.x, y: at.y + direction * rise(at.x - shaft_x, angle) }
    :fold(crest, height, wavelength) => {
      lift = wave(at.x - crest, wavelength, height) - wave(shaft_x - crest, wavelength, height)
      Point { x: at.x, y: at.y + direction * lift }
    }
    :fault(x, lean, throw) => {
      east_of_plane = at.x - plane_x(x, lean, at.y)
      if east_of_plane <= 0 { return at }
      y = at.y + direction * throw
      Point { x: plane_x(x, lean, y) + east_of_plane, y }
    }
    :erosion(_) | :flood(_) | :dike(_, _) => at
  }
}

// What this event leaves at a point, given what it found there. None is open air.
pub fn Event.alter(self, found: Grain?, at: Point) -> Grain? {
  match self {
    :erosion(level) if at.y > worn_surface(level, at.x) => none
    :flood(level) if found is none => sediment(level, at)
    :dike(x, lean) if found is not none => intrusion(x, lean, at) else found
    else => found
  }
}

// A flood fills all open space, with pebbles up to its level and chalk above.
fn sediment(level: Int, at: Point) -> Grain {
  Grain { rock: if at.y < level { :pebbles } else { :chalk }, origin: at }
}

fn intrusion(x: Int, lean: Slant, at: Point) -> Grain? {
  if (at.x - plane_x(x, lean, at.y)).abs() > dike_width / 2 { return none }
  Grain { rock: :basalt, origin: at }
}

// Moving rock never loses any, doubles any or opens a gap: each point has just one source.
pub proof fn movement_is_reversible(event: Event, at: Point) {
  claim event.source(event.carry(at)) == at
  claim event.carry(event.source(at)) == at
}

// A plane crosses the seam's first level at its place. Above that, it's never on the side that it
// leans away from, and below it's never on the other.
pub proof fn planes_lean_as_told(x: Easting, lean: Slant, y: i32) {
  spec east = plane_x(x, lean, y) - x
  claim if y == 100_00 or lean == 0 { east == 0 }
  claim if (y > 100_00) == (lean > 0) { east >= 0 } else { east <= 0 }
}

// Rock goes the way that the words on the page say.
pub proof fn rock_moves_as_told(event: Event, x: i32, y: i32) {
  spec from = Point { x, y }
  spec to = event.carry(from)

  // Tilts and folds move rock straight up or down, and not at all at the shaft.
  claim if event is :tilt(_) | :fold(_, _, _) {
    to.x == x and if x == 40_00 { to.y == y }
  }

  claim if event is :tilt(angle) {
    if (x > 40_00) == (angle > 0) { to.y >= y } else { to.y <= y }
  }

  // A fault leaves its west side alone, and slides the east along its plane by just its slip.
  claim if event is :fault(place, lean, throw) {
    gap = x - plane_x(place, lean, y)
    if gap > 0 {
      to.y == y + throw and to.x - plane_x(place, lean, to.y) == gap
    } else {
      to == from
    }
  }

  claim if event is :erosion(_) | :flood(_) | :dike(_, _) { to == from }
}
