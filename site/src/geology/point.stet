// Places in the cliff. Lengths are whole centimeters and angles are whole tenths of a degree, so
// that a history gives exactly the same rock wherever and whenever it's worked out.

pub const meter = 100
pub const degree = 10

pub const cliff_width = 400 * meter
pub const cliff_height = 240 * meter

// x runs east from the cliff's west edge, and y runs up from its foot.
pub data Point { x: Int, y: Int }

pub fn Point.moved(self, east: Int, up: Int) -> Point { Point { x: @x + east, y: @y + up } }

pub fn Point.is_in_cliff(self) -> Bool { 0 <= @x <= cliff_width and 0 <= @y <= cliff_height }

pub fn Point.squared_distance(self, other: Point) -> Int {
  (@x - other.x) * (@x - other.x) + (@y - other.y) * (@y - other.y)
}

pub fn Point.distance(self, other: Point) -> Int {
  F64(@squared_distance(other)).sqrt().round().to_int_clamped()
}

pub type Slant = Int where -60 * degree <= it <= 60 * degree

const unit = 1024
const tangents: List<Size> = List.filled_by(60 * degree + 1, tangent)

fn tangent(angle: Int) -> Size {
  ((F64(angle) / F64(degree)).to_radians().tan() * F64(unit)).round().to_int_clamped()
}

// How far a line at this angle strays sideways over a run of this length.
pub fn rise(run: Int, angle: Slant) -> Int {
  run * (if angle < 0 { -tangents[-angle] } else { tangents[angle] }) / unit
}

// A smooth wave that's `height` at x = 0, and `-height` half a period on either side.
pub fn wave(x: Int, period: Int, height: Int) -> Int {
  require period > 0

  height * (2 * eased(nearness(x, period)) - unit) / unit
}

// This runs from 0 at a trough to `unit` at a crest.
fn nearness(x: Int, period: Int) -> Int { (x.abs() % period * 2 * unit / period - unit).abs() }

fn eased(near: Int) -> Int { near * near / unit * (3 * unit - 2 * near) / unit }

// Over a little more than one of a core's cells, no tilt lifts the rock by more than 30 cm.
pub proof fn tilts_are_gentle(a: i32, b: i32, angle: Slant) {
  require (a - b).abs() <= 70 and angle.abs() <= 15 * degree

  claim (rise(a, angle) - rise(b, angle)).abs() <= 30
}

// And no fold does by more than 5 m.
pub proof fn waves_are_gentle(a: i32, b: i32, period: Int, height: Int) {
  require (a - b).abs() <= 70 and 140 * meter <= period <= 400 * meter and 0 <= height <= 30 * meter

  claim (wave(a, period, height) - wave(b, period, height)).abs() <= 5 * meter

  nearness_is_gentle(a, b, period)
  easing_is_gentle(nearness(a, period), nearness(b, period))
}

proof fn nearness_is_gentle(a: i32, b: i32, period: Int) {
  require (a - b).abs() <= 70 and 140 * meter <= period <= 400 * meter

  claim 0 <= nearness(a, period) <= unit and 0 <= nearness(b, period) <= unit
  claim (nearness(a, period) - nearness(b, period)).abs() <= 12

  spec gap = (a.abs() % period - b.abs() % period).abs()
  prove gap <= 70 or gap >= period - 70
}

proof fn easing_is_gentle(a: Int, b: Int) {
  require 0 <= a <= unit and 0 <= b <= unit and (a - b).abs() <= 12

  claim (eased(a) - eased(b)).abs() <= 80

  if a <= b {
    products_stay_near(a * a / unit, b * b / unit, 3 * unit - 2 * a, 3 * unit - 2 * b)
  } else {
    products_stay_near(b * b / unit, a * a / unit, 3 * unit - 2 * b, 3 * unit - 2 * a)
  }
}

// One factor grows a little while the other shrinks a little.
proof fn products_stay_near(one: Int, grown: Int, other: Int, shrunk: Int) {
  require 0 <= one <= grown <= min(one + 25, unit)
  require 0 <= shrunk <= other <= min(shrunk + 24, 3 * unit)

  claim (one * other - grown * shrunk).abs() <= 75 * unit
}
