// Places in the cliff. Lengths are whole centimeters and angles are whole tenths of a degree, so
// that a history gives exactly the same rock wherever and whenever it's worked out.

pub const meter = 100
pub const degree = 10

pub const cliff_width = 400 * meter
pub const cliff_height = 240 * meter

// x runs east from the cliff's west edge, and y runs up from its foot.
pub data Point { x: Int, y: Int }

pub fn Point.moved(self, east: Int, up: Int) -> Point { Point { x: @x + east, y: @y + up } }

pub fn Point.is_in_cliff(self) -> Bool { 0 <= @x <= cliff_width and 0 <= @y <= cliff_height }

pub fn Point.squared_distance(self, other: Point) -> Int {
  (@x - other.x) * (@x - other.x) + (@y - other.y) * (@y - other.y)
}

pub fn Point.distance(self, other: Point) -> Int {
  F64(@squared_distance(other)).sqrt().round().to_int_clamped()
}

pub type Slant = Int where -60 * degree <= it <= 60 * degree

const unit = 1024
const tangents: List<Size> = List.filled_by(60 * degree + 1, tangent)

fn tangent(angle: Int) -> Size {
  ((F64(angle) / F64(degree)).to_radians().tan() * F64(unit)).round().to_int_clamped()
}

// How far a line at this angle strays sideways over a run of this length.
pub fn rise(run: Int, angle: Slant) -> Int {
  run * (if angle < 0 { -tangents[-angle] } else { tangents[angle] }) / unit
}

// A smooth wave that's `height` at x = 0, and `-height` half a period on either side.
pub fn wave(x: Int, period: Int, height: Int) -> Int {
  require period > 0

  nearness = (x.abs() % period * 2 * unit / period - unit).abs()
  eased = nearness * nearness / unit * (3 * unit - 2 * nearness) / unit
  height * (2 * eased - unit) / unit
}
