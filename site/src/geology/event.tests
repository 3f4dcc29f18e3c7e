// The events against school trigonometry, in meters and degrees. It shares no helper with the code,
// which uses whole numbers, a table of tangents and a wave that's only close to a cosine.
import math { tau }

// The generator leans toward small numbers, so this spreads them over the cliff.
fn spot(seed: u16) -> Point {
  Point { x: Int(seed) * 7919 % 400_01, y: Int(seed) * 4099 % 240_01 }
}

fn meters(length: Int) -> F64 { F64(length) / 100.0 }

fn slope(angle: Int) -> F64 { (F64(angle) / 10.0).to_radians().tan() }

fn east_of_plane(place: Int, lean: Int, at: Point) -> F64 {
  meters(at.x) - meters(place) - (meters(at.y) - 100.0) * slope(lean)
}

fn cosine(x: Int, period: Int) -> F64 { (tau * F64(x) / F64(period)).cos() }

fn is_near(length: Int, expected: F64, slack: F64) -> Bool {
  (meters(length) - expected).abs() <= slack
}

const stone = Grain { rock: :slate, origin: Point { x: 0, y: 0 } }

test "a tilt lifts rock by the tangent of its angle" (angle: TiltAngle, seed: u16) {
  at = spot(seed)
  lift = Event.tilt(angle).carry(at).y - at.y
  expect is_near(lift, (meters(at.x) - 40.0) * slope(angle), 0.2)
}

test "a fold lifts rock by a wave that peaks at its crest" (
  crest: Easting,
  height: FoldHeight,
  length: Wavelength,
  seed: u16,
) {
  at = spot(seed)
  lift = Event.fold(crest, height, length).carry(at).y - at.y
  expected = meters(height) * (cosine(at.x - crest, length) - cosine(40_00 - crest, length))
  expect is_near(lift, expected, 0.02 + 0.05 * meters(height))
}

test "a fault slides what's east of its plane, at the angle of its lean" (
  place: Easting,
  lean: Slant,
  throw: Throw,
  seed: u16,
) {
  at = spot(seed)
  to = Event.fault(place, lean, throw).carry(at)
  if east_of_plane(place, lean, at) < -0.1 { expect to == at }
  if east_of_plane(place, lean, at) > 0.1 {
    expect to.y - at.y == throw and is_near(to.x - at.x, meters(throw) * slope(lean), 0.06)
  }
}

test "a dike is 10 m across, and leans as a fault does" (place: Easting, lean: Slant, seed: u16) {
  y = spot(seed).y
  for x in 0..=400_00 by 50 {
    at = Point { x, y }
    left = Event.dike(place, lean).alter(stone, at)
    if east_of_plane(place, lean, at).abs() < 4.9 { expect left?.rock == :basalt }
    if east_of_plane(place, lean, at).abs() > 5.1 { expect left == stone }
  }
}

test "erosion leaves ground that's within a meter and a half of its level" (level: Level, x: u16) {
  expect Event.erosion(level).alter(stone, Point { x, y: level - 1_50 }) == stone
  expect Event.erosion(level).alter(stone, Point { x, y: level + 1_51 }) is none
}
