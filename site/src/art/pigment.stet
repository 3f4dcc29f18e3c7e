// How each rock looks. Every one has a pattern as well as a color, after the symbols on geologists'
// maps. A pattern is fixed to where the grain formed, so it tilts, bends and breaks with the rock.
import ../geology/point { Point }
import ../geology/rock { Grain, Rock }

pub type Pattern = bricks | dots | dashes | cobbles | crosses | flecks | glitter

table pattern_of(rock: Rock) -> Pattern {
  :limestone or :bluestone or :chalk    => :bricks
  :greensand or :redstone or :sandstone => :dots
  :slate or :shale or :mudstone or :marl or :siltstone => :dashes
  :pebbles                              => :cobbles
  :granite                              => :crosses
  :basalt                               => :flecks
  :seam                                 => :glitter
}

table color_of(rock: Rock) -> u32 {
  :granite   => 0xc98f94
  :slate     => 0x56617a
  :greensand => 0x7f9f68
  :redstone  => 0xb5573c
  :limestone => 0xa9c6cc
  :seam      => 0xffc21a
  :shale     => 0x544d52
  :sandstone => 0xd99a62
  :bluestone => 0x5f8fab
  :mudstone  => 0x8a5670
  :marl      => 0x9fb5a0
  :siltstone => 0xa8876a
  :pebbles   => 0xb3a6d4
  :chalk     => 0xefe8d6
  :basalt    => 0x25302e
}

// A rock's red, green and blue.
pub fn channels(rock: Rock) -> (u8, u8, u8) {
  color = color_of(rock)
  (u8.wrap(color >> 16), u8.wrap(color >> 8), u8.wrap(color))
}

// How bright a grain is, in hundredths of its rock's color.
pub fn brightness(grain: Grain) -> Int {
  // Patterns are laid out from a corner that's far below and west of any rock, to keep signs out.
  (x, y) = (grain.origin.x + 200_000, grain.origin.y + 200_000)
  100 + laminae(y) + match pattern_of(grain.rock) {
    :bricks => bricks(x, y)
    :dots => if is_in_spot(x, y, 230, 190, 34) { -24 } else { 0 }
    :dashes => dashes(x, y)
    :cobbles => cobbles(x, y)
    :crosses => crosses(x, y)
    :flecks => if is_in_spot(x, y, 200, 200, 34) { 110 } else { 0 }
    :glitter => if is_in_spot(x, y, 260, 200, 45) { 75 } else { 0 }
  }
}

// Faint stripes of lighter and darker sediment, within a bed.
fn laminae(y: Int) -> Int { noise(0, y / 70) % 7 + noise(1, y / 310) % 9 - 7 }

fn bricks(x: Int, y: Int) -> Int {
  course = y / 400
  along = x + noise(2, course) * 4
  if y % 400 < 36 or along % 1100 < 36 { return -20 }
  noise(along / 1100, course) % 7 - 3
}

fn dashes(x: Int, y: Int) -> Int {
  row = y / 190
  along = x + noise(3, row) * 4
  if y % 190 < 34 and along % 900 < 300 + noise(along / 900, row) * 2 { -22 } else { 0 }
}

fn cobbles(x: Int, y: Int) -> Int {
  along = x + noise(4, y / 300) * 2
  if is_in_spot(along, y, 380, 300, 95) { return 12 + noise(along / 380, y / 300) % 40 }
  if is_in_spot(along, y, 380, 300, 125) { -25 } else { -4 }
}

fn crosses(x: Int, y: Int) -> Int {
  across = ((x + y / 600 * 350) % 700 - 350).abs()
  up = (y % 600 - 300).abs()
  if min(across, up) < 20 and max(across, up) < 110 { -30 } else { 0 }
}

// The plane is cut into tiles, each with a spot somewhere near its middle.
fn is_in_spot(x: Int, y: Int, width: Int, height: Int, radius: Int) -> Bool {
  (column, row) = (x / width, y / height)
  spot = Point {
    x: width / 2 + (noise(column, row) - 128) * width / 900,
    y: height / 2 + (noise(row, column) - 128) * height / 1400,
  }

  spot.squared_distance(Point { x: x % width, y: y % height }) < radius * radius
}

// A number from 0 to 255 that looks random.
fn noise(a: Int, b: Int) -> Int {
  mixed = (u32.wrap(a) *% 0x9e3779b1) ^ (u32.wrap(b) *% 0x85ebca77)
  Int(((mixed ^ (mixed >> 15)) *% 0xc2b2ae3d) >> 24)
}
