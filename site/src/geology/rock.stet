// The district's rocks, and the flat pile of beds that every history starts from.
import ./point { Point, meter }

// The old beds come first, from the bottom of the pile up. The last three are left by events.
pub table Rock | title: Str {
  granite      | "Granite"
  slate        | "Slate"
  greensand    | "Greensand"
  redstone     | "Redstone"
  limestone    | "Limestone"
  seam         | "Gold seam"
  shale        | "Shale"
  sandstone    | "Sandstone"
  bluestone    | "Bluestone"
  mudstone     | "Mudstone"
  marl         | "Marl"
  siltstone    | "Siltstone"
  pebbles      | "Pebble bed"
  chalk        | "Chalk"
  basalt       | "Basalt"
}

pub fn Rock.is_old_bed(self) -> Bool { self is not :pebbles | :chalk | :basalt }

// A speck of rock, and where it was when it formed.
pub data Grain { rock: Rock, origin: Point }

pub const seam_level = 100 * meter
pub const seam_thickness = 6 * meter

// The granite goes down for ever, and the siltstone up.
pub fn old_bed_at(y: Int) -> Rock {
  if y < seam_level - seam_thickness / 2 { return bed_below_seam(y) }
  if y < seam_level + seam_thickness / 2 { return :seam }
  bed_above_seam(y)
}

fn bed_below_seam(y: Int) -> Rock {
  if y < 18 * meter { return :granite }
  if y < 40 * meter { return :slate }
  if y < 58 * meter { return :greensand }
  if y < 77 * meter { return :redstone }
  :limestone
}

fn bed_above_seam(y: Int) -> Rock {
  if y < 118 * meter { return :shale }
  if y < 141 * meter { return :sandstone }
  if y < 158 * meter { return :bluestone }
  if y < 180 * meter { return :mudstone }
  if y < 204 * meter { return :marl }
  :siltstone
}
