// Paints a history by asking `grain_at` about every pixel, so that a picture can't disagree with
// the rules. It's built as Wasm, to keep up with a drag.
import ../geology/event { Event }
import ../geology/history { grain_at }
import ../geology/point { Point, cliff_height, cliff_width, meter }
import ../geology/rock { Grain }
import ./pigment

pub fn height_for(width: Int) -> Int { width * cliff_height / cliff_width }

// Four bytes for each pixel, from the top left. Open air is left clear.
export fn paint(events: List<Event>, width: Size) -> List<u8> {
  height = height_for(width)
  var pixels = List.filled(4 * width * height, u8(0))
  var row_above = List<Grain?>.filled(width, none)
  for row in 0..height {
    y = cliff_height - (2 * row + 1) * cliff_height / (2 * height)
    var left: Grain? = none
    for column in 0..width {
      found = grain_at(events, Point { x: (2 * column + 1) * cliff_width / (2 * width), y })
      if found is some(grain) {
        light = min(edge_light(grain, left), edge_light(grain, row_above[column]))
        put(edit pixels, 4 * (row * width + column), grain, light)
      }

      left = found
      row_above[column] = found
    }
  }

  pixels
}

// A line is drawn where two beds meet, and a darker one where neighbors formed far apart, as they
// did across a fault.
fn edge_light(grain: Grain, neighbor: Grain?) -> Int {
  other = neighbor else return 100
  if grain.origin.squared_distance(other.origin) > 9 * meter * meter { return 22 }
  if grain.rock == other.rock { 100 } else { 55 }
}

fn put(edit pixels: [u8], at: Int, grain: Grain, light: Int) {
  (red, green, blue) = pigment.channels(grain.rock)
  scale = pigment.brightness(grain) * light
  pixels[at] = scaled(red, scale)
  pixels[at + 1] = scaled(green, scale)
  pixels[at + 2] = scaled(blue, scale)
  pixels[at + 3] = 255
}

fn scaled(channel: u8, scale: Int) -> u8 { u8(min(Int(channel) * scale / 100_00, 255)) }
