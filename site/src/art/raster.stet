// Paints a history by asking `grain_at` about every pixel, so that a picture can't disagree with
// the rules. It's built as Wasm, to keep up with a drag.
import ../geology/event { Event }
import ../geology/history { grain_at }
import ../geology/point { Point, cliff_height, cliff_width, meter }
import ../geology/rock { Grain }
import ./pigment

pub fn height_for(width: Int) -> Int { width * cliff_height / cliff_width }

// Four bytes for each pixel, from the top left. Open air is left clear.
export fn paint(events: List<Event>, width: Size) -> List<u8> {
  claim result.size == 4 * width * height_for(width)
  claim is_painted(result, events, width, width * height_for(width))

  height = height_for(width)
  var pixels = List.filled(4 * width * height, u8(0))
  var row_above = List<Grain?>.filled(width, none)
  for row in 0..height {
    invariant is_painted(pixels, events, width, row * width)
    invariant every i in 4 * row * width..pixels.size { pixels[i] == 0 }

    y = cliff_height - (2 * row + 1) * cliff_height / (2 * height)
    var left: Grain? = none
    for column in 0..width {
      invariant is_painted(pixels, events, width, row * width + column)
      invariant every i in 4 * (row * width + column)..pixels.size { pixels[i] == 0 }

      found = grain_at(events, Point { x: (2 * column + 1) * cliff_width / (2 * width), y })
      if found is some(grain) {
        light = min(edge_light(grain, left), edge_light(grain, row_above[column]))
        put(edit pixels, 4 * (row * width + column), grain, light)
      }

      left = found
      row_above[column] = found
    }
  }

  pixels
}

// Each of the first `count` pixels shows what the whole history leaves at its middle.
spec fn is_painted(pixels: [u8], events: [Event], width: Size, count: Int) -> Bool {
  every i in 0..count {
    shows(
      pixels[4 * i],
      pixels[4 * i + 1],
      pixels[4 * i + 2],
      pixels[4 * i + 3],
      grain_at(events, middle(i % width, i / width, width)),
    )
  }
}

spec fn middle(column: Size, row: Size, width: Size) -> Point {
  Point {
    x: (2 * column + 1) * 400_00 / (2 * width),
    y: 240_00 - (2 * row + 1) * 240_00 / (2 * height_for(width)),
  }
}

// Rock has its own color and pattern, in full light or in the shade of a line.
spec fn shows(red: u8, green: u8, blue: u8, alpha: u8, found: Grain?) -> Bool {
  grain = found else return alpha == 0
  alpha == 255
    and ((red, green, blue) == lit(grain, 100)
      or (red, green, blue) == lit(grain, 55)
      or (red, green, blue) == lit(grain, 22))
}

// A line is drawn where two beds meet, and a darker one where neighbors formed far apart, as they
// did across a fault.
fn edge_light(grain: Grain, neighbor: Grain?) -> Int {
  other = neighbor else return 100
  if grain.origin.squared_distance(other.origin) > 9 * meter * meter { return 22 }
  if grain.rock == other.rock { 100 } else { 55 }
}

fn put(edit pixels: [u8], at: Int, grain: Grain, light: Int) {
  (red, green, blue) = lit(grain, light)
  pixels[at] = red
  pixels[at + 1] = green
  pixels[at + 2] = blue
  pixels[at + 3] = 255
}

fn lit(grain: Grain, light: Int) -> (u8, u8, u8) {
  (red, green, blue) = pigment.channels(grain.rock)
  scale = pigment.brightness(grain) * light
  (scaled(red, scale), scaled(green, scale), scaled(blue, scale))
}

fn scaled(channel: u8, scale: Int) -> u8 { u8(min(Int(channel) * scale / 100_00, 255)) }
