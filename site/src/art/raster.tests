import ../geology/rock { Rock }

// At this width a pixel is two meters across.
const width = 200

fn pixel(pixels: [u8], x: Int, y: Int) -> List<u8> {
  at = 4 * ((240 - y) / 2 * width + x / 2)
  pixels[at..at + 4].map(byte => byte)
}

fn is_gold(color: [u8]) -> Bool { color[0] > 220 and color[1] > 160 and color[2] < 60 }

test "the seam is painted where the history puts it" {
  pixels = paint([:fault(200_00, 0, -30_00)], width)
  expect is_gold(pixel(pixels, 100, 100)) and not is_gold(pixel(pixels, 300, 100))
  expect is_gold(pixel(pixels, 300, 70)) and not is_gold(pixel(pixels, 100, 70))
}

test "open air is clear, and rock is solid" {
  pixels = paint([:erosion(150_00)], width)
  expect pixel(pixels, 100, 160)[3] == 0
  expect pixel(pixels, 100, 140)[3] == 255
}

test "the last of eight events is painted, and so is the first" {
  slips = List.filled_by(8, i => Event.fault((40 + 40 * i) * meter, 0, -10 * meter))
  pixels = paint(slips, width)
  for i in 0..=8 { expect is_gold(pixel(pixels, 20 + 40 * i, 100 - 10 * i)) }
}

test "no two rocks have the same color" {
  expect Set.of(Rock.all.map(pigment.channels)).size == Rock.all.size
}

test "pebble bed can be told from every rock by color alone, and from redstone even in gray" {
  (red, green, blue) = pigment.channels(:pebbles)
  for rock in Rock.all.filter(rock => rock != :pebbles) {
    other = pigment.channels(rock)
    gaps = [Int(red) - other.0, Int(green) - other.1, Int(blue) - other.2]
    expect gaps.any(gap => gap.abs() >= 30)
    if rock == :redstone { expect gaps.sum() >= 200 }
  }
}

test "any history can be painted" (events: List<Event>) {
  expect paint(events[..min(events.size, 8)], 20).size == 4 * 20 * 12
}
