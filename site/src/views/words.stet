// How lengths and directions are put into words.
import ../geology/point { meter }

pub fn meters(length: Int) -> Text { "{(length + meter / 2).floor_div(meter)} m" }

pub fn side(amount: Int) -> Str {
  if amount < 0 { "west" } else { "east" }
}

pub fn bearing(degrees: Int) -> Text {
  match degrees.abs() {
    0 => "straight down"
    1..=89 => "down, {degrees.abs()}° {side(degrees)}"
    90 => "level, {side(degrees)}"
    180 => "straight up"
    else => "up, {180 - degrees.abs()}° {side(degrees)}"
  }
}

expect [0, -20, 90, 150, -180].map(bearing)
  == ["straight down", "down, 20° west", "level, east", "up, 30° east", "straight up"]
