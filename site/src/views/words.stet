// How lengths and directions are put into words.
import ../game/log { Row }
import ../game/tie { Tie }
import ../geology/dial { Setting, settings }
import ../geology/event { Event }
import ../geology/point { Point, degree, meter }
import ../geology/rock { Rock }

pub fn meters(length: Int) -> Text { "{(length + meter / 2).floor_div(meter)} m" }

pub fn tenths(length: Int) -> Text { "{(F64(decimeters(length)) / 10.0).to_fixed(1)} m" }

// This goes by the depths as they're shown, so that a log's figures add up.
pub fn thickness(row: Row) -> Text {
  tenths(10 * (decimeters(row.depth + row.thickness) - decimeters(row.depth)))
}

fn decimeters(length: Int) -> Int { (length + 5).floor_div(10) }

pub fn higher_or_lower(amount: Int) -> Str {
  if amount < 0 { "lower" } else { "higher" }
}

pub fn side(amount: Int) -> Str {
  if amount < 0 { "west" } else { "east" }
}

pub fn bearing(turn: Int) -> Text {
  match turn.abs() {
    0 => "straight down"
    1..=89 => "down, {turn.abs()}° {side(turn)}"
    90 => "level, {side(turn)}"
    180 => "straight up"
    else => "up, {180 - turn.abs()}° {side(turn)}"
  }
}

pub fn reading(setting: Setting) -> Text {
  value = setting.value
  match setting.dial {
    :angle if value == 0 => "level"
    :angle => "east {up_or_down(value)} {degrees(value.abs())}"
    :crest => "crest at {meters(value)}"
    :height => "{meters(2 * value)} tall"
    :wavelength => "{meters(value)} long"
    :place => "at {meters(value)}"
    :lean if value == 0 => "upright"
    :lean => "leans {degrees(value.abs())} {side(value)}"
    :throw if value == 0 => "no slip"
    :throw => "east {up_or_down(value)} {meters(value.abs())}"
    :level => "to {meters(value)}"
  }
}

pub fn offset(from: Point, to: Point) -> Text {
  (east, up) = (to.x - from.x, to.y - from.y)
  "{meters(east.abs())} {side(east)}, {meters(up.abs())} {up_or_down(up)}"
}

pub fn measures(tie: Tie) -> Text {
  height = tenths(tie.rise().abs())
  slope = tie.slope() else return "ends {height} apart in height"
  rise = if tie.rise() == 0 { "level" } else { "{height} {higher_or_lower(tie.rise())}" }
  "east end {rise}, {tenths(tie.run())} east, slope {slope}°"
}

pub fn details(event: Event) -> Text { settings(event).map(reading).join(", ") }

pub fn rock_name(rock: Rock?) -> Text { (rock?.title else "Open air").lower_ascii() }

pub fn rock_names(rocks: [Rock]) -> Text { rocks.map(rock => rock_name(rock)).join(", ") }

fn up_or_down(amount: Int) -> Str {
  if amount < 0 { "down" } else { "up" }
}

fn degrees(angle: Int) -> Text {
  if angle % degree == 0 { "{angle / degree}°" } else { "{angle / degree}.{angle % degree}°" }
}

expect [0, 4, 5, 8_44, 179_96].map(tenths) == ["0.0 m", "0.0 m", "0.1 m", "8.4 m", "180.0 m"]

expect details(:tilt(-5)) == "east down 0.5°"
expect details(:fold(140_00, 8_00, 260_00)) == "crest at 140 m, 16 m tall, 260 m long"
expect details(:fault(211_00, -24_0, 44_00)) == "at 211 m, leans 24° west, east up 44 m"
expect details(:fault(211_00, 0, 0)) == "at 211 m, upright, no slip"

expect [0, -20, 90, 150, -180].map(bearing)
  == ["straight down", "down, 20° west", "level, east", "up, 30° east", "straight up"]
