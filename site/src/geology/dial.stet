// The kinds of event, and the numbers that each one has. The generator and the player set them by
// the same dials, so the real history is always one that the player could enter.
import ./event { Event }
import ./point { cliff_width, degree, meter }

pub table Kind | title: Str | meaning: Str {
  tilt         | "Tilt"     | "Tips all the rock to one side"
  fold         | "Fold"     | "Squeezes the rock into waves"
  fault        | "Fault"    | "Breaks the rock, and slides the east side up or down"
  erosion      | "Erosion"  | "Wears away all the rock above a level"
  flood        | "Flood"    | "Fills open space with pebbles, and then chalk"
  dike         | "Dike"     | "Melts a wall of basalt through the rock"
}

pub table Dial | label: Str   | low: Int     | high: Int   | step: Int {
  angle        | "Angle"      | -15 * degree | 15 * degree | degree / 2
  crest        | "Crest"      | 0            | cliff_width | meter
  height       | "Height"     | 0            | 30 * meter  | meter
  wavelength   | "Wavelength" | 140 * meter  | 400 * meter | 2 * meter
  place        | "Place"      | 0            | cliff_width | meter
  lean         | "Lean"       | -60 * degree | 60 * degree | degree
  throw        | "Slip"       | -70 * meter  | 70 * meter  | meter
  level        | "Level"      | 60 * meter   | 220 * meter | meter
}

pub data Setting { key dial: Dial, value: Int }

// The notch on this dial that's nearest to a value.
pub fn Dial.nearest(self, value: Int) -> Int {
  claim @low <= result <= @high

  (value.clamp(@low, @high) + @step / 2).floor_div(@step) * @step
}

pub fn kind_of(event: Event) -> Kind {
  match event {
    :tilt(_) => :tilt
    :fold(_, _, _) => :fold
    :fault(_, _, _) => :fault
    :erosion(_) => :erosion
    :flood(_) => :flood
    :dike(_, _) => :dike
  }
}

pub fn settings(event: Event) -> List<Setting> {
  match event {
    :tilt(angle) => [at(:angle, angle)]
    :fold(crest, height, length) => [
      at(:crest, crest),
      at(:height, height),
      at(:wavelength, length),
    ]
    :fault(x, lean, throw) => [at(:place, x), at(:lean, lean), at(:throw, throw)]
    :erosion(level) | :flood(level) => [at(:level, level)]
    :dike(x, lean) => [at(:place, x), at(:lean, lean)]
  }
}

fn at(dial: Dial, value: Int) -> Setting { Setting { dial, value } }

// The event with one dial turned. A dial that it doesn't have changes nothing.
pub fn turned(event: Event, dial: Dial, value: Int) -> Event {
  claim kind_of(result) == kind_of(event)

  notch = dial.nearest(value)
  match (event, dial) {
    (:tilt(_), :angle) => :tilt(notch)
    (:fold(_, height, length), :crest) => :fold(notch, height, length)
    (:fold(crest, _, length), :height) => :fold(crest, notch, length)
    (:fold(crest, height, _), :wavelength) => :fold(crest, height, notch)
    (:fault(_, lean, throw), :place) => :fault(notch, lean, throw)
    (:fault(x, _, throw), :lean) => :fault(x, notch, throw)
    (:fault(x, lean, _), :throw) => :fault(x, lean, notch)
    (:erosion(_), :level) => :erosion(notch)
    (:flood(_), :level) => :flood(notch)
    (:dike(_, lean), :place) => :dike(notch, lean)
    (:dike(x, _), :lean) => :dike(x, notch)
    else => event
  }
}
