// The knobs by which an event is dragged on the cliff.
//
// An event happened to the rock as it was then. So its knobs are carried through the later events
// to be shown, and the pointer is followed back through them to see what it's asking for.
import ../geology/dial { Dial, turned }
import ../geology/event { Event, plane_x, shaft_x, worn_surface }
import ../geology/point { Point, Slant, cliff_height, cliff_width, degree, meter, rise, wave }
import ../geology/rock { seam_level }

pub type Grip = tilt | crest | trough | place | lean | slip | level

pub data Knob { grip: Grip, at: Point }

// The lines are broken wherever a later fault has cut them.
pub data Guide { lines: List<List<Point>>, knobs: List<Knob> }

const tilt_x = 320 * meter
const fold_level = 150 * meter
const level_x = 110 * meter
const lean_arm = 60 * meter
const slip_arm = 40 * meter
const edge = 8 * meter

// Faults and dikes swing about the height of the face, since that's where one is known to be.
pub fn guide(events: [Event], index: Size, face: Point) -> Guide {
  later = events[index + 1..]
  pivot_y = back_through(later, face).y
  Guide {
    lines: unbroken_pieces(trace(events[index]).map(at => on_through(later, at))),
    knobs: knobs(events[index], pivot_y)
      .map(knob => Knob { ..knob, at: on_through(later, knob.at) }),
  }
}

// A knob that has gone off the cliff is shown at its edge, where it can still be dragged back.
pub fn Knob.shown_at(self) -> Point {
  Point {
    x: @at.x.clamp(edge, cliff_width - edge),
    y: @at.y.clamp(2 * edge, cliff_height - 3 * edge),
  }
}

// What an event becomes when one of its knobs is moved to this point of today's cliff.
pub fn dragged(events: [Event], index: Size, face: Point, grip: Grip, to: Point) -> Event {
  later = events[index + 1..]
  (event, at, pivot_y) = (events[index], back_through(later, to), back_through(later, face).y)
  match (event, grip) {
    (_, :tilt) => turned(event, :angle, angle_of(at.y - seam_level, tilt_x - shaft_x))
    (_, :crest) => turned(turned(event, :crest, at.x), :height, at.y - fold_level)
    (:fold(crest, _, _), :trough) =>
      turned(turned(event, :wavelength, 2 * (at.x - crest).abs()), :height, fold_level - at.y)
    (:fault(_, lean, _) | :dike(_, lean), :place) => passing_through(event, lean, at)
    (:fault(x, lean, _) | :dike(x, lean), :lean) => {
      pivot = on_plane(x, lean, pivot_y)
      swung = Dial.lean.nearest(angle_of(at.x - pivot.x, at.y - pivot.y))
      passing_through(turned(event, :lean, swung), swung, pivot)
    }
    (_, :slip) => turned(event, :throw, at.y - pivot_y)
    (_, :level) => turned(event, :level, at.y)
    else => event
  }
}

fn knobs(event: Event, pivot_y: Int) -> List<Knob> {
  match event {
    :tilt(_) => [knob(:tilt, event.carry(Point { x: tilt_x, y: seam_level }))]
    :fold(crest, height, length) => {
      trough = if crest < cliff_width / 2 { crest + length / 2 } else { crest - length / 2 }
      [
        knob(:crest, Point { x: crest, y: fold_level + height }),
        knob(:trough, Point { x: trough, y: fold_level - height }),
      ]
    }
    :fault(x, lean, throw) =>
      plane_knobs(x, lean, pivot_y) + [knob(:slip, on_plane(x + slip_arm, lean, pivot_y + throw))]
    :dike(x, lean) => plane_knobs(x, lean, pivot_y)
    :erosion(level) | :flood(level) => [knob(:level, Point { x: level_x, y: level })]
  }
}

fn plane_knobs(x: Int, lean: Slant, pivot_y: Int) -> List<Knob> {
  [knob(:place, on_plane(x, lean, pivot_y)), knob(:lean, on_plane(x, lean, pivot_y + lean_arm))]
}

fn knob(grip: Grip, at: Point) -> Knob { Knob { grip, at } }

fn on_plane(x: Int, lean: Slant, y: Int) -> Point { Point { x: plane_x(x, lean, y), y } }

fn passing_through(event: Event, lean: Slant, at: Point) -> Event {
  turned(event, :place, at.x - rise(at.y - seam_level, lean))
}

fn angle_of(across: Int, along: Int) -> Int {
  (F64(across).atan2(F64(along)).to_degrees() * F64(degree)).round().to_int_clamped()
}

// A line that shows the event's shape. It starts and ends off the cliff, in case it's moved later.
fn trace(event: Event) -> List<Point> {
  List.filled_by(300, i => {
    along = (2 * i - 100) * meter
    match event {
      :tilt(_) => event.carry(Point { x: along, y: seam_level })
      :fold(crest, height, length) => Point {
        x: along,
        y: fold_level + wave(along - crest, length, height),
      }
      :fault(x, lean, _) | :dike(x, lean) => on_plane(x, lean, along)
      :erosion(level) => Point { x: along, y: worn_surface(level, along) }
      :flood(level) => Point { x: along, y: level }
    }
  })
}

fn unbroken_pieces(line: [Point]) -> List<List<Point>> {
  var pieces = List<List<Point>>()
  for i, at in line {
    if i == 0 or line[i - 1].distance(at) > 8 * meter { pieces.push([]) }
    pieces[pieces.size - 1].push(at)
  }

  pieces
}

fn on_through(events: [Event], from: Point) -> Point {
  var at = from
  for event in events { at = event.carry(at) }
  at
}

fn back_through(events: [Event], from: Point) -> Point {
  var at = from
  for event in events.reversed() { at = event.source(at) }
  at
}
