// The player's theory is a list of steps, oldest first. A step keeps its id as it's moved about.
import ../geology/dial { Dial, Kind }
import ../geology/event { Event }
import ../geology/point { Point, degree, meter }

pub const most_steps = 8

pub data Step { key id: Int, event: Event }

pub type Steps = List<Step>
  where it.size <= most_steps and Set.of(it.map(step => step.id)).size == it.size

pub fn events_of(steps: [Step]) -> List<Event> { steps.map(step => step.event) }

pub fn unused_id(steps: [Step]) -> Int { (steps.map(step => step.id).max() else 0) + 1 }

// A first guess that does enough to be seen. A new fault goes through the end of the tunnel.
pub fn first_guess(kind: Kind, face: Point) -> Event {
  match kind {
    :tilt => :tilt(3 * degree)
    :fold => :fold(140 * meter, 8 * meter, 260 * meter)
    :fault => :fault(Dial.place.nearest(face.x), 0, -15 * meter)
    :erosion => :erosion(150 * meter)
    :flood => :flood(165 * meter)
    :dike => :dike(280 * meter, 0)
  }
}

// Explains why a step can't do what the player probably meant, where it stands in the list.
pub fn caution(events: [Event], index: Size) -> Str? {
  match events[index] {
    :flood(_) if not is_left_open(events[..index]) =>
      "There's no open space to fill yet. Put erosion before this."
    :erosion(_) if not events[index..].any(event => event is :flood(_)) =>
      "This leaves open air under the hills. Put a flood after it."
    else => none
  }
}

fn is_left_open(events: [Event]) -> Bool {
  events.last_where(event => event is :erosion(_) | :flood(_)) is some(:erosion(_))
}

test "erosion and floods are cautioned until they come in that order" {
  (wear, bury) = (Event.erosion(150_00), Event.flood(160_00))
  expect caution([wear, bury], 0) is none and caution([wear, bury], 1) is none
  expect caution([bury, wear], 0) is not none and caution([bury, wear], 1) is not none
  expect caution([wear, bury, bury], 2) is not none
}
