// A history, replayed one event at a time.
import ../geology/event { Event }

// Step 0 is the flat beds, then there's a step for each event, and the last carves the hills.
pub data Frame { events: List<Event>, step: Size, fraction: F64 }

pub fn Frame.is_last_step(self) -> Bool { @step > @events.size }

// The event that's under way.
pub fn Frame.current(self) -> Event? { @events.get(@step - 1) }

pub fn Frame.finished(self) -> List<Event> { @events[..max(@step - 1, 0)].list() }

// What has happened so far. Rock that's moving has gone only part of its way.
pub fn Frame.so_far(self) -> List<Event> {
  event = @current() else return @finished()
  @finished() + [partly(event, @fraction)]
}

fn partly(event: Event, fraction: F64) -> Event {
  match event {
    :tilt(angle) => :tilt(eased(angle, fraction))
    :fold(crest, height, length) => :fold(crest, eased(height, fraction), length)
    :fault(x, lean, throw) => :fault(x, lean, eased(throw, fraction))
    :erosion(_) | :flood(_) | :dike(_, _) => event
  }
}

fn eased(amount: Int, fraction: F64) -> Int {
  (F64(amount) * fraction * fraction * (3.0 - 2.0 * fraction)).round().to_int_clamped()
}

test "a film goes from flat beds to the whole history" {
  events: List<Event> = [:tilt(10_0), :fault(200_00, 0, -30_00)]
  expect Frame { events, step: 0, fraction: 0.5 }.so_far() == []
  expect Frame { events, step: 2, fraction: 0.5 }.so_far()
    == [:tilt(10_0), :fault(200_00, 0, -15_00)]
  expect Frame { events, step: 2, fraction: 1.0 }.so_far() == events
  expect Frame { events, step: 3, fraction: 0.0 }.so_far() == events
}

test "each step ends on the history up to that event" (events: List<Event>) {
  var frame = Frame { events, step: 0, fraction: 1.0 }
  for step in 0..=events.size {
    frame.step = step
    expect frame.so_far() == events[..step]
  }
}
