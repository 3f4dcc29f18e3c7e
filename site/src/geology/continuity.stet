// Why a skipped bed means a fault: nothing else moves rock far enough between two neighboring
// cells to pass over the thinnest bed, which is 6 m thick.
import ./event { Event, plane_x, shaft_x }
import ./history { grain_at }
import ./point { Point, tilts_are_gentle, waves_are_gentle }
import ./rock { old_bed_at }

// One of these events is a fault that slipped between the rock that's now at the two points.
pub spec fn is_broken(events: [Event], a: Point, b: Point) -> Bool {
  if events.is_empty() { return false }
  latest = events[events.size - 1]
  parts(latest, a, b) or is_broken(events[..events.size - 1], latest.source(a), latest.source(b))
}

spec fn parts(event: Event, a: Point, b: Point) -> Bool {
  event is :fault(x, lean, _) and (a.x > plane_x(x, lean, a.y)) != (b.x > plane_x(x, lean, b.y))
}

// The most that an event can lift a point above its neighbor, without parting them.
pub spec fn shear(event: Event) -> Int {
  match event {
    :tilt(_) => 30
    :fold(_, _, _) => 5_00
    else => 0
  }
}

// The points are side by side, and near enough to the cliff, with room to drift for this many
// events.
spec fn are_abreast(a: Point, b: Point, steps: Int) -> Bool {
  limit = 10_000_00 - 1_000_00 * steps
  (a.x - b.x).abs() <= 70 - 3 * steps and a.x.abs() <= limit and b.x.abs() <= limit
}

proof fn one_event_shears_gently(event: Event, a: Point, b: Point, steps: Int) {
  require steps >= 1 and are_abreast(a, b, steps) and not parts(event, a, b)

  claim are_abreast(event.source(a), event.source(b), steps - 1)
  claim (event.source(a).y - event.source(b).y).abs() <= (a.y - b.y).abs() + shear(event)

  match event {
    :tilt(angle) => tilts_are_gentle(i32(a.x - shaft_x), i32(b.x - shaft_x), angle)
    :fold(crest, height, length) =>
      waves_are_gentle(i32(a.x - crest), i32(b.x - crest), length, height)
    else => {}
  }
}

// Old beds that are side by side, with no fault between them, were laid down at nearly one level.
pub proof fn unbroken_beds_formed_together(events: [Event], a: Point, b: Point) {
  require are_abreast(a, b, events.size)

  claim if grain_at(events, a) is some(here) and grain_at(events, b) is some(there) {
    if here.rock.is_old_bed() and there.rock.is_old_bed() and not is_broken(events, a, b) {
      here.rock == old_bed_at(here.origin.y)
        and there.rock == old_bed_at(there.origin.y)
        and (here.origin.y - there.origin.y).abs() <= (a.y - b.y).abs() + events.sum(shear)
    }
  }

  if events.last() is some(latest) and not parts(latest, a, b) {
    one_event_shears_gently(latest, a, b, events.size)
    unbroken_beds_formed_together(events[..events.size - 1], latest.source(a), latest.source(b))
  }
}
