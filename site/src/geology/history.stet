// A history is a list of events, oldest first. Everything that the page says about rock, whether
// it's real or the player's theory, comes from `grain_at`.
import ./event { Event, plane_x, worn_surface }
import ./point { Point }
import ./rock { Grain, Rock, old_bed_at }

// What's at a point once these events have happened. It follows the point back to the old beds,
// and then lets each event act in turn on what the ones before it left.
pub fn grain_at(events: [Event], at: Point) -> Grain? {
  claim result == outcome(events, at)

  latest = events.last() else return Grain { rock: old_bed_at(at.y), origin: at }
  latest.alter(grain_at(events[..events.size - 1], latest.source(at)), at)
}

pub fn rock_at(events: [Event], at: Point) -> Rock? { grain_at(events, at)?.rock }

// Whether a fault has ever slipped between the rock that's now at these two points.
pub fn is_faulted_between(events: [Event], here: Point, there: Point) -> Bool {
  var a = here, b = there
  for event in events.reversed() {
    if event is :fault(x, lean, _)
        and (a.x > plane_x(x, lean, a.y)) != (b.x > plane_x(x, lean, b.y)) {
      return true
    }

    (a, b) = (event.source(a), event.source(b))
  }

  false
}

// The prover can't look inside recursive code, so this says what `grain_at` means.
spec fn outcome(events: [Event], at: Point) -> Grain? {
  if events.is_empty() { return Grain { rock: old_bed_at(at.y), origin: at } }
  latest = events[events.size - 1]
  latest.alter(outcome(events[..events.size - 1], latest.source(at)), at)
}

// Each event in a history acts on just the rock that the events listed before it have left.
pub proof fn events_apply_in_order(events: [Event], step: Size, at: Point) {
  require step < events.size

  spec event = events[step]
  spec before = grain_at(events[..step], at)
  spec after = grain_at(events[..step + 1], event.carry(at))

  // Movement carries rock whole, and carries nothing where there was nothing.
  claim if event is :tilt(_) | :fold(_, _, _) | :fault(_, _, _) { after == before }

  // Erosion takes what's above its surface, and nothing else.
  claim if event is :erosion(level) {
    if at.y > worn_surface(level, at.x) { after is none } else { after == before }
  }

  // A flood leaves older rock alone, and fills the rest with fresh beds that nothing has moved.
  claim if event is :flood(level) {
    rock: Rock = if at.y < level { :pebbles } else { :chalk }
    if before is none { after == Grain { rock, origin: at } } else { after == before }
  }

  // A dike needs rock to cut through, and turns just what's within 5 m of its plane to basalt.
  claim if event is :dike(x, lean) {
    is_cut = before is not none and (at.x - plane_x(x, lean, at.y)).abs() <= 5_00
    if is_cut { after == Grain { rock: :basalt, origin: at } } else { after == before }
  }

  // No event makes gold.
  claim if after?.rock == Rock.seam { after == before }
}
