// Mines, holes and cores that the tests of the rules share.
import random
import ../geology/event { Event }
import ../geology/hills { Hills }
import ../geology/point { meter }
import ./chapter { Chapter, Seed }
import ./core { Core }
import ./expedition { Expedition, given_cores }
import ./generator { generate }
import ./hole { Hole }
import ./mine { Mine }
import ./progress { resume }

pub const ground = Hills { summit: 0, knoll: 0 }

pub fn surveyed(events: [Event]) -> Mine { mine.survey(events, ground) else panic("it's in reach") }

// The seam stops at 200 m, and goes on 30 m lower.
pub const drop = Event.fault(200_00, 0, -30_00)

pub fn dropped() -> Mine { surveyed([drop]) }

pub fn from_surface(x: Int, bearing: Int = 0) -> Hole {
  Hole { rig: :surface, x: x * meter, bearing }
}

// The cores of upright holes from the surface, at these many meters east.
pub fn upright(played: Chapter, seed: Seed, places: [Int]) -> List<Core> {
  holes = places.map(x => from_surface(x))
  resume(generate(played, seed), holes.size, holes).cores[given_cores..].list()
}

// A cliff with this many holes tried at random, from both rigs and at every angle.
pub fn riddled(played: Chapter, seed: Seed, count: Size) -> Expedition {
  var rng = random.new(seed)
  var drilled = Expedition(generate(played, seed), count)
  for _ in 0..count {
    rig: hole.Rig = if rng.below(4) == 0 { :tunnel } else { :surface }
    bearing = rng.below(2 * rig.widest_bearing + 1) - rig.widest_bearing
    _ = drilled.drill(Hole.nearest(drilled.mine.workings, rig, rng.below(400_00), bearing))
  }

  drilled
}
