// Mines, holes and cores that the tests of the rules share.
import random
import ../geology/event { Event }
import ../geology/hills { Hills }
import ../geology/point { Point, meter }
import ../geology/rock { Rock }
import ./chapter { Chapter, Seed }
import ./core { Core, Sample }
import ./expedition { Expedition, given_cores }
import ./generator { generate }
import ./hole { Hole }
import ./mine { Mine }
import ./progress { resume }

pub const ground = Hills { summit: 0, knoll: 0 }

pub fn surveyed(events: [Event]) -> Mine { mine.survey(events, ground) else panic("it's in reach") }

// The seam stops at 200 m, and goes on 30 m lower.
pub const drop = Event.fault(200_00, 0, -30_00)

pub fn dropped() -> Mine { surveyed([drop]) }

pub fn from_surface(x: Int, bearing: Int = 0) -> Hole {
  Hole { rig: :surface, x: x * meter, bearing }
}

// The cores of upright holes from the surface, at these many meters east.
pub fn upright(played: Chapter, seed: Seed, places: [Int]) -> List<Core> {
  holes = places.map(x => from_surface(x))
  resume(generate(played, seed), played, :usual, holes).cores[given_cores..].list()
}

// A slanted core whose samples flicker at two of its contacts.
pub fn flickering() -> Core {
  resume(generate(:slope, 3), :slope, :usual, [from_surface(200, bearing: -50)]).cores[given_cores]
}

// An upright core with a sample of each of these rocks, half a meter apart.
pub fn stacked(rocks: [Rock]) -> Core {
  Core {
    name: "A",
    samples: List.filled_by(rocks.size, i => Sample {
      at: Point { x: 0, y: 200_00 - 50 * i },
      rock: rocks[i],
    }),
  }
}

pub data Riddled { mine: Mine, cores: List<Core> }

// A cliff with this many holes drilled at random, from both rigs and at every angle. They're cut
// outside any game, so there can be more than a chapter allows.
pub fn riddled(played: Chapter, seed: Seed, count: Size) -> Riddled {
  var rng = random.new(seed)
  found = generate(played, seed)
  var cores = Expedition(found, played, :usual).cores
  for _ in 0..count {
    rig: hole.Rig = if rng.below(4) == 0 { :tunnel } else { :surface }
    bearing = rng.below(2 * rig.widest_bearing + 1) - rig.widest_bearing
    drilled = Hole.nearest(found.workings, rig, rng.below(400_00), bearing)
    cores.push(core.cut("Core", found.events, drilled.route(found.workings)))
  }

  Riddled { mine: found, cores }
}
