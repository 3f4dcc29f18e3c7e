// Cores for the tests of logs, contacts and ties.
import random
import ./chapter { Chapter, Seed }
import ./core { Core }
import ./expedition { Expedition, given_cores }
import ./generator { generate }
import ./hole { Hole }
import ./progress { resume }

// The cores of upright holes from the surface, at these many meters east.
pub fn upright(played: Chapter, seed: Seed, places: [Int]) -> List<Core> {
  holes = places.map(x => Hole { rig: :surface, x: x * 100, bearing: 0 })
  resume(generate(played, seed), holes.size, holes).cores[given_cores..].list()
}

// A cliff with this many holes tried at random, from both rigs and at every angle.
pub fn riddled(played: Chapter, seed: Seed, count: Size) -> Expedition {
  var rng = random.new(seed)
  var drilled = Expedition(generate(played, seed), count)
  for _ in 0..count {
    rig: hole.Rig = if rng.below(4) == 0 { :tunnel } else { :surface }
    bearing = rng.below(2 * rig.widest_bearing + 1) - rig.widest_bearing
    _ = drilled.drill(Hole.nearest(drilled.mine.workings, rig, rng.below(400_00), bearing))
  }

  drilled
}
