// What the player has done at one mine. It holds only their choices, and `resume` puts those
// through the rules again to get the cores.
import json { Json }
import ../geology/point { Point }
import ./expedition { Ending, Expedition, are_allowed }
import ./hole { Hole }
import ./mine { Mine }
import ./theory { Steps }

// `target` is where the final tunnel went.
pub data Progress { holes: List<Hole> = [], steps: Steps = [], target: Point? = none }

pub Progress is Json

// Anything that the rules wouldn't have allowed is left out.
pub fn resume(mine: Mine, allowance: Size, holes: [Hole], ending: Ending? = none) -> Expedition {
  claim identical(result.mine, mine) and result.allowance == allowance

  // A fair game comes back whole, and no hole is made up.
  claim if are_allowed(holes, allowance, mine.workings) { result.holes == holes }
  claim every hole in result.holes { holes.has(hole) }
  claim result.ending
    == if ending is some(dug) and dug.is_allowed(mine.workings) { ending } else { none }

  var resumed = Expedition(mine, allowance)
  for hole in holes { _ = resumed.drill(hole) }
  if ending is some(dug) { _ = resumed.dig(dug.theory, dug.target) }
  resumed
}
