// What the player has done at one mine. It holds only their choices, and `resume` puts those
// through the rules again to get the cores.
import json { Json }
import ../geology/point { Point }
import ./expedition { Ending, Expedition }
import ./hole { Hole }
import ./mine { Mine }
import ./theory { Steps }

// `target` is where the final tunnel went.
pub data Progress { holes: List<Hole> = [], steps: Steps = [], target: Point? = none }

pub Progress is Json

// Anything that the rules wouldn't have allowed is left out.
pub fn resume(mine: Mine, allowance: Size, holes: [Hole], ending: Ending? = none) -> Expedition {
  var resumed = Expedition(mine, allowance)
  for hole in holes { _ = resumed.drill(hole) }
  if ending is some(dug) { _ = resumed.dig(dug.theory, dug.target) }
  resumed
}
