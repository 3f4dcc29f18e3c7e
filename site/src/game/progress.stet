// What the player has done at one mine. It holds only their choices, and `resume` puts those
// through the rules again to get the cores.
import json { Json }
import ../geology/point { Point }
import ./expedition { Ending, Expedition, are_allowed }
import ./hole { Hole }
import ./mine { Mine }
import ./theory { Steps, events_of }

// `target` is where the final tunnel went.
pub data Progress { holes: List<Hole> = [], steps: Steps = [], target: Point? = none }

pub Progress is Json

pub fn Progress.ending(self) -> Ending? {
  Ending { theory: events_of(@steps), target: try @target }
}

pub type Move = drill(Hole) | revise(Steps) | dig(Point)

// Makes a move if the rules allow it. They're asked of this progress, and not of what the page is
// showing, since a tab may have missed what another one saved.
pub fn Progress.play(edit self, mine: Mine, allowance: Size, move: Move) -> Bool {
  spec before = resume(mine, allowance, old @holes, ending: (old self).ending())

  // A move that's refused changes nothing, and after the tunnel they all are.
  claim if before.ending is not none or not result { identical(self, old self) }
  claim result == match move {
    :drill(hole) => before.can_drill(hole)
    :revise(_) => before.ending is none
    :dig(target) => before.can_dig(events_of(old @steps), target)
  }

  // One that's made does just what it says, and leaves a game that `resume` brings back whole.
  claim if result {
    @holes == (if move is :drill(hole) { before.holes + [hole] } else { before.holes })
      and @steps == (if move is :revise(steps) { steps } else { old @steps })
      and @target == (if move is :dig(target) { some(target) } else { none })
  }

  claim if result { are_allowed(@holes, allowance, mine.workings) }
  claim if result and @ending() is some(dug) { dug.is_allowed(mine.workings) }

  var played = resume(mine, allowance, @holes, ending: @ending())
  is_allowed = match move {
    :drill(hole) => played.drill(hole)
    :revise(_) => played.ending is none
    :dig(target) => played.dig(events_of(@steps), target)
  }

  if not is_allowed { return false }
  if move is :revise(steps) { @steps = steps }

  // What `resume` left out goes for good, or a new theory might bring a refused tunnel to life.
  @holes = played.holes
  @target = played.ending?.target
  true
}

// Anything that the rules wouldn't have allowed is left out.
pub fn resume(mine: Mine, allowance: Size, holes: [Hole], ending: Ending? = none) -> Expedition {
  claim identical(result.mine, mine) and result.allowance == allowance

  // A fair game comes back whole, and no hole is made up.
  claim if are_allowed(holes, allowance, mine.workings) { result.holes == holes }
  claim every hole in result.holes { holes.has(hole) }
  claim result.ending
    == if ending is some(dug) and dug.is_allowed(mine.workings) { ending } else { none }

  var resumed = Expedition(mine, allowance)
  for hole in holes { _ = resumed.drill(hole) }
  if ending is some(dug) { _ = resumed.dig(dug.theory, dug.target) }
  resumed
}
