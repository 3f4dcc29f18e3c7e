// What the player has done at one mine. It holds only their choices, and `resume` puts those
// through the rules again to get the cores.
import json { Json }
import ../geology/point { Point }
import ./chapter { Chapter }
import ./difficulty { Difficulty }
import ./expedition { Ending, Expedition, are_allowed }
import ./hole { Hole }
import ./mine { Mine }
import ./theory { Steps, events_of }
import ./workings { is_within }

// `target` is where the final tunnel went. `is_hard` counts once there's a hole or a tunnel.
pub data Progress {
  holes: List<Hole> = [],
  steps: Steps = [],
  target: Point? = none,
  is_hard: Bool = false,
}

pub Progress is Json

pub fn Progress.ending(self) -> Ending? {
  Ending { theory: events_of(@steps), target: try @target }
}

// The first hole or tunnel fixes whether a game is hard.
pub fn Progress.fixed_as(self) -> Difficulty? {
  claim (result is none) == (@holes.is_empty() and @target is none)
  claim if result is some(fixed) { (fixed == :hard) == @is_hard }

  if @holes.is_empty() and @target is none { return none }
  if @is_hard { :hard } else { :usual }
}

// Until then it's whichever was asked for. But it's never hard where that couldn't be won.
pub fn Progress.difficulty(self, mine: Mine, asked: Difficulty) -> Difficulty {
  claim mine.suits(result)
  claim (result == :hard) == ((@fixed_as() else asked) == :hard and mine.suits(:hard))

  wanted = @fixed_as() else asked
  if mine.suits(wanted) { wanted } else { :usual }
}

// A move that rests on the theory names the one that the player was looking at.
pub type Move = drill(Hole) | revise(seen: Steps, changed: Steps) | dig(Ending)

// Makes a move if the rules allow it. They're asked of this progress, and not of what the page is
// showing, since a tab may have missed what another one saved.
pub fn Progress.play(
  edit self,
  mine: Mine,
  chapter: Chapter,
  asked: Difficulty,
  move: Move,
) -> Bool {
  spec before = (old self).resumed(mine, chapter, asked)

  // A move that's refused changes nothing, and after the tunnel they all are.
  claim if before.ending is not none or not result { identical(self, old self) }
  claim result == match move {
    :drill(hole) => before.can_drill(hole)
    :revise(seen, _) => before.ending is none and seen == old @steps
    :dig(plan) => before.can_dig(plan.theory, plan.target) and plan.theory == events_of(old @steps)
  }

  // No theory is lost unseen, and the tunnel is judged on the very one that it was planned on.
  claim @steps == old @steps or (move is :revise(seen, _) and seen == old @steps)
  claim if result and move is :dig(plan) { @ending() == plan }

  // One that's made does just what it says, and leaves a game that `resume` brings back whole.
  claim if result {
    @holes == (if move is :drill(hole) { before.holes + [hole] } else { before.holes })
      and @steps == (if move is :revise(_, changed) { changed } else { old @steps })
      and @target == (if move is :dig(plan) { some(plan.target) } else { none })
  }

  claim if result { are_allowed(@holes, before.allowance, mine.workings) }
  claim if result and @ending() is some(dug) { dug.is_allowed(mine.workings, before.difficulty) }

  // A hole or a tunnel fixes the game as it was played, and no later move changes that.
  spec is_begun = move is not :revise(_, _) or not before.holes.is_empty()
  claim if result {
    @fixed_as() == if is_begun { some(before.difficulty) } else { none }
  }

  // Whatever was asked for, a game that's saved as hard has no more than a hard one allows.
  claim if result and @is_hard {
    @holes.size < chapter.holes
      and if @target is some(end) { is_within(50_00, mine.workings.face(), end) }
  }

  var played = @resumed(mine, chapter, asked)
  prove if move is :drill(hole) { played.can_drill(hole) == before.can_drill(hole) }
  is_allowed = match move {
    :drill(hole) => played.drill(hole)
    :revise(seen, _) => played.ending is none and seen == @steps
    :dig(plan) => plan.theory == events_of(@steps) and played.dig(plan.theory, plan.target)
  }

  if not is_allowed { return false }
  if move is :revise(_, changed) { @steps = changed }

  // What `resume` left out goes for good, or a new theory might bring a refused tunnel to life.
  @holes = played.holes
  @target = played.ending?.target
  @is_hard = played.difficulty == :hard
  true
}

// All that `resumed` depends on. That leaves out the theory, until a tunnel has been dug on it.
pub fn Progress.fieldwork(self) -> Progress {
  claim result.holes == @holes and result.ending() == @ending() and result.fixed_as() == @fixed_as()

  if @target is none { Progress { ..self, steps: [] } } else { self }
}

// The game as it stands, which is both what the page shows and what a move is judged by.
pub fn Progress.resumed(self, mine: Mine, chapter: Chapter, asked: Difficulty) -> Expedition {
  claim identical(result.mine, mine) and result.difficulty == @difficulty(mine, asked)
  claim result.allowance == chapter.holes - (if result.difficulty == :hard { 1 } else { 0 })

  resume(mine, chapter, @difficulty(mine, asked), @holes, ending: @ending())
}

// Anything that the rules wouldn't have allowed is left out.
pub fn resume(
  mine: Mine,
  chapter: Chapter,
  difficulty: Difficulty,
  holes: [Hole],
  ending: Ending? = none,
) -> Expedition {
  require mine.suits(difficulty)

  spec allowance = difficulty.allowance(chapter)
  claim identical(result.mine, mine) and result.allowance == allowance
  claim result.difficulty == difficulty

  // A fair game comes back whole, and no hole is made up.
  claim if are_allowed(holes, allowance, mine.workings) { result.holes == holes }
  claim every hole in result.holes { holes.has(hole) }
  claim result.ending
    == if ending is some(dug) and dug.is_allowed(mine.workings, difficulty) { ending } else { none }

  var resumed = Expedition(mine, chapter, difficulty)
  for hole in holes { _ = resumed.drill(hole) }
  if ending is some(dug) { _ = resumed.dig(dug.theory, dug.target) }
  resumed
}
