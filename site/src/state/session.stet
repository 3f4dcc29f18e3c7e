// The mine that's open, and what has been done there.
import ../game/chapter { Chapter }
import ../game/expedition { Ending }
import ../game/generator
import ../game/hole { Hole }
import ../game/progress { Progress, resume }
import ../game/theory { Step }
import ../geology/event { Event }
import ../geology/point { Point }

pub var chapter = Chapter.wall
var done = Progress {}

pub live mine = generator.generate(@chapter, @chapter.first_seed)
pub live workings = @mine.workings
pub live steps = @done.steps
pub live expedition = resume(@mine, @chapter.holes, @done.holes, ending: @done.ending)
pub live is_over = @expedition.ending is not none

pub fn record_hole(hole: Hole) { @done.holes.push(hole) }

pub fn record_steps(steps: List<Step>) {
  if not @is_over { @done.steps = steps }
}

// Returns false if the miners won't dig it.
pub fn record_tunnel(theory: List<Event>, target: Point) -> Bool {
  if not @expedition.can_dig(theory, target) { return false }
  @done.ending = Ending { theory, target }
  true
}
