// The mine that's open, and what has been done there.
import ../game/chapter { Chapter }
import ../game/generator
import ../game/hole { Hole }
import ../game/progress { Progress, resume }
import ../game/theory { Step }

pub var chapter = Chapter.wall
var done = Progress {}

pub live mine = generator.generate(@chapter, @chapter.first_seed)
pub live workings = @mine.workings
pub live steps = @done.steps
pub live expedition = resume(@mine, @chapter.holes, @done.holes)

pub fn record_hole(hole: Hole) { @done.holes.push(hole) }

pub fn record_steps(steps: List<Step>) { @done.steps = steps }
