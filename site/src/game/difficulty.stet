// How much a game allows. The rock has nothing to do with it, and is the same in either.
import ../geology/point { meter }
import ./chapter { Chapter }

// `reach` is how far the final tunnel can go from the face.
pub table Difficulty | holes_fewer: Size | reach: Int {
  usual              | 0                 | 80 * meter
  hard               | 1                 | 50 * meter
}

pub fn Difficulty.allowance(self, played: Chapter) -> Size {
  claim result == if self == :hard { played.holes - 1 } else { played.holes }

  played.holes - @holes_fewer
}

expect Chapter.all.map(played => Difficulty.hard.allowance(played)) == [2, 3, 3, 4, 4, 5]
