// The six kinds of puzzle, each of which brings in one new idea.
import ../geology/dial { Kind }

pub type Seed = Int where 0 <= it <= 999_999

pub table Chapter | title: Str       | holes: Size | first_seed: Seed {
  wall            | "The Wall"       | 3           | 3
  slope           | "Leaning Ground" | 4           | 3
  thrust          | "Twice Over"     | 4           | 3
  gap             | "The Lost Years" | 5           | 2
  dike            | "Black Stone"    | 5           | 1
  deep            | "Deep Time"      | 6           | 1
}

pub fn Chapter.number(self) -> Int { Int(self) + 1 }

pub fn Chapter.next(self) -> Chapter? { Chapter.all.get(Int(self) + 1) }

// The orders in which this chapter's events may have happened.
pub fn Chapter.plots(self) -> List<List<Kind>> {
  match self {
    :wall => [[:fault]]
    :slope => [[:tilt, :fault]]
    :thrust => [[:fold, :fault]]
    :gap => [[:tilt, :fault, :erosion, :flood], [:tilt, :erosion, :flood, :fault]]
    :dike => [[:fold, :dike, :fault], [:fold, :fault, :dike], [:dike, :fold, :fault]]
    :deep => [
      [:fold, :fault, :erosion, :flood, :tilt, :fault],
      [:fold, :fault, :erosion, :flood, :dike, :fault],
      [:tilt, :fault, :erosion, :flood, :fold, :fault],
    ]
  }
}

pub fn Chapter.story(self) -> Str {
  match self {
    :wall => "Yesterday the miners were cutting gold. Today their picks ring on bare stone. The rock has slipped along one fault, but which way, and how far?"
    :slope => "This tunnel has never run level, because the whole hill has tilted. Then a fault took the seam."
    :thrust => "The ground here was squeezed until it folded, and then until it broke. One side rode up over the other, so a drill can meet the same bed twice."
    :gap => "Tilted beds were worn flat, and a flood buried them in pebbles and chalk. Did the fault slip before that, or after?"
    :dike => "Farmers east of the mine keep plowing up black stone. There's a fold, a fault and a dike of basalt down there, and nobody knows their order."
    :deep => "Six things happened to this cliff, and two of them were faults. The old survey says no more than that."
  }
}
