// What a geologist would note down about a core.
import ../geology/point { Point }
import ../geology/rock { Rock }
import ./core { Core }
import ./runs

// A path that grazes a contact flickers between the two beds for a few cells. Anything thinner than
// this is taken for that.
const thinnest_bed = 6

// The beds from the core's start to its end. A dike isn't one, and a bed goes on beyond it.
pub fn beds(core: Core) -> List<Rock> {
  rocks = core.samples.filter_map(sample => sample.rock).filter(rock => rock != :basalt)
  thick = runs.of(rocks).filter(run => run.size >= thinnest_bed).map(run => run.value)
  runs.of(thick).map(run => run.value)
}

pub fn repeated(core: Core) -> List<Rock> {
  found = beds(core)
  Rock.all.reversed().filter(rock => found.count(bed => bed == rock) > 1)
}

// The beds that belong between the core's oldest and youngest, but aren't in it at all.
pub fn missing(core: Core) -> List<Rock> {
  ages = beds(core).map(rock => Int(rock))
  (some(oldest), some(youngest)) = (ages.min(), ages.max()) else return []
  Rock.all[oldest..youngest].reversed()
    .filter(rock => core.samples.all(sample => sample.rock != rock))
}

// Whether a point is within this distance of a core's line, and not beyond either of its ends.
pub fn is_alongside(core: Core, at: Point, distance: Int) -> Bool {
  line = core.path()
  nearest = line.min_by(place => place.squared_distance(at)) else return false
  nearest != line.first()
    and nearest != line.last()
    and nearest.squared_distance(at) <= distance * distance
}
