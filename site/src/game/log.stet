// What a geologist would note down about a core.
import ../geology/point { Point }
import ../geology/rock { Rock }
import ./core { Core, Sample }
import ./runs

// A path that grazes a contact flickers between the two beds for a few cells. Anything thinner than
// this is taken for that.
const thinnest_bed = 6

// The beds from the core's start to its end. A dike isn't one, and a bed goes on beyond it.
pub fn beds(core: Core) -> List<Rock> {
  rocks = core.samples.filter_map(sample => sample.rock).filter(rock => rock != :basalt)
  thick = runs.of(rocks).filter(run => run.size >= thinnest_bed).map(run => run.value)
  runs.of(thick).map(run => run.value)
}

pub fn repeated(core: Core) -> List<Rock> {
  found = beds(core)
  Rock.all.reversed().filter(rock => found.count(bed => bed == rock) > 1)
}

// The beds that belong between the core's oldest and youngest, but aren't in it at all.
pub fn missing(core: Core) -> List<Rock> {
  ages = beds(core).map(rock => Int(rock))
  (some(oldest), some(youngest)) = (ages.min(), ages.max()) else return []
  Rock.all[oldest..youngest].reversed()
    .filter(rock => core.samples.all(sample => sample.rock != rock))
}

// The sample that's nearest to a point, if any is within this distance.
pub fn sample_near(cores: [Core], at: Point, distance: Int) -> Sample? {
  cores
    .flat_map(
      core => core.samples.filter(sample => sample.at.squared_distance(at) <= distance * distance)
    )
    .min_by(sample => sample.at.squared_distance(at))
}
