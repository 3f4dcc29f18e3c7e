// The beds in a core's log, and the tray's notes on those that are missing or repeated.
import ../geology/point { meter }
import ../geology/rock { Rock }
import ./contact { contacts }
import ./core { Core }
import ./log { Row }
import ./runs

// A log keeps some slivers, such as those of gold or beside a dike. A row that's thinner than this
// is too slight to show that a bed is repeated.
const sliver = 2 * meter

// The beds from the core's start to its end.
fn in_core(core: Core) -> List<Rock> { in_rows(log.rows(core)) }

// A dike isn't a bed, and a bed goes on beyond it.
fn in_rows(logged: [Row]) -> List<Rock> {
  rocks = logged.filter_map(row => row.rock).filter(rock => rock != :basalt)
  runs.of(rocks).map(run => run.value)
}

// A sliver counts only if a fault or erosion may have cut it short.
pub fn repeated(core: Core) -> List<Rock> {
  cuts = contacts(core).filter(it => it.nature() is :fault | :erosion_or_fault).map(it => it.index)
  counted = log.rows(core)
    .filter(row => row.thickness >= sliver or cuts.has(row.start) or cuts.has(row.end))
  found = in_rows(counted)
  Rock.all.reversed().filter(rock => found.count(bed => bed == rock) > 1)
}

// The beds that belong between the core's oldest and youngest, but aren't in its log.
pub fn missing(core: Core) -> List<Rock> {
  found = in_core(core)
  ages = found.map(rock => Int(rock))
  (some(oldest), some(youngest)) = (ages.min(), ages.max()) else return []
  Rock.all[oldest..youngest].reversed().filter(rock => not found.has(rock))
}
