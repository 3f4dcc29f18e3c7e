import ../geology/event { Event }
import ../geology/point { Point }
import ./chapter { Chapter, Seed }
import ./path
import ./specimens { flickering, riddled, stacked }

// From 170 m down to 65 m, at x = 200 m.
fn through(events: [Event]) -> Core {
  core.cut("A", events, path.between(Point { x: 200_00, y: 170_00 }, Point { x: 200_00, y: 65_00 }))
}

test "flat beds have nothing missing or repeated" {
  expect in_core(through([]))
    == [:mudstone, :bluestone, :sandstone, :shale, :seam, :limestone, :redstone]
  expect missing(through([])) == [] and repeated(through([])) == []
}

test "a fault that pulls the rock apart cuts beds out" {
  // The core crosses the fault at 90 m, and skips from what was 120 m up.
  core = through([:fault(190_00, -45_0, -30_00)])
  expect missing(core) == [:shale, :seam] and repeated(core) == []
}

test "a fault that pushes the rock together repeats beds" {
  core = through([:fault(210_00, -45_0, 30_00)])
  expect repeated(core) == [:shale, :seam, :limestone] and missing(core) == []
}

test "beds that were worn away are missing, and a dike doesn't repeat the bed that it cuts" {
  expect missing(through([:erosion(130_00), :flood(150_00)]))
    == [:siltstone, :marl, :mudstone, :bluestone]
  expect repeated(through([:dike(150_00, 60_0)])) == []
}

// A core of these rows, each with so many samples. The last row is half a meter thinner than that.
fn layered(layers: [(Rock, Size)]) -> Core {
  stacked(layers.flat_map(((rock, count)) => List.filled(count, rock)))
}

fn repeats(layers: List<(Rock, Size)>) -> List<Rock> { repeated(layered(layers)) }

test repeats {
  [(:shale, 4), (:seam, 3), (:shale, 5)]                             => []
  [(:shale, 4), (:seam, 4), (:shale, 5)]                             => [:shale]
  [(:shale, 3), (:seam, 4), (:shale, 5)]                             => []
  [(:shale, 4), (:seam, 4), (:shale, 4)]                             => []
  [(:marl, 4), (:seam, 1), (:marl, 1)]                               => [:marl]
  [(:chalk, 1), (:seam, 1), (:chalk, 1)]                             => [:chalk]
  [(:marl, 4), (:mudstone, 1), (:shale, 1), (:marl, 1)]              => [:marl]
  [(:marl, 1), (:mudstone, 1), (:shale, 1), (:marl, 1)]              => []
  [(:shale, 4), (:basalt, 4), (:marl, 1), (:basalt, 4), (:shale, 5)] => []
  [(:seam, 4), (:basalt, 4), (:shale, 1), (:seam, 5)]                => []
}

test "a thin bed isn't missing, but a flicker is" {
  expect missing(stacked([:sandstone, :shale, :seam])) == []
  expect missing(stacked([:sandstone, :seam])) == [:shale]
  expect missing(stacked([:sandstone, :shale, :sandstone, :seam])) == [:shale]
}

test "a slanted core's flickers add no bed, and repeat none" {
  expect in_core(flickering())
    == [:marl, :mudstone, :bluestone, :sandstone, :shale, :seam, :limestone]
  expect repeated(flickering()) == []
}

// Tilted beds are flat sheets, so a straight hole meets each only once. These holes are 20° or more
// off the beds, and don't graze them.
test "with no fault or fold, no bed is repeated, wherever a hole meets a dike or ends" {
  set_time_limit(120s)
  (angle, lean) = (each(-10_0, 4_0, 11_0), each(-35_0, 10_0))
  events: List<Event> = [:tilt(angle), :dike(200_00, lean)]
  for east in -100..=100 by 20 {
    for x in 100..300 {
      start = Point { x: x * meter, y: 170_00 }
      for down in [70, 120] {
        route = path.between(start, start.moved(east * meter, -down * meter))
        expect repeated(core.cut("A", events, route)) == []
      }
    }
  }
}

// The rule as it's worded. A rock is repeated if another bed parts two of its rows.
fn slow_repeated(logged: [Row]) -> List<Rock> {
  var counted = List<Rock?>()
  for i, row in logged {
    neighbors = logged[max(i - 1, 0)..min(i + 2, logged.size)].filter(it => it != row)
    is_marked = neighbors.any(other => is_marked_between(row.rock, other.rock))
    if row.rock != Rock.basalt and (row.thickness >= 2_00 or is_marked) { counted.push(row.rock) }
  }

  Rock.all.reversed().filter(rock => {
    first = counted.find(rock) else return false
    last = counted.find_last_where(it => it == rock) else return false
    counted[first..last].any(it => it != rock)
  })
}

fn is_marked_between(one: Rock?, other: Rock?) -> Bool {
  (some(above), some(below)) = (one, other) else return false
  contact.nature_of(above, below) is :fault | :erosion_or_fault
}

// These give every kind of contact, and rows on both sides of 2 m.
type RockOfNotes = Rock where it is :limestone | :seam | :shale | :pebbles | :chalk | :basalt
type Samples = Int where 1 <= it <= 5

test "the note on repeats follows its rule, whatever the log" (
  stretches: List<(RockOfNotes, Samples)>,
) {
  sampled = layered(stretches.map(((rock, count)) => (rock, count)))
  expect repeated(sampled) == slow_repeated(log.rows(sampled))
}

test "the note on repeats follows its rule, in real cliffs" (played: Chapter, seed: Seed) {
  for drilled in riddled(played, seed, 20).cores {
    expect repeated(drilled) == slow_repeated(log.rows(drilled))
  }
}
