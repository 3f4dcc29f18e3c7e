import ../geology/event { Event }
import ./chapter { Chapter, Seed }
import ./core { Sample }
import ./generator { generate }
import ./path
import ./progress { resume }
import ./specimens { from_surface, riddled, upright }

// From 170 m down to 65 m, at x = 200 m.
fn through(events: [Event]) -> Core {
  core.cut("A", events, path.between(Point { x: 200_00, y: 170_00 }, Point { x: 200_00, y: 65_00 }))
}

test "flat beds have nothing missing or repeated" {
  expect beds(through([]))
    == [:mudstone, :bluestone, :sandstone, :shale, :seam, :limestone, :redstone]
  expect missing(through([])) == [] and repeated(through([])) == []
}

test "a fault that pulls the rock apart cuts beds out" {
  // The core crosses the fault at 90 m, and skips from what was 120 m up.
  core = through([:fault(190_00, -45_0, -30_00)])
  expect missing(core) == [:shale, :seam] and repeated(core) == []
}

test "a fault that pushes the rock together repeats beds" {
  core = through([:fault(210_00, -45_0, 30_00)])
  expect repeated(core) == [:shale, :seam, :limestone] and missing(core) == []
}

test "beds that were worn away are missing, and a dike doesn't repeat the bed that it cuts" {
  expect missing(through([:erosion(130_00), :flood(150_00)]))
    == [:siltstone, :marl, :mudstone, :bluestone]
  expect repeated(through([:dike(150_00, 60_0)])) == []
}

// An upright core with a sample of each of these rocks, half a meter apart.
fn stacked(rocks: [Rock]) -> Core {
  Core {
    name: "A",
    samples: List.filled_by(rocks.size, i => Sample {
      at: Point { x: 0, y: 200_00 - 50 * i },
      rock: rocks[i],
    }),
  }
}

fn summary(rocks: List<Rock>) -> Text {
  rows(stacked(rocks)).map(row => "{row.rock?.name else "air"} {row.thickness}").join(", ")
}

test summary {
  []                                     => ""
  [:marl]                                => "marl 0"
  [:marl, :shale, :slate]                => "marl 50, shale 50, slate 0"
  [:marl, :shale, :shale, :shale, :marl] => "marl 200"
  [:marl, :shale, :shale, :shale, :shale, :marl] => "marl 50, shale 200, marl 0"
  [:marl, :shale, :marl, :shale, :shale] => "marl 150, shale 50"
  [:shale, :seam, :shale]                => "shale 50, seam 50, shale 0"
  [:shale, :seam, :shale, :seam, :seam]  => "shale 50, seam 150"
  [:marl, :shale, :slate, :shale, :marl] => "marl 200"
}

// A core of these rows, each with so many samples. The last row is half a meter thinner than that.
fn layered(layers: [(Rock, Size)]) -> Core {
  stacked(layers.flat_map(((rock, count)) => List.filled(count, rock)))
}

fn repeats(layers: List<(Rock, Size)>) -> List<Rock> { repeated(layered(layers)) }

test repeats {
  [(:shale, 4), (:seam, 3), (:shale, 5)]                             => []
  [(:shale, 4), (:seam, 4), (:shale, 5)]                             => [:shale]
  [(:shale, 3), (:seam, 4), (:shale, 5)]                             => []
  [(:shale, 4), (:seam, 4), (:shale, 4)]                             => []
  [(:marl, 4), (:seam, 1), (:marl, 1)]                               => [:marl]
  [(:chalk, 1), (:seam, 1), (:chalk, 1)]                             => [:chalk]
  [(:marl, 4), (:mudstone, 1), (:shale, 1), (:marl, 1)]              => [:marl]
  [(:marl, 1), (:mudstone, 1), (:shale, 1), (:marl, 1)]              => []
  [(:shale, 4), (:basalt, 4), (:marl, 1), (:basalt, 4), (:shale, 5)] => []
  [(:seam, 4), (:basalt, 4), (:shale, 1), (:seam, 5)]                => []
}

test "a thin bed isn't missing, but a flicker is" {
  expect missing(stacked([:sandstone, :shale, :seam])) == []
  expect missing(stacked([:sandstone, :seam])) == [:shale]
  expect missing(stacked([:sandstone, :shale, :sandstone, :seam])) == [:shale]
}

test "a slanted core's flickers leave seven rows, and no bed repeated" {
  slanted = resume(generate(:slope, 3), :slope, :usual, [from_surface(200, bearing: -50)]).cores[3]
  expect runs.of(slanted.samples.map(sample => sample.rock)).size == 11
  expect beds(slanted) == [:marl, :mudstone, :bluestone, :sandstone, :shale, :seam, :limestone]
  expect rows(slanted).map(row => (row.depth + 5) / 10) == [0, 8_5, 49_7, 81_6, 125_3, 152_6, 164_3]
  expect repeated(slanted) == []
}

test "a sliver of gold has its row" {
  gold = rows(upright(:deep, 1, [340])[0]).filter(row => row.rock == Rock.seam)
  expect gold.map(row => (row.depth, row.at.y, row.thickness)) == [(80_50, 117_00, 1_50)]
}

// The rule as it's worded: list the stretches, and take out the first flicker until there's none.
fn slow_rows(sampled: Core) -> List<(Rock?, Int)> {
  var stretches = List<(Rock?, Int)>()
  for i, sample in sampled.samples {
    if i > 0 and sampled.samples[i - 1].rock == sample.rock { continue }
    (east, up) = (sample.at.x - sampled.samples[0].at.x, sample.at.y - sampled.samples[0].at.y)
    stretches.push((sample.rock, F64(east * east + up * up).sqrt().floor().to_int_clamped()))
  }

  var i = 1
  while i + 1 < stretches.size {
    (before, here, after) = (stretches[i - 1], stretches[i], stretches[i + 1])
    if after.1 - here.1 < 2_00 and before.0 == after.0 and here.0 != Rock.seam {
      stretches.remove_range(i, i + 2)
      i = 1
    } else {
      i += 1
    }
  }

  stretches
}

type FewRocks = Rock where it is :seam | :shale | :marl | :basalt

test "rows follow the rule as it's worded, whatever the samples" (rocks: List<FewRocks>) {
  sampled = stacked(rocks.map(rock => rock))
  expect rows(sampled).map(row => (row.rock, row.depth)) == slow_rows(sampled)
}

test "rows follow the rule as it's worded, in real cliffs" (played: Chapter, seed: Seed) {
  for drilled in riddled(played, seed, 20).cores {
    expect rows(drilled).map(row => (row.rock, row.depth)) == slow_rows(drilled)
    expect rows(drilled).all(row => row.thickness >= 0 and row.rock is not none)
  }
}

// Tilted beds are flat sheets, so a straight hole meets each only once. These holes are 20° or more
// off the beds, and don't graze them.
test "with no fault or fold, no bed is repeated, wherever a hole meets a dike or ends" {
  set_time_limit(120s)
  (angle, lean) = (each(-10_0, 4_0, 11_0), each(-35_0, 10_0))
  events: List<Event> = [:tilt(angle), :dike(200_00, lean)]
  for east in -100..=100 by 20 {
    for x in 100..300 {
      start = Point { x: x * meter, y: 170_00 }
      for down in [70, 120] {
        route = path.between(start, start.moved(east * meter, -down * meter))
        expect repeated(core.cut("A", events, route)) == []
      }
    }
  }
}

// The rule as it's worded. A rock is repeated if another bed parts two of its rows.
fn slow_repeated(logged: [Row]) -> List<Rock> {
  var counted = List<Rock?>()
  for i, row in logged {
    neighbors = logged[max(i - 1, 0)..min(i + 2, logged.size)].filter(it => it != row)
    is_marked = neighbors.any(other => is_marked_between(row.rock, other.rock))
    if row.rock != Rock.basalt and (row.thickness >= 2_00 or is_marked) { counted.push(row.rock) }
  }

  Rock.all.reversed().filter(rock => {
    first = counted.find(rock) else return false
    last = counted.find_last_where(it => it == rock) else return false
    counted[first..last].any(it => it != rock)
  })
}

fn is_marked_between(one: Rock?, other: Rock?) -> Bool {
  (some(above), some(below)) = (one, other) else return false
  contact.nature_of(above, below) is :fault | :erosion_or_fault
}

// These give every kind of contact, and rows on both sides of 2 m.
type RockOfNotes = Rock where it is :limestone | :seam | :shale | :pebbles | :chalk | :basalt
type Samples = Int where 1 <= it <= 5

test "the note on repeats follows its rule, whatever the log" (
  stretches: List<(RockOfNotes, Samples)>,
) {
  sampled = layered(stretches.map(((rock, count)) => (rock, count)))
  expect repeated(sampled) == slow_repeated(rows(sampled))
}

test "the note on repeats follows its rule, in real cliffs" (played: Chapter, seed: Seed) {
  for drilled in riddled(played, seed, 20).cores {
    expect repeated(drilled) == slow_repeated(rows(drilled))
  }
}
