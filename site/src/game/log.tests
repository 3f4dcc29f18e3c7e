import ./chapter { Chapter, Seed }
import ./runs
import ./specimens { flickering, riddled, stacked, upright }

fn summary(rocks: List<Rock>) -> Text {
  rows(stacked(rocks)).map(row => "{row.rock?.name else "air"} {row.thickness}").join(", ")
}

test summary {
  []                                     => ""
  [:marl]                                => "marl 0"
  [:marl, :shale, :slate]                => "marl 50, shale 50, slate 0"
  [:marl, :shale, :shale, :shale, :marl] => "marl 200"
  [:marl, :shale, :shale, :shale, :shale, :marl] => "marl 50, shale 200, marl 0"
  [:marl, :shale, :marl, :shale, :shale] => "marl 150, shale 50"
  [:shale, :seam, :shale]                => "shale 50, seam 50, shale 0"
  [:shale, :seam, :shale, :seam, :seam]  => "shale 50, seam 150"
  [:marl, :shale, :slate, :shale, :marl] => "marl 200"
}

test "a slanted core's flickers leave seven rows" {
  slanted = flickering()
  expect runs.of(slanted.samples.map(sample => sample.rock)).size == 11
  expect rows(slanted).map(row => (row.depth + 5) / 10) == [0, 8_5, 49_7, 81_6, 125_3, 152_6, 164_3]
}

test "a sliver of gold has its row" {
  gold = rows(upright(:deep, 1, [340])[0]).filter(row => row.rock == Rock.seam)
  expect gold.map(row => (row.depth, row.at.y, row.thickness)) == [(80_50, 117_00, 1_50)]
}

// The rule as it's worded: list the stretches, and take out the first flicker until there's none.
fn slow_rows(sampled: Core) -> List<(Rock?, Int)> {
  var stretches = List<(Rock?, Int)>()
  for i, sample in sampled.samples {
    if i > 0 and sampled.samples[i - 1].rock == sample.rock { continue }
    (east, up) = (sample.at.x - sampled.samples[0].at.x, sample.at.y - sampled.samples[0].at.y)
    stretches.push((sample.rock, F64(east * east + up * up).sqrt().floor().to_int_clamped()))
  }

  var i = 1
  while i + 1 < stretches.size {
    (before, here, after) = (stretches[i - 1], stretches[i], stretches[i + 1])
    if after.1 - here.1 < 2_00 and before.0 == after.0 and here.0 != Rock.seam {
      stretches.remove_range(i, i + 2)
      i = 1
    } else {
      i += 1
    }
  }

  stretches
}

type FewRocks = Rock where it is :seam | :shale | :marl | :basalt

test "rows follow the rule as it's worded, whatever the samples" (rocks: List<FewRocks>) {
  sampled = stacked(rocks.map(rock => rock))
  expect rows(sampled).map(row => (row.rock, row.depth)) == slow_rows(sampled)
}

test "rows follow the rule as it's worded, in real cliffs" (played: Chapter, seed: Seed) {
  for drilled in riddled(played, seed, 20).cores {
    expect rows(drilled).map(row => (row.rock, row.depth)) == slow_rows(drilled)
    expect rows(drilled).all(row => row.thickness >= 0 and row.rock is not none)
  }
}
