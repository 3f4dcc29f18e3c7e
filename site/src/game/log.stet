// A core's log, which has a row for each stretch of one rock.
import ../geology/point { Point, meter }
import ../geology/rock { Rock }
import ./core { Core }

// A slanted core flickers between two beds at their contact, in stretches thinner than this.
const flicker = 2 * meter

// A stretch of one rock, which has the core's samples in `start..end`. The first of them is `at`.
pub data Row { rock: Rock?, key start: Size, end: Size, at: Point, depth: Int, thickness: Int }

pub fn rows(core: Core) -> List<Row> {
  spec samples = core.samples

  // The rows cover the core with no gap or overlap, by its samples and by depth.
  claim result.is_empty() == samples.is_empty()
  claim if result.first() is some(first) { first.start == 0 }
  claim every row in result {
    row.start < row.end <= samples.size
      and row.at == samples[row.start].at
      and row.depth == depth_at(core, row.start)
  }

  claim every i in 1..result.size {
    result[i].start == result[i - 1].end
      and result[i].depth == result[i - 1].depth + result[i - 1].thickness
  }

  claim if result.last() is some(last) {
    last.end == samples.size and last.depth + last.thickness == depth_at(core, samples.size - 1)
  }

  // A row begins and ends in its own rock, which isn't the next row's, and it hides no gold.
  claim every row in result {
    samples[row.start].rock == row.rock and samples[row.end - 1].rock == row.rock
  }

  claim every i in 1..result.size { result[i].rock != result[i - 1].rock }
  claim every row in result {
    row.rock == Rock.seam or every i in row.start..row.end { samples[i].rock != Rock.seam }
  }

  var found = List<Row>()
  for index, sample in core.samples {
    depth = depth_at(core, index)
    if edit found.last() is some(last) { last.thickness = depth - last.depth }
    if ends_in_flicker(found, sample.rock) { found.truncate(found.size - 1) }
    if edit found.last() is some(last) and last.rock == sample.rock {
      last.end = index + 1
      last.thickness = depth - last.depth
    } else {
      found.push(Row {
        rock: sample.rock,
        start: index,
        end: index + 1,
        at: sample.at,
        depth,
        thickness: 0,
      })
    }
  }

  found
}

// Whether the last row so far is only a flicker, given the rock that comes next.
fn ends_in_flicker(found: [Row], next: Rock?) -> Bool {
  [.., before, last] = found else return false
  before.rock == next and last.thickness < flicker and last.rock != Rock.seam
}

// This rounds down to the centimeter, so that a depth isn't rounded up twice by the time it's
// shown.
fn depth_at(core: Core, index: Size) -> Int {
  core.samples[0].at.squared_distance(core.samples[index].at).isqrt()
}
