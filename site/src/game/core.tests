import ../geology/point { meter }
import ./path

// From 10 m above the seam to 10 m below it, which is 41 cells.
fn short_core(events: [Event], x: Int) -> Core {
  top = Point { x: x * meter, y: 110 * meter }
  cut("A", events, path.between(top, Point { ..top, y: 90 * meter }))
}

test "a core has the beds that it passes through, from the top" {
  expect short_core([], 100).samples.map(sample => sample.rock)
    == List.filled(15, some(Rock.shale))
      + List.filled(12, some(Rock.seam))
      + List.filled(14, some(Rock.limestone))
}

test "a theory that's a meter out loses two cells at each of two contacts" {
  core = short_core([], 300)
  expect core.agreement([:fault(200_00, 0, 1_00)]) == 37 * 100_00 / 41
  expect core.is_matched_by([:fault(200_00, 0, 1_00)])
  expect not core.is_matched_by([:fault(200_00, 0, 2_00)])
}

test "the fit is the average over the cores" {
  cores = [short_core([], 100), short_core([], 300)]
  expect fit(cores, []) == perfect
  expect fit(cores, [:fault(200_00, 0, 70_00)]) == 50_00
}

expect percent(89_99) == 89
