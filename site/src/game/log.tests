import ../geology/event { Event }
import ./path

// From 170 m down to 65 m, at x = 200 m.
fn through(events: [Event]) -> Core {
  core.cut("A", events, path.between(Point { x: 200_00, y: 170_00 }, Point { x: 200_00, y: 65_00 }))
}

test "flat beds have nothing missing or repeated" {
  expect beds(through([]))
    == [:mudstone, :bluestone, :sandstone, :shale, :seam, :limestone, :redstone]
  expect missing(through([])) == [] and repeated(through([])) == []
}

test "a fault that pulls the rock apart cuts beds out" {
  // The core crosses the fault at 90 m, and skips from what was 120 m up.
  core = through([:fault(190_00, -45_0, -30_00)])
  expect missing(core) == [:shale, :seam] and repeated(core) == []
}

test "a fault that pushes it together repeats them" {
  core = through([:fault(210_00, -45_0, 30_00)])
  expect repeated(core) == [:shale, :seam, :limestone] and missing(core) == []
}

test "beds that were worn away are missing, and a dike doesn't repeat the bed that it cuts" {
  expect missing(through([:erosion(130_00), :flood(150_00)]))
    == [:siltstone, :marl, :mudstone, :bluestone]
  expect repeated(through([:dike(150_00, 60_0)])) == []
}
