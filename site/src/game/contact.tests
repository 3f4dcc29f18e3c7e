import ../geology/history { is_faulted_between }
import ./chapter { Chapter, Seed }
import ./specimens { riddled, upright }

test nature_of {
  :granite, :slate     => :ordinary
  :shale, :seam        => :ordinary
  :chalk, :pebbles     => :ordinary
  :shale, :limestone   => :fault
  :siltstone, :pebbles => :erosion_or_fault
  :chalk, :granite     => :erosion_or_fault
  :chalk, :basalt      => :dike
  :basalt, :seam       => :dike
}

// How a theory does at a contact of shale and gold, found at this point.
fn at_seam(x: Int, y: Int, theory: List<Event>) -> Standing {
  Contact { index: 1, at: Point { x, y }, before: :shale, after: :seam }.standing(theory)
}

// Flat beds have them meet between the cells at 102.5 m and 103 m.
test at_seam {
  200_00, 102_00, []                          => :agrees
  200_00, 103_50, []                          => :agrees
  200_00, 101_50, []                          => :off(1_25)
  200_00, 104_00, []                          => :off(-1_25)
  200_00, 103_00, [:erosion(90_00)]           => :absent
  200_00, 103_00, [:dike(200_00, 0)]          => :absent
  200_50, 103_00, [:fault(200_00, 0, -30_00)] => :agrees
  201_50, 103_00, [:fault(200_00, 0, -30_00)] => :off(-30_25)
}

test "of two places, the nearer is taken, and the higher if they're as near" {
  // This has the seam's top at both 103 m and 133.5 m.
  thrust: List<Event> = [:fault(215_00, -45_0, 30_50)]
  expect at_seam(200_00, 117_50, thrust) == :off(-14_75)
  expect at_seam(200_00, 118_00, thrust) == :off(15_25)
  expect at_seam(200_00, 118_50, thrust) == :off(14_75)
}

test "a place beyond the cliff's foot or its top doesn't count" {
  (down, up) = (Event.fault(100_00, 0, -70_00), Event.fault(100_00, 0, 70_00))
  expect at_seam(200_00, 50_00, [down, :fault(100_00, 0, -32_50)]) == :off(-49_75)
  expect at_seam(200_00, 50_00, [down, :fault(100_00, 0, -33_50)]) == :absent
  expect at_seam(200_00, 50_00, [up, :fault(100_00, 0, 67_00)]) == :off(189_75)
  expect at_seam(200_00, 50_00, [up, :fault(100_00, 0, 67_50)]) == :absent
}

test "a dike has its mark at both ends" {
  cut = upright(:dike, 1, [270])[0]
  marked = contacts(cut).filter(found => found.nature() != :ordinary)
  expect marked.map(found => (found.nature(), found.index)) == [(:dike, 88), (:dike, 168)]
}

test "a fault is marked only where one slipped, and the truth agrees" (
  played: Chapter,
  seed: Seed,
) {
  drilled = riddled(played, seed, 20)
  for cut in drilled.cores {
    expect contacts(cut).map(found => found.at) == log.rows(cut)[1..].map(row => row.at)
    for found in contacts(cut) {
      match found.nature() {
        :fault =>
          expect is_faulted_between(drilled.mine.events, cut.samples[found.index - 1].at, found.at)
        :ordinary => expect found.standing(drilled.mine.events) == :agrees
        else => {}
      }
    }
  }
}
