import ../geology/hills { Hills }
import ../geology/places { at }
import ./path

// The ground is 212 m up at x = 200 m, and the tunnel ends below that, 150 m up.
fn level_workings() -> Workings {
  Workings {
    hills: Hills { summit: 200 * meter, knoll: 200 * meter },
    tunnel: path.between(at(40, 150), at(200, 150)),
  }
}

fn tip_of(rig: Rig, bearing: Bearing) -> Point {
  Hole { rig, x: 200 * meter, bearing }.tip(level_workings())
}

expect tip_of(:surface, 0) == at(200, 32)
expect tip_of(:surface, 30) == Point { x: 290_00, y: 56_12 }
expect tip_of(:tunnel, -90) == at(140, 150)
expect tip_of(:tunnel, 180) == at(200, 210)

test "a hole stops at the edge of the cliff" {
  expect Hole { rig: :tunnel, x: 45 * meter, bearing: -90 }.tip(level_workings()) == at(0, 150)
}

test "the small rig stays in the tunnel, and the big one can't point at the sky" {
  workings = level_workings()
  expect Hole.nearest(workings, :tunnel, 300_00, 170)
    == Hole { rig: :tunnel, x: 200_00, bearing: 170 }
  expect Hole.nearest(workings, :surface, 300_49, 170)
    == Hole { rig: :surface, x: 300_00, bearing: 60 }
}

test "a hole can be aimed at a point" {
  hole = Hole { rig: :tunnel, x: 200 * meter, bearing: 0 }
  expect hole.aimed_at(level_workings(), at(230, 120)).bearing == 45
  expect hole.aimed_at(level_workings(), at(170, 180)).bearing == -135
}

test "any wish gives a hole that's possible, and that ends underground" (
  rig: Rig,
  x: Int,
  bearing: Int,
) {
  workings = level_workings()
  hole = Hole.nearest(workings, rig, x, bearing)
  expect hole.is_possible(workings)
  expect workings.hills.cover(hole.tip(workings))
}
