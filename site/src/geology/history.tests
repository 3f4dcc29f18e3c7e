import ./places { at }

const drop = Event.fault(200_00, 0, -30_00)
const wear = Event.erosion(130_00)
const bury = Event.flood(150_00)
const intrude = Event.dike(300_00, 0)

test "with no events, the beds lie flat and in order" {
  heights = [-50, 30, 50, 70, 90, 100, 110, 130, 150, 170, 190, 900]
  expect heights.map(y => rock_at([], at(7, y))) == Rock.all[..12].map(rock => some(rock))
}

test "a tilt of ten degrees lifts the seam 35 m in 200 m, and leaves it at the shaft" {
  expect rock_at([:tilt(10_0)], at(40, 100)) == Rock.seam
  expect rock_at([:tilt(10_0)], at(240, 135)) == Rock.seam
  expect rock_at([:tilt(-10_0)], at(240, 65)) == Rock.seam
}

test "a fold's crests are twice its height above its troughs" {
  fold = Event.fold(140_00, 20_00, 200_00)
  for (x, y) in [(40, 100), (90, 120), (140, 140), (240, 100), (340, 140)] {
    expect grain_at([fold], at(x, y)) == Grain { rock: :seam, origin: at(x, 100) }
  }
}

test "a fault slides its east side along its plane" {
  fault = Event.fault(200_00, -45_0, -30_00)
  expect fault.carry(at(190, 100)) == at(190, 100)
  expect fault.carry(at(210, 100)) == at(240, 70)
}

test "a fault that pushes one side over the other puts the seam above itself" {
  thrust = Event.fault(200_00, -45_0, 30_00)
  expect rock_at([thrust], at(185, 100)) == Rock.seam
  expect rock_at([thrust], at(185, 130)) == Rock.seam
}

test "a fault moves young beds only if they were there first" {
  expect rock_at([drop, wear, bury], at(250, 140)) == Rock.pebbles
  expect rock_at([wear, bury, drop], at(250, 140)) == Rock.chalk
  expect rock_at([wear, bury, drop], at(250, 110)) == Rock.pebbles
}

test "erosion takes only what's there, so beds that come later stay" {
  expect rock_at([wear, bury], at(250, 170)) == Rock.chalk
  expect rock_at([bury, wear], at(250, 170)) is none
}

test "a dike cuts only the rock that's older than it" {
  expect rock_at([wear, intrude], at(300, 170)) is none
  expect rock_at([wear, intrude, bury], at(300, 170)) == Rock.chalk
  expect rock_at([wear, bury, intrude], at(300, 170)) == Rock.basalt
  expect rock_at([wear, bury, intrude], at(306, 170)) == Rock.chalk
}

test "a dike that leans east has its top to the east" {
  leaning = Event.dike(200_00, 45_0)
  expect rock_at([leaning], at(250, 150)) == Rock.basalt
  expect rock_at([leaning], at(150, 50)) == Rock.basalt
  expect rock_at([leaning], at(150, 150)) == Rock.bluestone
}

test "a grain that's carried forward is found there, unless an event destroyed it" (
  events: List<Event>,
  x: u16,
  y: i16,
) {
  origin = Point { x, y }
  var place = origin
  var grain: Grain? = Grain { rock: old_bed_at(y), origin }
  for event in events {
    place = event.carry(place)
    grain = event.alter(grain, place)
  }

  expect grain_at(events, place) == grain
}
