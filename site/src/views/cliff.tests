// The canvas and the tray against the rules, on a cliff with six events. These tests work the rock
// out as native code, and the page does as JavaScript and Wasm, so they also show that those agree.
import test_tabs { BrowserTab, TestColor, css, wait }
import ../art/pigment
import ../game/chapter { Chapter }
import ../game/generator
import ../geology/event { Event }
import ../geology/history { rock_at }
import ../geology/point { Point, meter }
import ../geology/rock { Rock }
import ../helpers {
  add, caption, color, dig, drill_at, is_tinged_red, least_canvas, open, open_on_phone, set_meters,
  shows, steps, suggests_seam,
}

with test_tabs

// This has a fold, a fault, erosion, a flood, a dike and another fault.
const deep_seed = 3

fn open_deep() -> BrowserTab { open("/?chapter=deep&cliff={deep_seed}") }

fn real_rock(events: [Event], x: Int, y: Int) -> Rock? {
  rock_at(events, Point { x: x * meter, y: y * meter })
}

// A rock's pattern or a line between beds may spoil one pixel, but not all of these.
fn shows_near(tab: BrowserTab, x: Int, y: Int, rock: Rock) -> Bool {
  [(0, 0), (1, 0), (0, 1), (-1, 0), (0, -1)].any(((east, up)) => shows(tab, x + east, y + up, rock))
}

test "two holes that cross show the same rock where they meet, and neither covers the other" {
  set_time_limit(120s)
  found = generator.generate(:deep, deep_seed)
  tab = open_deep()

  // The slanted hole starts 110 m west of the upright one, and so meets it 110 m down.
  holes = [(300, 0), (190, 45)]
  y = found.workings.hills.height_at(190 * meter) / meter - 110
  expect real_rock(found.events, 300, y) == Rock.sandstone
  expect not shows_near(tab, 300, y, :sandstone)
  first = each(0, 1)
  drill_at(tab, holes[first].0, bearing: holes[first].1)
  expect shows_near(tab, 300, y, :sandstone)

  // This follows the first core through both edges of the second, and their casings.
  track = List.filled_by(21, i => (300 + first * (i - 10), y - (i - 10)))
  alone = track.map(((east, up)) => color(tab, east, up))
  drill_at(tab, holes[1 - first].0, bearing: holes[1 - first].1)
  expect tab.is_visible("4 of 6 boreholes left")
  expect track.map(((east, up)) => color(tab, east, up)) == alone
}

test "a core has the real rock all the way down, on the canvas and in the tray" {
  set_time_limit(120s)
  found = generator.generate(:deep, deep_seed)
  tab = open_deep()
  drill_at(tab, 230)
  for y in 40..200 by 8 {
    expect shows_near(tab, 230, y, real_rock(found.events, 230, y) else panic("it's underground"))
  }

  top = (found.workings.hills.height_at(230 * meter) + 25) / 50 * 50
  cells = List.filled_by(361, i => rock_at(found.events, Point { x: 230_00, y: top - 50 * i }))
  expect strip(tab, ".core:last-child .strips svg:first-of-type")
    == cells.map(cell => cell.map(fill_of))
}

test "every sample that the theory gets wrong has red beside it, however short the stretch" {
  set_time_limit(120s)
  found = generator.generate(:wall, 3)
  tab = open()
  drill_at(tab, 216)
  add(tab, "Fault")
  for (lean, slip) in [(25, -44), (26, -44), (24, -43), (27, -42)] {
    tab.type("Lean", "{lean * 10}")
    set_meters(tab, "Slip", slip)
    tab.click("Adjust 1. Fault")
    guess: List<Event> = [:fault(211_00, lean * 10, slip * 100)]

    // The wall's core covers the edge, 100 m up.
    heights = List.filled_by(155, i => 40 + i).filter(y => (y - 100).abs() > 5)
    spots = heights.filter(
      y => rock_at(guess, Point { x: 216_00, y: y * 100 })
        != rock_at(found.events, Point { x: 216_00, y: y * 100 })
    )
    expect not spots.is_empty() and spots.all(y => is_tinged_red(tab, 221, y))
    tab.click("Adjust 1. Fault")
  }
}

// The color of each half-meter cell in one of the tray's strips, which has a block for each bed.
fn strip(tab: BrowserTab, selector: Str) -> List<Text?> {
  var cells = List<Text?>()
  for i in 1..=tab.count(css("{selector} rect")) {
    block = css("{selector} rect:nth-of-type({i})")
    expect tab.attribute(block, "x") == "{cells.size}"
    cells.grow_by(tab.attribute(block, "width")?.to_int() else 0, tab.attribute(block, "fill"))
  }

  expect not cells.is_empty()
  cells
}

fn fill_of(rock: Rock) -> Text {
  (red, green, blue) = pigment.channels(rock)
  "rgb({red} {green} {blue})"
}

test "the revealed cliff is the real history from edge to edge" {
  set_time_limit(120s)
  found = generator.generate(:deep, deep_seed)
  tab = open_deep()
  dig(tab)
  var seen = Set<Rock>()
  for x in 25..400 by 25 {
    for y in 20..190 by 21 {
      // The old tunnel is drawn over the rock.
      at = Point { x: x * meter, y: y * meter }
      if found.workings.tunnel_at(at.x).distance(at) < 3 * meter { continue }
      rock = real_rock(found.events, x, y) else panic("it's underground")
      expect shows_near(tab, x, y, rock)
      seen.add(rock)
    }
  }

  expect seen.size == Rock.all.size
}

// A finished game, as the page saves it. Its theory is two tilts that cancel, and then the truth.
const won_game = `
  {"deep 3":{
  "holes":[{"rig":"surface","x":30000,"bearing":-20},{"rig":"tunnel","x":15000,"bearing":70}],
  "steps":[
    {"id":8,"event":{"tilt":100}},
    {"id":7,"event":{"tilt":-100}},
    {"id":1,"event":{"fold":[28100,1600,19600]}},
    {"id":2,"event":{"fault":[17600,-310,-4800]}},
    {"id":3,"event":{"erosion":16500}},
    {"id":4,"event":{"flood":17700}},
    {"id":5,"event":{"dike":[20100,-270]}},
    {"id":6,"event":{"fault":[31100,-420,-4700]}}
  ],
  "target":{"x":24250,"y":4200}
  }}
  `

test "a saved game with eight events keeps its stars, and its theory is drawn to the last one" {
  set_time_limit(120s)
  tab = open_deep()
  tab.store(:local, "games", won_game)
  tab.reload()
  expect tab.texts(css(".stars .earned")) == [
    "The tunnel struck the seam.",
    "Your theory matched 5 of 5 cores.",
    "It had 100% of the cliff right.",
  ]

  expect strip(tab, ".core:nth-child(4) .strips svg:last-of-type")
    == strip(tab, ".core:nth-child(4) .strips svg:first-of-type")

  // The last fault has dropped the seam to the cliff's foot, in the far east. That's so in the
  // quick picture, and in the sharp one that follows.
  tab.type("Compare", "0")
  for _ in 0..2 {
    expect suggests_seam(tab, 399, 5) and suggests_seam(tab, 315, 66)
    wait(1s)
  }
}

test "a dike that's said to lean east is drawn with its top to the east" {
  tab = open()
  add(tab, "Dike")
  tab.type("Lean", "450")
  expect steps(tab) == ["1. Dike at 280 m, leans 45° east"]

  // This puts the knobs away. Basalt is the darkest of the pale rocks.
  tab.click("Adjust 1. Dike")
  wait(1s)
  expect color(tab, 330, 150).r < 175 and color(tab, 230, 150).r > 175
  helpers.point(tab, 330, 150)
  expect caption(tab) == "Your theory has basalt here."
}

// How much bare paper there is in a box, which reaches so many meters each way. Only a letter's
// disc, a knob or the halo of a label has any.
fn paper_around(tab: BrowserTab, x: Int, y: Int, across: Int, up: Int) -> Int {
  (left, top) = helpers.pixels(tab, x, y)
  step = helpers.pixels(tab, 1, 0).0
  var count = 0
  for column in -across..=across {
    for row in -up..=up {
      seen = tab.color_at(css("canvas"), left + step * F64(column), top + step * F64(row))
      if (seen.r, seen.g, seen.b) == (0xf6, 0xef, 0xdf) { count += 1 }
    }
  }

  count
}

test "two cores that end a meter apart each show a whole letter" {
  set_time_limit(120s)
  tab = open()
  drill_at(tab, 251)
  one = paper_around(tab, 251, 28, 16, 16)
  drill_at(tab, 252)
  expect one > 20 and 10 * paper_around(tab, 251, 28, 16, 16) > 17 * one
}

test "a core's letter keeps off the scale" {
  set_time_limit(120s)
  tab = open()
  bare = paper_around(tab, 6, 100, 5, 3)

  // This ends at the west edge, 100 m up.
  drill_at(tab, 95, bearing: -45)
  expect paper_around(tab, 6, 100, 5, 3) == bare
  expect paper_around(tab, 6, 100, 5, 16) > bare + 20
}

test "a core's letter keeps off a knob's label" {
  set_time_limit(120s)
  tab = open()

  // The slip's knob is 30 m up, and the core ends just where its label is.
  helpers.add_fault(tab, 0, -70)
  wait(1s)
  (bare, around) = (paper_around(tab, 251, 39, 7, 3), paper_around(tab, 251, 39, 16, 16))
  tab.click("1. Drill")
  drill_at(tab, 313, bearing: -20)
  tab.click("2. Explain")
  wait(1s)
  expect bare > 0 and paper_around(tab, 251, 39, 7, 3) == bare
  expect paper_around(tab, 251, 39, 16, 16) > around + 20
}

// The canvas's pixels from its west edge to 200 m, and from 70 to 170 m up, taking one in six.
fn west_of_wall(tab: BrowserTab) -> List<TestColor> {
  (right, top) = helpers.pixels(tab, 200, 170)
  bottom = helpers.pixels(tab, 200, 70).1
  var seen = List<TestColor>()
  for x in 0..right.to_int_clamped() by 3 {
    for y in top.to_int_clamped()..bottom.to_int_clamped() by 2 {
      seen.push(tab.color_at(css("canvas"), F64(x), F64(y)))
    }
  }

  seen
}

test "on a phone, the note on the wall covers no other label, and has its line" {
  set_time_limit(120s)
  (played, seed, width) = each(
    (Chapter.deep, 1, 320),
    (Chapter.deep, 1, 360),
    (Chapter.deep, 1, 412),
    (Chapter.gap, 2, 320),
  )
  tab = open_on_phone(width, 640, "/?chapter={played.name}&cliff={seed}")
  wait(1s)
  face = generator.generate(played, seed).workings.face()
  expect List
    .filled_by(25, i => (face.x / meter + i % 5 - 2, face.y / meter + 7 + i / 5))
    .any(((x, y)) => is_tinged_red(tab, x, y))

  // The note goes with the rig. Only the halo of a label is bare paper.
  noted = west_of_wall(tab)
  tab.tap("2. Explain")
  wait(1s)
  bare = west_of_wall(tab)
  halos = List
    .filled_by(bare.size, i => i)
    .filter(i => (bare[i].r, bare[i].g, bare[i].b) == (0xf6, 0xef, 0xdf))
  expect noted != bare and halos.size > 20
  expect halos.filter(i => noted[i] != bare[i]) == []
}

test "the rig's knob doesn't cover a number of the scale" {
  set_time_limit(120s)
  tab = open_on_phone(320, 568, "/?chapter=deep&cliff=1")
  wait(1s)

  // The planned hole ends 260 m east and 13 m up, on the "m" of "250 m".
  spots = List.filled_by(100, i => (255 + i % 10, 4 + i / 10))
  planned = spots.map(((x, y)) => color(tab, x, y).g < 70)
  tab.tap("2. Explain")
  wait(1s)
  expect planned.has(true) and planned == spots.map(((x, y)) => color(tab, x, y).g < 70)
}

// The canvas's words can't be read back, so these two find their halos, and scene.tests has the
// words themselves.
test "with the curtain at an edge, only its wide side has a label" {
  set_time_limit(120s)
  tab = open()
  tab.resize(1280, 800)
  dig(tab)

  // "your theory" is about 35 m long, and "real" about 12 m.
  for (curtain, labeled) in [(2, [15, 25, 35]), (398, [385])] {
    set_meters(tab, "Compare", curtain)
    wait(1s)
    places = [15, 25, 35, 65, 200, 345, 355, 365, 385]
    expect places.filter(x => paper_around(tab, x, 30, 4, 3) > 0) == labeled
  }
}

test "on the smallest phone, a log is beside the cliff, and only the hundreds are numbered" {
  set_time_limit(120s)
  tab = open_on_phone(480, 320)
  tab.tap("Log of Shaft")
  (cliff, sheet) = (tab.bounding_box(css("canvas")), tab.bounding_box(css(".log")))
  expect cliff.width == F64(least_canvas) and cliff.x + cliff.width < sheet.x
  expect sheet.y < cliff.y + cliff.height and cliff.y < sheet.y + sheet.height

  // This puts away the rig's knob, which is by the tick at 250 m.
  tab.tap("2. Explain")
  wait(1s)
  ticks = List.filled_by(7, i => 50 * (i + 1))
  expect ticks.filter(x => paper_around(tab, x, 12, 10, 10) > 0) == [100, 200, 300]
}
