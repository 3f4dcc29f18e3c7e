import ../game/chapter { Chapter, Seed }
import ../game/difficulty { Difficulty }
import ../game/grips
import ../game/specimens { Riddled, riddled }
import ../geology/point { cliff_height, cliff_width }
import ../helpers { least_canvas }

// A canvas's width in pixels. A phone that's 320 wide gives it 296, and the words get larger at 200
// and 600.
const widths: List<Int> = [least_canvas, 200, 244, 296, 336, 388, 599, 600, 800, 1600]

// How wide a character is, in hundredths of the font's size. Fonts differ, and these are the
// limits.
const pitches: List<Int> = [45, 70]

// Stands in for the browser, which measures the words. They have a halo of 3.5 pixels.
fn measure(label: Label, width: Int, pitch: Int) -> Patch {
  font = if width < 200 { 8 } else if width < 600 { 9 } else { 12 }
  half = label.text.size * font * pitch * 200 / width
  east = match label.align {
    :left => half
    :right => -half
    else => 0
  }

  Patch {
    middle: label.at.moved(east, 0),
    half_width: half + 175 * 400 / width,
    half_height: (100 * font + 350) * 200 / width,
  }
}

fn scene_of(dug: Riddled, tool: Tool, ending: Finale? = none) -> Scene {
  Scene {
    workings: dug.mine.workings,
    cores: dug.cores,
    real_rock: none,
    theory: [],
    theory_rock: none,
    ties: [],
    tool,
    finale: ending,
    screening: none,
  }
}

fn labels_of(scene: Scene, width: Int, pitch: Int) -> List<Label> {
  radius = (if width < 600 { 7 } else { 10 }) * cliff_width / width
  scene.lettering(radius, label => measure(label, width, pitch)).labels
}

fn is_clear_of(one: Patch, other: Patch) -> Bool {
  one.middle.x + one.half_width <= other.middle.x - other.half_width
    or one.middle.x - one.half_width >= other.middle.x + other.half_width
    or one.middle.y + one.half_height <= other.middle.y - other.half_height
    or one.middle.y - one.half_height >= other.middle.y + other.half_height
}

// The labels that are cut off by an edge, or printed over one another.
fn spoiled(labels: [Label], width: Int, pitch: Int) -> List<Text> {
  patches = labels.map(label => measure(label, width, pitch))
  var found = List<Text>()
  for i, patch in patches {
    is_whole = patch.half_width <= patch.middle.x <= cliff_width - patch.half_width
      and patch.half_height <= patch.middle.y <= cliff_height - patch.half_height
    if not is_whole { found.push("{labels[i].text} is cut off at {width}") }
    for j in 0..i {
      if is_clear_of(patch, patches[j]) { continue }
      found.push("{labels[i].text} is over {labels[j].text} at {width}")
    }
  }

  found
}

const on_every_cliff: List<Text> = [
  "shaft", "old tunnel", "West", "East", "50 m", "100 m", "150 m", "200 m", "300 m",
]

// At every size, the scene has these labels besides the usual ones, and all of them can be read.
fn expect_legible(scene: Scene, wanted: [Text]) {
  for width in widths {
    for pitch in pitches {
      labels = labels_of(scene, width, pitch)
      expect spoiled(labels, width, pitch) == []
      texts = labels.map(label => label.text)
      expect (on_every_cliff + wanted)
          .filter(text => not texts.has(text))
          .map(text => "{text} has no room at {width}")
        == []

      // An upright phone has room for the whole scale.
      if width >= 296 { expect texts.count(text => text.ends_with(" m")) == 10 }
    }
  }
}

const first_hole = Hole { rig: :surface, x: 260_00, bearing: 0 }

test "before any hole, every label is whole and clear of the others" (played: Chapter, seed: Seed) {
  set_time_limit(120s)
  expect_legible(scene_of(riddled(played, seed, 0), :rig(first_hole)), ["The seam ends here"])
}

test "the labels of the knobs, the tunnel and the finale are whole and clear of the others" (
  played: Chapter,
  seed: Seed,
) {
  set_time_limit(120s)
  dug = riddled(played, seed, 2)
  (events, targets) = (dug.mine.events, dug.mine.usual_targets)
  guide = grips.guide(events, seed % events.size, dug.mine.workings.face())
  expect_legible(scene_of(dug, :knobs(guide)), guide.knobs.map(knob => knob.grip.name))
  target = targets[seed % targets.size]
  for kind in Difficulty.all {
    expect_legible(scene_of(dug, :target(target, kind.reach)), ["tunnel's reach"])
  }

  ending = Finale { target, has_struck: false, dug: 1.0, unveiled: 1.0, curtain_x: 200_00 }
  expect_legible(scene_of(dug, :nothing, ending: ending), ["No gold", "real", "your theory"])
  expect_legible(scene_of(dug, :nothing, ending: Finale { ..ending, curtain_x: seed % 400_00 }), [
    "No gold",
  ])
}

test "every label finds room among the knobs, on the smallest canvas" {
  seed = each(12865, 384871, 580585)
  dug = riddled(:deep, seed, 0)
  guide = grips.guide(dug.mine.events, seed % 6, dug.mine.workings.face())
  expect_legible(scene_of(dug, :knobs(guide)), ["place", "lean"])
}

test "a side of the curtain that's too narrow for its label has none" {
  (curtain_x, kept) = each((2_00, "your theory"), (398_00, "real"))
  target = Point { x: 256_00, y: 100_00 }
  ending = Finale { target, has_struck: false, dug: 1.0, unveiled: 1.0, curtain_x }

  // A window of 1280 by 800 gives the canvas 856 pixels.
  labels = labels_of(scene_of(riddled(:wall, 3, 0), :nothing, ending: ending), 856, each(pitches))
  expect labels.map(label => label.text).filter(text => text is "real" | "your theory") == [kept]
}

test "on the smallest canvas, only the hundreds have a number along the foot" {
  labels = labels_of(scene_of(riddled(:wall, 3, 0), :rig(first_hole)), least_canvas, each(pitches))
  expect labels.filter(label => label.at.y < 25_00).map(label => label.text)
    == ["100 m", "200 m", "300 m"]
}
