// Saved games and shared links name a cliff by its chapter and seed, and hold nothing else of it.
// These tests record what those names mean today. If one fails, the change has moved the rock
// under people's games, so mend the change and not the record.
import crc { crc32 }
import ../geology/dial { kind_of, settings }
import ../geology/event { Event }
import ./chapter { Chapter, Seed }
import ./generator { generate }
import ./hole { Hole }
import ./progress { resume }

fn first_history(played: Chapter) -> List<Event> { generate(played, played.first_seed).events }

test first_history {
  :wall   => [:fault(211_00, 24_0, -44_00)]
  :slope  => [:tilt(8_0), :fault(210_00, 28_0, 43_00)]
  :thrust => [:fold(332_00, 15_00, 242_00), :fault(209_00, -54_0, 34_00)]
  :gap    => [:tilt(-10_0), :fault(173_00, -14_0, -49_00), :erosion(144_00), :flood(160_00)]
  :dike   => [:fold(77_00, 19_00, 300_00), :fault(174_00, 22_0, 45_00), :dike(279_00, -14_0)]
  :deep   => [
    :tilt(-5_0),
    :fault(293_00, -38_0, -50_00),
    :erosion(161_00),
    :flood(175_00),
    :fold(71_00, 13_00, 258_00),
    :fault(200_00, 34_0, 40_00),
  ]
}

// With fewer holes, a saved game would lose its last core.
expect Chapter.all.map(played => played.holes) == [3, 4, 4, 5, 5, 6]

const holes: List<Hole> = [
  Hole { rig: :surface, x: 150_00, bearing: 37 },
  Hole { rig: :surface, x: 380_00, bearing: -11 },
  Hole { rig: :tunnel, x: 145_00, bearing: 100 },
]

// A cliff's history, the places to dig, and every sample of the cores from those holes.
fn written_out(played: Chapter, seed: Seed) -> Text {
  found = generate(played, seed)
  var text = ""
  for event in found.events {
    text.add(kind_of(event).name)
    for setting in settings(event) { text.add(" {setting.value} ") }
  }

  for at in found.usual_targets { text.add("{at.x},{at.y} ") }
  for sample in resume(found, played, :usual, holes).cores.flat_map(core => core.samples) {
    text.add("{sample.at.x},{sample.at.y} {sample.rock?.name else "air"} ")
  }

  text
}

fn checksum(played: Chapter) -> u32 {
  var sum: u32 = 0
  for seed in List.filled_by(60, i => i) + [999_999] { sum = crc32(sum, written_out(played, seed)) }
  sum
}

test checksum {
  :wall   => 3822721730
  :slope  => 1777795266
  :thrust => 2232795672
  :gap    => 3766897120
  :dike   => 3658923115
  :deep   => 531483902
}
