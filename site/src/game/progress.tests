import ../geology/event { Event }
import ../geology/hills { Hills }
import ./theory { Step }

const truth: List<Event> = [:fault(200_00, 0, -30_00)]
const on_the_seam = Point { x: 230_00, y: 70_00 }

fn dropped() -> Mine {
  mine.survey(truth, Hills { summit: 0, knoll: 0 }) else panic("it's in reach")
}

fn from_surface(x: Int) -> Hole { Hole { rig: :surface, x: x * 100, bearing: 0 } }

test "a hole that's repeated, impossible or one too many is left out, and the rest are kept" {
  past_the_wall = Hole { rig: :tunnel, x: 300_00, bearing: 0 }
  saved = [from_surface(250), from_surface(250), past_the_wall, from_surface(90), from_surface(300)]
  expect resume(dropped(), 2, saved).holes == [from_surface(250), from_surface(90)]
}

test "a save with straight up drilled both ways keeps one, and gets the other hole back" {
  saved = [-180, 180].map(bearing => Hole { rig: :tunnel, x: 150_00, bearing })
  expect resume(dropped(), 2, saved).holes == [saved[0]]
}

test "a tunnel is kept only if the miners would have dug it" {
  ending = Ending { theory: truth, target: on_the_seam }
  expect resume(dropped(), 2, [from_surface(250)], ending: ending).ending == ending
  expect resume(dropped(), 2, [], ending: Ending { ..ending, theory: [] }).ending is none
  far_off = Point { x: Int.max_value(), y: Int.min_value() }
  expect resume(dropped(), 2, [], ending: Ending { ..ending, target: far_off }).ending is none
}

test "a tunnel that was left out doesn't come back when the theory comes to suit it" {
  var saved = Progress { target: on_the_seam }
  expect saved.play(dropped(), 2, :revise([], [Step { id: 1, event: truth[0] }]))
  expect saved.ending() is none
  expect saved.play(dropped(), 2, :dig(Ending { theory: truth, target: on_the_seam }))
  expect saved.ending() == Ending { theory: truth, target: on_the_seam }
}
