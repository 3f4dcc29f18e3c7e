import ../geology/event { Event }
import ../geology/places { at }
import ./specimens { drop, dropped, from_surface, surveyed }
import ./theory { Step }

const truth: List<Event> = [drop]
const on_the_seam = at(230, 70)

// A hard game in the first chapter has two holes.
test "a hole that's repeated, impossible or one too many is left out, and the rest are kept" {
  past_the_wall = Hole { rig: :tunnel, x: 300_00, bearing: 0 }
  saved = [from_surface(250), from_surface(250), past_the_wall, from_surface(90), from_surface(300)]
  expect resume(dropped(), :wall, :hard, saved).holes == [from_surface(250), from_surface(90)]
}

test "a save with straight up drilled both ways keeps one, and gets the other hole back" {
  saved = [-180, 180].map(bearing => Hole { rig: :tunnel, x: 150_00, bearing })
  expect resume(dropped(), :wall, :hard, saved).holes == [saved[0]]
}

test "a tunnel is kept only if the miners would have dug it" {
  ending = Ending { theory: truth, target: on_the_seam }
  expect resume(dropped(), :wall, :usual, [from_surface(250)], ending: ending).ending == ending
  expect resume(dropped(), :wall, :usual, [], ending: Ending { ..ending, theory: [] }).ending
    is none
  far_off = Point { x: Int.max_value(), y: Int.min_value() }
  expect resume(dropped(), :wall, :usual, [], ending: Ending { ..ending, target: far_off }).ending
    is none
}

test "a tunnel that was left out doesn't come back when the theory comes to suit it" {
  var saved = Progress { target: on_the_seam }
  expect saved.play(dropped(), :wall, :usual, :revise([], [Step { id: 1, event: drop }]))
  expect saved.ending() is none
  expect saved.play(dropped(), :wall, :usual, :dig(Ending { theory: truth, target: on_the_seam }))
  expect saved.ending() == Ending { theory: truth, target: on_the_seam }
}

test "an edit to the theory doesn't change the fieldwork, which resumes as the whole save does" {
  begun = Progress { holes: [from_surface(250)], is_hard: each(false, true) }
  edited = Progress { ..begun, steps: [Step { id: 1, event: drop }] }
  expect edited.fieldwork() == begun.fieldwork()
  for saved in [edited, Progress { ..edited, target: on_the_seam }] {
    expect saved.fieldwork().resumed(dropped(), :wall, :usual)
      == saved.resumed(dropped(), :wall, :usual)
  }
}

test "the first hole fixes a game, whatever is asked for later" {
  (first, later) = (each(Difficulty.all), each(Difficulty.all))
  var saved = Progress {}
  expect saved.play(dropped(), :wall, first, :drill(from_surface(100)))
  for x in [150, 250, 300] {
    _ = saved.play(dropped(), :wall, later, :drill(from_surface(x)))
  }

  expect saved.difficulty(dropped(), later) == first
  expect saved.holes.size == if first == :hard { 2 } else { 3 }

  // This is 67 m from the wall.
  expect saved.play(dropped(), :wall, later, :dig(Ending { theory: [], target: at(267, 100) }))
    == (first == :usual)
}

test "a tunnel fixes whether a game is hard, and a theory or a refused move doesn't" {
  var saved = Progress {}
  expect saved.play(dropped(), :wall, :hard, :revise([], [Step { id: 1, event: drop }]))
  expect not saved.play(dropped(), :wall, :hard, :dig(Ending {
    theory: truth,
    target: on_the_seam.moved(30_00, 0),
  }))

  expect saved.fixed_as() is none and saved.difficulty(dropped(), :usual) == :usual
  expect saved.play(dropped(), :wall, :hard, :dig(Ending { theory: truth, target: on_the_seam }))
  expect saved.difficulty(dropped(), :usual) == :hard
}

test "a game from before there were hard ones is usual" {
  saved = json.decode<Progress>(
    each(`{"holes":[{"rig":"surface","x":25000,"bearing":0}]}`, `{"target":{"x":26700,"y":10000}}`)
  )
  expect saved.difficulty(dropped(), :hard) == :usual
}

test "a game isn't hard if its seam is beyond 50 m, even if it's saved as hard" {
  far = surveyed([:fault(200_00, 0, -51_00)])
  var saved = each(Progress {}, Progress { holes: [from_surface(100)], is_hard: true })
  expect saved.difficulty(far, :hard) == :usual
  expect saved.play(far, :wall, :hard, :drill(from_surface(250)))
  expect saved.fixed_as() == Difficulty.usual
}
