import ../geology/dial { kind_of, settings }
import ./specimens { drop, ground, surveyed }

test "a seed always gives the same mine, and another seed another" {
  chapter = each(Chapter.all)
  expect generate(chapter, 7) == generate(chapter, 7)
  expect generate(chapter, 7).events != generate(chapter, 8).events
}

test "every chapter's mines follow its plots, on notches that the player can set" {
  chapter = each(Chapter.all)
  for seed in [0, 1, 2, 3, 4, 5, 31_337, 999_999] {
    events = generate(chapter, seed).events
    expect chapter.plots().has(events.map(kind_of))
    expect events.flat_map(settings).all(it => it.dial.nearest(it.value) == it.value)
  }
}

test "every plot keeps more than one history in a hundred" {
  chapter = each(Chapter.all)
  for plot in chapter.plots() {
    var rng = random.new(1), kept = 0
    for _ in 0..200 {
      found = mine.survey(invent(plot, chapter, edit rng), ground) else continue
      if is_good_puzzle(found) { kept += 1 }
      if kept > 2 { break }
    }

    expect kept > 2
  }
}

test "a thrust puts the seam above or below the old tunnel" {
  seed = each(1..6)
  found = generate(:thrust, seed)
  expect found.usual_targets.any(at => at.x < found.workings.face().x)
}

test "a history is thrown out if any one of its events leaves next to no trace" {
  expect is_kept([drop]) and is_kept([:tilt(4_0), drop, :dike(300_00, 0)])

  // A tilt by nothing, a dike that's half out of the cliff, and a flood with nothing to fill.
  idle = each(Event.tilt(0), Event.dike(0, 0), Event.flood(150_00))
  expect not is_kept([idle, drop]) and not is_kept([drop, idle])
}

test "a history is thrown out if the seam has hardly moved, or its wall is off to one side" {
  expect is_kept([:fault(200_00, 0, -20_00)]) and not is_kept([:fault(200_00, 0, -19_00)])
  expect is_kept([:fault(150_00, 0, -30_00)]) and not is_kept([:fault(149_00, 0, -30_00)])
  expect is_kept([:fault(240_00, 0, -30_00)]) and not is_kept([:fault(241_00, 0, -30_00)])
}

fn is_kept(events: [Event]) -> Bool { is_good_puzzle(surveyed(events)) }
