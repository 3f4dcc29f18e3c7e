import ./chapter { Chapter }
import ./generator
import ./mine { Mine }
import ./progress
import ./specimens { from_surface }

// Holes that zigzag across the cliff.
fn drilled(found: Mine, played: Chapter, count: Size) -> List<Core> {
  holes = List.filled_by(count, i => {
    from_surface(130 + 240 * i / (count - 1), bearing: if i % 2 == 0 { 20 } else { -20 })
  })

  progress.resume(found, played, :usual, holes).cores
}

test "a theory that's a little out on every dial is tuned until it explains the cliff" {
  chapter = each(Chapter.all)
  found = generator.generate(chapter, chapter.first_seed)
  cores = drilled(found, chapter, chapter.holes)
  rough = nudged(found.events, nudges(found.events, [2]))
  tuned = tune(cores, rough)
  expect fit(cores, tuned) > fit(cores, rough)
  expect cores.all(core => core.is_matched_by(tuned))
  expect found.likeness(tuned) >= 90_00
}

test "a perfect theory is left alone, and so is an empty one" {
  found = generator.generate(:slope, 1)
  expect tune(drilled(found, :slope, 2), found.events) == found.events
  expect tune(drilled(found, :slope, 2), []) == []
}

test "a core that only just matches isn't given up for a better average" {
  holes = [
    from_surface(201, bearing: 20),
    from_surface(281, bearing: 10),
    from_surface(342, bearing: -40),
  ]
  cores = progress.resume(generator.generate(:slope, 0), :slope, :usual, holes).cores
  rough: List<Event> = [:tilt(-4_0), :fault(186_00, 37_0, 40_00)]
  expect cores.all(core => core.is_matched_by(rough))
  tuned = tune(cores, rough)
  expect cores.all(core => core.is_matched_by(tuned))
  expect fit(cores, tuned) > fit(cores, rough)
}
