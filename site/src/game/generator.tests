import ../geology/dial { kind_of, settings }

test "a seed always gives the same mine, and another seed another" {
  chapter = each(Chapter.all)
  expect generate(chapter, 7) == generate(chapter, 7)
  expect generate(chapter, 7).events != generate(chapter, 8).events
}

test "every chapter's mines follow its plots, on notches that the player can set" {
  chapter = each(Chapter.all)
  for seed in [0, 1, 2, 3, 4, 5, 31_337, 999_999] {
    events = generate(chapter, seed).events
    expect chapter.plots().has(events.map(kind_of))
    expect events.flat_map(settings).all(it => it.dial.nearest(it.value) == it.value)
  }
}

test "every plot keeps more than one history in a hundred" {
  chapter = each(Chapter.all)
  for plot in chapter.plots() {
    var rng = random.new(1), kept = 0
    for _ in 0..200 {
      found =
        mine.survey(invent(plot, chapter, edit rng), Hills { summit: 0, knoll: 0 }) else continue
      if is_good_puzzle(found) { kept += 1 }
      if kept > 2 { break }
    }

    expect kept > 2
  }
}

test "a thrust puts the seam above or below the old tunnel" {
  seed = each(1..6)
  found = generate(:thrust, seed)
  expect found.lost_seam.any(at => at.x < found.workings.face().x)
}
