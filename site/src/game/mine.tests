import ../geology/places { at }
import ./chapter { Chapter }
import ./generator
import ./specimens { dropped, ground, surveyed }

test "the miners follow the seam as far as the fault" {
  expect dropped().workings.tunnel == path.between(at(40, 100), at(200, 100))
}

test "the miners follow the seam over a fold" {
  events: List<Event> = [:fold(140_00, 20_00, 200_00), :fault(240_00, 0, -30_00)]
  mine = surveyed(events)
  expect mine.workings.tunnel_at(140 * meter) == at(140, 140)
  expect mine.workings.face() == at(240, 100)
}

test "a usual game's targets follow the lost seam as far as its tunnel can go" {
  // 74 m across and 30 m down is 79.8 m.
  expect dropped().usual_targets == List.filled_by(74, i => at(201 + i, 70))
}

test "a hard game's targets stop at 50 m" {
  // 40 m across and 30 m down is just 50 m.
  mine = dropped()
  expect mine.workings.targets(mine.events, :hard) == List.filled_by(40, i => at(201 + i, 70))
  expect mine.workings.targets(mine.events, :usual) == mine.usual_targets
}

fn suits_hard(slip: Int) -> Bool { surveyed([:fault(200_00, 24_0, slip * meter)]).suits(:hard) }

test suits_hard {
  -49 => true
  -50 => true
  -51 => false
}

test "a history is refused if the seam never ends" {
  expect survey([], ground) is none
  expect survey([:tilt(5_0)], ground) is none
}

test "a history is refused if the seam has gone too far, or has been worn away" {
  expect survey([:fault(200_00, 0, -70_00)], ground) is not none
  expect survey([:fault(200_00, -45_0, -70_00)], ground) is none
  expect survey([:fault(200_00, 0, 40_00), :erosion(120_00), :flood(130_00)], ground) is none
}

test "a history is refused if the seam ends in the open air, or isn't at the shaft" {
  expect survey([:erosion(110_00), :fault(200_00, 0, -30_00)], ground) is none
  expect survey([:fault(10_00, 0, -30_00)], ground) is none
}

test "a tunnel strikes if it crosses the lost seam, or its chamber touches it" {
  mine = dropped()
  expect mine.strikes(at(230, 70))
  expect mine.strikes(at(230, 50))
  expect mine.strikes(at(230, 75))
  expect not mine.strikes(at(230, 77))

  // The chamber is round, as it's drawn, so it reaches sideways across the fault too.
  expect mine.strikes(at(198, 70))
  expect not mine.strikes(at(196, 70))
}

test "a fault is looked for where it was when it slipped, though a later one has moved it" {
  // The second fault drops the first, and so the first's plane now crosses 70 m up at 200 m.
  events: List<Event> = [:fault(200_00, 45_0, -20_00), :fault(100_00, 0, -30_00)]
  expect is_faulted_between(events, at(195, 70), at(205, 70))
  expect not is_faulted_between(events, at(165, 70), at(175, 70))
  expect is_faulted_between(events, at(95, 70), at(105, 70))
}

test "the seam that the miners already have isn't a strike" {
  mine = dropped()
  expect not mine.strikes(at(150, 100))
  expect not mine.strikes(at(230, 100))
}

// The gold within 80 m of a spot that a miner could follow from there, without cutting other stone.
fn joined_to(start: Point, mine: Mine) -> Set<Point> {
  var found = Set.of([start])
  var unvisited: List<Point> = [start]
  while unvisited.pop() is some(from) {
    for next in [
      from.moved(cell, 0),
      from.moved(-cell, 0),
      from.moved(0, cell),
      from.moved(0, -cell),
    ] {
      if found.has(next) or next.distance(start) > 80 * meter { continue }
      if rock_at(mine.events, next) != Rock.seam { continue }
      found.add(next)
      unvisited.push(next)
    }
  }

  found
}

fn expect_only_the_lost_seam_strikes(mine: Mine) {
  face = mine.workings.face()
  old_seam = joined_to(face, mine)

  // If the two touch, no answer fits both rules. Those rare cliffs are among README.md's limits.
  if mine.usual_targets.any(spot => old_seam.has(spot)) { return }
  for spot in old_seam {
    if spot.x >= face.x { expect not mine.strikes(spot) }
  }

  for spot in joined_to(mine.usual_targets[0], mine) {
    is_clear_of_tunnel = mine.workings.tunnel_at(spot.x).distance(spot) > 8 * meter
    if is_clear_of_tunnel and mine.workings.can_reach(spot, :usual) { expect mine.strikes(spot) }
  }
}

test "no gold that's joined to the old tunnel is a strike, and all that's joined to the lost seam is" (
  chapter: Chapter,
  seed: u16,
) {
  set_time_limit(120s)
  expect_only_the_lost_seam_strikes(generator.generate(chapter, seed))
}

test "only the lost seam strikes, with the longest tails, behind a dike and by the old tunnel" {
  (chapter, seed) = each(
    (Chapter.thrust, 756),
    (Chapter.thrust, 3787),
    (Chapter.gap, 2602),
    (Chapter.gap, 4584),
    (Chapter.dike, 1343),
    (Chapter.deep, 527),
    (Chapter.dike, 2972),
    (Chapter.dike, 4188),
    (Chapter.thrust, 2056),
  )
  expect_only_the_lost_seam_strikes(generator.generate(chapter, seed))
}

test "a sliver of lost seam that no fault carried off can miss" {
  mine = generator.generate(:dike, 8)
  sliver = mine.workings.face().moved(13 * meter, -3 * meter)
  expect mine.workings.is_lost_seam(mine.events, sliver)
  expect not is_faulted_between(mine.events, mine.workings.face(), sliver)
  expect not mine.strikes(sliver)
}

test "seam is lost once it's more than 8 m from the old tunnel, or from its end" {
  workings = dropped().workings
  expect not workings.is_lost_seam([], at(208, 100))
  expect workings.is_lost_seam([], at(208, 100).moved(1, 0))
  slipped: List<Event> = [:fault(100_00, 0, each(-8_00, 8_00))]
  for y in [92, 108] { expect not workings.is_lost_seam(slipped, at(150, y)) }
  expect [91, 109].any(y => workings.is_lost_seam(slipped, at(150, y)))
}

test "a theory's likeness is the share of the cliff that it has right" {
  mine = dropped()
  expect mine.likeness(mine.events) == perfect

  // This has the west half right, and only granite in the east.
  half =
    mine.likeness([:fault(200_00, 0, 70_00), :fault(200_00, 0, 70_00), :fault(200_00, 0, 70_00)])
  expect 49_00 <= half <= 51_00
}

test "likeness counts all the rock under the hills alike, and none of the sky" {
  mine = dropped()
  expect mine.likeness(mine.events + [:erosion(214_00)]) == perfect

  // The ground is 202 m up on average, so this leaves 60, 90 or 180 m of that.
  level = each(60, 90, 180)
  expect (mine.likeness(mine.events + [:erosion(level * meter)]) - level * perfect / 202).abs()
    < 1_00
}

test "likeness looks at the cliff from edge to edge" {
  mine = dropped()

  // A dike is 10 m of the cliff's 400, and its samples are 3 m apart.
  place = each(5_00, 123_00, 395_00)
  expect 96_70 < mine.likeness(mine.events + [:dike(place, 0)]) < 98_00
}
