import ../geology/places { at }
import ../geology/rock { Rock }
import ./generator
import ./specimens { drop, dropped, from_surface }

const truth: List<Event> = [drop]

fn started() -> Expedition { Expedition(dropped(), :wall, :usual) }

test "the shaft, the tunnel and the wall are there from the start" {
  cores = started().cores
  expect cores.map(core => core.name) == ["Shaft", "Tunnel", "Wall"]
  expect cores[1].samples.all(sample => sample.rock == Rock.seam)
  expect cores[2].samples.map(sample => sample.rock) == List.filled(20, some(Rock.sandstone))
}

test "holes run out, and one that's asked for twice is drilled once" {
  var expedition = started()
  expect expedition.drill(from_surface(250))
  expect not expedition.drill(from_surface(250))
  expect not expedition.drill(Hole { rig: :tunnel, x: 300_00, bearing: 0 })
  expect expedition.drill(from_surface(300))
  expect expedition.drill(from_surface(350))
  expect not expedition.drill(from_surface(380))
  expect expedition.cores[3..].map(core => core.name) == ["Core A", "Core B", "Core C"]
}

test "holes that cross do meet, and agree there" (seed: u8, west: u8, east: u8) {
  var expedition = Expedition(generator.generate(:deep, seed), :deep, :usual)
  expect expedition.drill(from_surface(150 + west % 40, bearing: 25 + west % 30))
  expect expedition.drill(from_surface(220 + east % 40, bearing: -25 - east % 30))
  second = Map.of(expedition.cores[4].samples, sample => (sample.at, sample.rock))
  shared = expedition.cores[3].samples.filter(sample => second.has(sample.at))
  expect not shared.is_empty()
  expect shared.all(sample => second.get(sample.at) == some(sample.rock))
}

test "the tunnel has to end in reach, on the theory's seam" {
  var expedition = started()
  expect not expedition.dig(truth, at(230, 90))
  expect not expedition.dig(truth, at(275, 70))
  expect not expedition.dig(truth, at(190, 100))
  expect expedition.dig(truth, at(274, 70))
}

test "a hard game's tunnel can go 50 m, and no further" {
  var expedition = Expedition(dropped(), :wall, :hard)
  expect not expedition.dig(truth, at(274, 70))
  expect not expedition.dig(truth, at(240, 70).moved(1, 0))
  expect expedition.dig(truth, at(240, 70))
  expect expedition.verdict()?.stars() == 3
}

test "nothing can be drilled or dug after the final tunnel" {
  var expedition = started()
  expect expedition.verdict() is none
  expect expedition.dig([], at(230, 100))
  expect not expedition.dig(truth, at(230, 70))
  expect not expedition.drill(from_surface(250))
  expect expedition.verdict()?.stars() == 0
}

test "a theory that's a little out strikes the seam, but doesn't match the core" {
  var expedition = started()
  expect expedition.drill(from_surface(250))
  expect expedition.dig([:fault(200_00, 0, -35_00)], at(230, 65))
  verdict = expedition.verdict() else panic("it's over")
  expect verdict.has_struck and verdict.cores_matched == 3 and verdict.core_count == 4
  expect not verdict.explains_cores()
}

test "a tunnel that only clips the tail of the old seam hasn't found the lost one" {
  // The lost seam is 36 m up and to the west. This goes down to the east, on no theory at all.
  var expedition = Expedition(generator.generate(:thrust, 163), :thrust, :usual)
  expect expedition.dig([], Point { x: 211_50, y: 99_50 })
  expect expedition.verdict()?.has_struck == false
}

test "the real history earns three stars in every chapter" {
  played = each(Chapter.all)
  found = generator.generate(played, 3)
  var expedition = Expedition(found, played, :usual)
  expect expedition.drill(from_surface(260, bearing: -10))
  expect expedition.dig(found.events, found.usual_targets[0])
  expect expedition.verdict()?.stars() == 3
}

fn stars_for(has_struck: Bool, cores_matched: Size, likeness: Int) -> Size {
  Verdict { has_struck, cores_matched, core_count: 4, likeness }.stars()
}

test stars_for {
  false, 3, 89_99 => 0
  true, 3, 89_99  => 1
  false, 4, 89_99 => 1
  false, 3, 90_00 => 1
  true, 4, 90_00  => 3
}

fn hard_verdicts(played: Chapter, theory: [Event]) -> List<Verdict> {
  found = generator.generate(played, played.first_seed)
  found.workings.targets(theory, :hard).filter_map(target => {
    var expedition = Expedition(found, played, :hard)
    _ = expedition.dig(theory, target)
    expedition.verdict()
  })
}

test "in a hard game, every target on the truth wins, and every one on a poor guess misses" {
  deep = generator.generate(:deep, 1)
  expect hard_verdicts(:deep, deep.events).map(verdict => verdict.stars()) == [3, 3, 3, 3, 3]
  missed = hard_verdicts(:wall, [:fault(211_00, 24_0, -30_00)])
  expect missed.size == 54 and not missed.any(verdict => verdict.has_struck)
}
