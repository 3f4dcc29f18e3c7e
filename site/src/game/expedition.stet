// One attempt on one mine: the cores so far, and the final tunnel once it's been dug.
import ../geology/event { Event }
import ../geology/point { Point, meter }
import ./chapter { Chapter }
import ./core { Core, close_enough }
import ./difficulty { Difficulty }
import ./hole { Hole }
import ./mine { Mine }
import ./path
import ./workings { Workings, is_within }

// The shaft, the old tunnel and the wall are there to read before any hole is drilled.
pub const given_cores = 3

const wall_probe = 10 * meter

// The theory is kept as it stood when the tunnel was dug, since the cliff gives the answer away.
pub data Ending { theory: List<Event>, target: Point }

pub type Expedition {
  pub readonly mine: Mine,
  pub readonly allowance: Size,
  pub readonly difficulty: Difficulty,
  pub readonly holes: List<Hole>,
  pub readonly cores: List<Core>,
  pub readonly ending: Ending?,
}
  // Every core is cut from the mine's one history.
  claim every core in @cores { core.is_cut_from(@mine.events) }
  claim are_allowed(@holes, @allowance, @mine.workings)
  // Each hole has its own core, which runs its whole length.
  claim @cores.size == given_cores + @holes.size
  claim every i in 0..@holes.size {
    runs_along(@cores[given_cores + i], @holes[i], @mine.workings)
  }
  claim if @ending is some(dug) { dug.is_allowed(@mine.workings, @difficulty) }
  // The lost seam is within the reach of this game's own tunnel.
  claim @mine.suits(@difficulty)

// There are no more holes than the allowance, the rig can drill them all, and no two go the same
// way.
pub spec fn are_allowed(holes: [Hole], allowance: Size, workings: Workings) -> Bool {
  holes.size <= allowance and every i in 0..holes.size {
    holes[i].is_possible(workings)
      and every earlier in 0..i { holes[earlier].route(workings) != holes[i].route(workings) }
  }
}

spec fn runs_along(drilled: Core, hole: Hole, workings: Workings) -> Bool {
  drilled.path() == path.between(hole.collar(workings), hole.tip(workings))
}

// The tunnel is within reach, and goes to where its theory has lost seam.
pub spec fn Ending.is_allowed(self, workings: Workings, difficulty: Difficulty) -> Bool {
  workings.can_reach(@target, difficulty) and workings.is_lost_seam(@theory, @target)
}

pub fn Expedition.new(take mine: Mine, played: Chapter, difficulty: Difficulty) -> Expedition {
  require mine.suits(difficulty)

  claim identical(result.mine, mine) and result.allowance == difficulty.allowance(played)
  claim result.difficulty == difficulty
  claim result.holes.is_empty() and result.ending is none

  workings = mine.workings
  face = workings.face()
  wall = Point { ..face, x: face.x + path.cell }
  cores: List<Core> = [
    core.cut("Shaft", mine.events, path.between(workings.shaft_top(), workings.tunnel[0])),
    core.cut("Tunnel", mine.events, workings.tunnel),
    core.cut("Wall", mine.events, path.between(wall, Point { ..face, x: face.x + wall_probe })),
  ]
  allowance = difficulty.allowance(played)
  Expedition { mine, allowance, difficulty, holes: [], cores, ending: none }
}

pub fn Expedition.holes_left(self) -> Size { @allowance - @holes.size }

pub fn Expedition.has_drilled(self, hole: Hole) -> Bool {
  @holes.any(earlier => earlier.route(@mine.workings) == hole.route(@mine.workings))
}

pub fn Expedition.can_drill(self, hole: Hole) -> Bool {
  @ending is none
    and @holes_left() > 0
    and not @has_drilled(hole)
    and hole.is_possible(@mine.workings)
}

pub fn Expedition.drill(edit self, hole: Hole) -> Bool {
  claim result
    == (old @ending is none and are_allowed(old @holes + [hole], @allowance, @mine.workings))
  claim if result { @holes == old @holes + [hole] } else { identical(self, old self) }
  claim identical(@mine, old @mine) and @cores[..old @cores.size] == old @cores
  claim @allowance == old @allowance and @difficulty == old @difficulty and @ending == old @ending
  claim if old @ending is not none { identical(self, old self) }

  if not @can_drill(hole) { return false }
  @cores.push(core.cut("Core {letter(@holes.size)}", @mine.events, hole.route(@mine.workings)))
  @holes.push(hole)
  true
}

pub fn letter(index: Size) -> Text { "{Char(u8('A' + index))}" }

// The miners will only dig to a place where the theory puts the lost seam.
pub fn Expedition.can_dig(self, theory: [Event], target: Point) -> Bool {
  @ending is none
    and @mine.workings.can_reach(target, @difficulty)
    and @mine.workings.is_lost_seam(theory, target)
}

pub fn Expedition.dig(edit self, theory: [Event], target: Point) -> Bool {
  claim result
    == (old @ending is none and Ending { theory, target }.is_allowed(@mine.workings, @difficulty))
  claim if result { @ending == Ending { theory, target } } else { identical(self, old self) }
  claim identical(@mine, old @mine) and @cores == old @cores
  claim @allowance == old @allowance and @difficulty == old @difficulty and @holes == old @holes

  // There's only one final tunnel.
  claim if old @ending is not none { identical(self, old self) }

  if not @can_dig(theory, target) { return false }
  @ending = Ending { theory, target }
  true
}

pub data Verdict { has_struck: Bool, cores_matched: Size, core_count: Size, likeness: Int }

pub fn Expedition.verdict(self) -> Verdict? {
  claim (result is none) == (@ending is none)

  // The tunnel is judged by the real rock, and the theory is the one that it was dug on.
  claim if result is some(judged) and @ending is some(dug) {
    judged.has_struck == @mine.strikes(dug.target)
      and judged.explains_cores() == @cores.all(core => core.is_matched_by(dug.theory))
      and judged.likeness == @mine.likeness(dug.theory)
  }

  ending = try @ending
  Verdict {
    has_struck: @mine.strikes(ending.target),
    cores_matched: @cores.count(core => core.is_matched_by(ending.theory)),
    core_count: @cores.size,
    likeness: @mine.likeness(ending.theory),
  }
}

pub fn Verdict.explains_cores(self) -> Bool { @cores_matched == @core_count }

pub fn Verdict.explains_cliff(self) -> Bool {
  claim result == (@likeness >= 90_00)

  @likeness >= close_enough
}

pub fn Verdict.stars(self) -> Size {
  claim result == star(@has_struck) + star(@cores_matched == @core_count) + star(@likeness >= 90_00)

  [@has_struck, @explains_cores(), @explains_cliff()].count(is_earned => is_earned)
}

spec fn star(is_earned: Bool) -> Int {
  if is_earned { 1 } else { 0 }
}

// Wherever two cores pass through the same cell, they show the same rock.
pub proof fn crossing_cores_agree(expedition: Expedition) {
  claim every first in expedition.cores {
    every second in expedition.cores {
      every a in first.samples {
        every b in second.samples {
          if a.at == b.at { a.rock == b.rock }
        }
      }
    }
  }
}

// Every game can be won, hard or not. The real history matches all the cores, the miners will dig
// where it says, and that tunnel strikes the seam.
pub proof fn the_truth_wins(expedition: Expedition) {
  require expedition.ending is none

  spec mine = expedition.mine
  spec limit = if expedition.difficulty == :hard { 50_00 } else { 80_00 }
  claim every core in expedition.cores { core.agreement(mine.events) == 100_00 }
  claim any target in mine.usual_targets { is_within(limit, mine.workings.face(), target) }
  claim every target in mine.usual_targets {
    mine.strikes(target)
      and expedition.can_dig(mine.events, target)
        == (expedition.difficulty == :usual or is_within(50_00, mine.workings.face(), target))
  }
}

// A player who has worked out the real history gets all three stars, at any target that it offers.
pub proof fn the_truth_earns_every_star(expedition: Expedition) {
  claim if expedition.verdict() returns some(judged) {
    if expedition.ending is some(dug)
        and dug.theory == expedition.mine.events
        and expedition.mine.workings.targets(dug.theory, expedition.difficulty).has(dug.target) {
      judged.stars() == 3
    }
  }
}
