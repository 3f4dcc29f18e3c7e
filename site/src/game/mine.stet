// A mine is a real history, and the workings that the miners have dug in it.
import ../geology/event { Event, shaft_x }
import ../geology/hills { Hills }
import ../geology/history { grain_at, is_faulted_between, rock_at }
import ../geology/point { Point, cliff_width, meter }
import ../geology/rock { Rock, seam_level }
import ./core { perfect }
import ./difficulty { Difficulty }
import ./path { cell }
import ./workings { Workings, chamber, is_in_chamber, is_within }

// Only `survey` can make one, so no generator can hand the player a seam that's out of reach.
// `usual_targets` are the real history's, in a usual game.
pub type Mine {
  pub readonly events: List<Event>,
  pub readonly workings: Workings,
  pub readonly usual_targets: List<Point>,
}
  // The old tunnel is in the seam all the way, and ends at a wall of some other stone.
  claim every at in @workings.tunnel { rock_at(@events, at) == Rock.seam }
  claim runs_east(@workings.tunnel)
  claim rock_at(@events, @workings.face().moved(50, 0)) is some(wall) and wall != Rock.seam
  // The seam goes on somewhere else, within a usual tunnel's reach.
  claim not @usual_targets.is_empty()
  claim @usual_targets == @workings.usual_targets(@events)
  claim every at in @usual_targets {
    @workings.can_reach(at, :usual) and @workings.is_lost_seam(@events, at)
  }

// The tunnel starts at the shaft, and has a point every half meter.
spec fn runs_east(tunnel: [Point]) -> Bool {
  every i in 0..tunnel.size { tunnel[i].x == 40_00 + 50 * i }
}

// The miners can't be sent to the seam that they already have, and none that's further off is
// denied them.
pub proof fn lost_seam_is_new_seam(mine: Mine, theory: [Event], at: Point) {
  spec workings = mine.workings
  spec is_lost = workings.is_lost_seam(theory, at)
  claim every worked in workings.tunnel {
    if worked.x == at.x and (worked.y - at.y).abs() <= 8_00 { not is_lost }
  }

  claim if at.x >= workings.face().x and is_within(8_00, workings.face(), at) { not is_lost }
  claim if workings.tunnel.all(worked => not is_within(8_00, worked, at)) {
    is_lost == (rock_at(theory, at) == Rock.seam)
  }
}

// Whether the real history gives such a game's tunnel somewhere to go. In about one mine in seven,
// the lost seam is too far for a hard one.
pub fn Mine.suits(self, difficulty: Difficulty) -> Bool {
  claim result == any at in @usual_targets { @workings.can_reach(at, difficulty) }

  difficulty == :usual or @usual_targets.any(at => @workings.can_reach(at, difficulty))
}

// Whether this spot has the gold that the miners are after. Their own seam can taper on well past
// the wall, so gold counts only if a fault has carried it off, or if it runs on unbroken to the
// middle of the lost seam, as it can behind a dike.
pub fn Mine.is_prize(self, at: Point) -> Bool {
  claim if result { @workings.is_lost_seam(@events, at) }
  claim if @usual_targets.has(at) { result }

  @workings.is_lost_seam(@events, at)
    and (is_faulted_between(@events, @workings.face(), at)
      or @usual_targets.any(middle => middle == at or @is_all_gold(path.between(at, middle))))
}

fn Mine.is_all_gold(self, route: [Point]) -> Bool {
  route.all(at => rock_at(@events, at) == Rock.seam)
}

// Whether a tunnel to this target would meet that seam, on its way or in its chamber.
pub fn Mine.strikes(self, target: Point) -> Bool {
  spec is_on_the_way = any at in path.between(@workings.face(), target) { @is_prize(at) }
  spec is_at_the_end = any at: Point { is_in_chamber(target, at) and @is_prize(at) }
  claim result == (is_on_the_way or is_at_the_end)
  claim if @is_prize(target) { result }

  @is_prize(target)
    or (path.between(@workings.face(), target) + chamber(target)).any(at => @is_prize(at))
}

// How much of the whole cliff a theory gets right, on the same scale as a core's agreement.
pub fn Mine.likeness(self, theory: [Event]) -> Int {
  claim 0 <= result <= 100_00
  claim if theory == @events { result == 100_00 }

  var tried = 0, right = 0
  for x in meter..cliff_width by 3 * meter {
    for y in meter..@workings.hills.height_at(x) by 3 * meter {
      at = Point { x, y }
      tried += 1
      if rock_at(theory, at) == rock_at(@events, at) { right += 1 }
    }
  }

  right * perfect / tried
}

fn next_east(at: Point) -> Point { Point { x: at.x + cell, y: at.y } }

fn is_other_stone(rock: Rock?) -> Bool { rock is not none and rock != Rock.seam }

// Sends miners into a history. It's none unless they lose the seam and could tunnel to it again.
pub fn survey(events: [Event], hills: Hills) -> Mine? {
  claim if result is some(mine) { mine.events == events and mine.workings.hills == hills }

  tunnel = follow_seam(events, hills)
  if tunnel.is_empty() { return none }
  workings = Workings { hills, tunnel }
  if not is_other_stone(rock_at(events, next_east(workings.face()))) { return none }
  usual_targets = workings.usual_targets(events)
  if usual_targets.is_empty() { return none }
  Mine { events, workings, usual_targets }
}

fn follow_seam(events: [Event], hills: Hills) -> List<Point> {
  claim every at in result { rock_at(events, at) == Rock.seam }
  claim runs_east(result)

  var tunnel = List<Point>()
  var at = Point { x: shaft_x, y: seam_level }
  while hills.cover(at) and rock_at(events, at) == Rock.seam {
    tunnel.push(at)
    grain = grain_at(events, at) else panic("the seam is here")

    // The miners steer for the middle of the seam.
    at = path.snap(next_east(Point { ..at, y: at.y + seam_level - grain.origin.y }))
  }

  tunnel
}
