// Invents histories at random, and keeps the first that makes a good puzzle. A seed has to give
// the same cliff for good, so this draws only by calls that `random` keeps the same across
// releases.
import random { Rng }
import ../geology/dial { Dial, Kind, kind_of }
import ../geology/event { Event }
import ../geology/hills { Hills }
import ../geology/point { cliff_width, degree, meter }
import ./chapter { Chapter, Seed }
import ./core { perfect }
import ./mine { Mine }

// Every chapter keeps more than one history in a hundred, so this many tries can't all be bad luck.
const most_tries = 10_000

pub fn generate(chapter: Chapter, seed: Seed) -> Mine {
  claim is_worth_playing(result)
  claim chapter.plots().has(result.events.map(kind_of))

  var rng = random.stream(seed, Int(chapter))
  plots = chapter.plots()
  plot = plots[rng.below(plots.size)]
  hills = Hills { summit: rng.below(cliff_width), knoll: rng.below(cliff_width) }
  for _ in 0..most_tries {
    found = mine.survey(invent(plot, chapter, edit rng), hills) else continue
    if is_good_puzzle(found) { return found }
  }

  panic("no history suits this chapter")
}

fn invent(plot: [Kind], chapter: Chapter, edit rng: Rng) -> List<Event> {
  claim result.map(kind_of) == plot

  worn_level = pick(:level, 135 * meter, 165 * meter, edit rng)
  var events = List<Event>()
  for kind in plot {
    events.push(match kind {
      :tilt => :tilt(either_sign(:angle, 4 * degree, 11 * degree, edit rng))
      :fold => invent_fold(edit rng)
      :fault => if chapter == :thrust { invent_thrust(edit rng) } else { invent_fault(edit rng) }
      :erosion => :erosion(worn_level)
      :flood => :flood(worn_level + pick(:throw, 10 * meter, 18 * meter, edit rng))
      :dike => :dike(
        pick(:place, 170 * meter, 310 * meter, edit rng),
        either_sign(:lean, 10 * degree, 35 * degree, edit rng),
      )
    })
  }

  events
}

fn invent_fold(edit rng: Rng) -> Event {
  :fold(
    pick(:crest, 60 * meter, 340 * meter, edit rng),
    pick(:height, 10 * meter, 20 * meter, edit rng),
    pick(:wavelength, 180 * meter, 300 * meter, edit rng),
  )
}

fn invent_fault(edit rng: Rng) -> Event {
  :fault(
    pick(:place, 130 * meter, 320 * meter, edit rng),
    either_sign(:lean, 12 * degree, 42 * degree, edit rng),
    either_sign(:throw, 22 * meter, 52 * meter, edit rng),
  )
}

// A thrust lies low, and the side that's on top of it goes up.
fn invent_thrust(edit rng: Rng) -> Event {
  lean = either_sign(:lean, 48 * degree, 58 * degree, edit rng)
  throw = pick(:throw, 24 * meter, 40 * meter, edit rng)
  :fault(
    pick(:place, 170 * meter, 240 * meter, edit rng),
    lean,
    if lean < 0 { throw } else { -throw },
  )
}

fn pick(dial: Dial, low: Int, high: Int, edit rng: Rng) -> Int {
  low + dial.step * rng.below((high - low) / dial.step + 1)
}

fn either_sign(dial: Dial, low: Int, high: Int, edit rng: Rng) -> Int {
  size = pick(dial, low, high, edit rng)
  if rng.float() < 0.5 { size } else { -size }
}

// A mine is always fair. A good one also has room to work in, a seam that has really gone
// somewhere, and no event that has left too little trace to be found.
spec fn is_worth_playing(mine: Mine) -> Bool {
  face = mine.workings.face()
  has_room = 150_00 <= face.x <= 240_00
    and every at in mine.workings.tunnel { 55_00 <= at.y <= 150_00 }
  has_gone = mine.usual_targets.size >= 30
    and every at in mine.usual_targets { face.distance(at) >= 20_00 }
  has_room and has_gone and every i in 0..mine.events.size {
    mine.likeness(mine.events[..i] + mine.events[i + 1..]) < 98_00
  }
}

fn is_good_puzzle(mine: Mine) -> Bool {
  claim result == is_worth_playing(mine)

  face = mine.workings.face()
  150 * meter <= face.x <= 240 * meter
    and mine.workings.tunnel.all(at => 55 * meter <= at.y <= 150 * meter)
    and mine.usual_targets.size >= 30
    and mine.usual_targets.all(at => face.distance(at) >= 20 * meter)
    and List.filled_by(mine.events.size, i => i).all(i => leaves_a_trace(mine, i))
}

fn leaves_a_trace(mine: Mine, index: Size) -> Bool {
  mine.likeness(mine.events[..index] + mine.events[index + 1..]) < perfect * 98 / 100
}
