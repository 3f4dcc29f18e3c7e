// Polishes the numbers in a theory that's nearly right. It sees only the cores, as the player does,
// and never adds, removes or reorders an event.
import ../geology/dial { Dial, kind_of, settings, turned }
import ../geology/event { Event }
import ./core { Core, fit }

// Below this fit, finding the story is still the player's job.
pub const fit_needed = 70_00

const most_rounds = 40

data Nudge { index: Size, dial: Dial, notches: Int }

export fn tune(cores: List<Core>, theory: List<Event>) -> List<Event> {
  claim fit(cores, result) >= fit(cores, theory)
  claim is_same_story(result, theory)

  // It never costs the star for matching every core.
  claim if cores.all(core => core.is_matched_by(theory)) {
    cores.all(core => core.is_matched_by(result))
  }

  var best = theory
  for _ in 0..most_rounds {
    // Two dials often have to move together, as when a fault swings about a point in a core. That
    // takes much longer to try, so it's the last resort.
    best = improved(cores, best, single_nudges(best))
      else improved(cores, best, paired_nudges(best))
      else break
  }

  best
}

spec fn is_same_story(a: [Event], b: [Event]) -> Bool {
  a.size == b.size and every i in 0..a.size { kind_of(a[i]) == kind_of(b[i]) }
}

// Tries each move in turn, and keeps those that help. It's none if none did.
fn improved(cores: [Core], theory: List<Event>, moves: [List<Nudge>]) -> List<Event>? {
  claim if result is some(better) {
    fit(cores, better) > fit(cores, theory)
      and is_same_story(better, theory)
      and if explains(cores, theory) { explains(cores, better) }
  }

  (starting_fit, was_explained) = (fit(cores, theory), explains(cores, theory))
  var best = theory, best_fit = starting_fit
  for move in moves {
    if best_fit == core.perfect { break }
    candidate = nudged(best, move)
    candidate_fit = fit(cores, candidate)
    if candidate_fit <= best_fit { continue }

    // A better average isn't worth a core, once they all match.
    if was_explained and not explains(cores, candidate) { continue }
    (best, best_fit) = (candidate, candidate_fit)
  }

  if best_fit > starting_fit { best } else { none }
}

fn explains(cores: [Core], theory: [Event]) -> Bool {
  cores.all(core => core.is_matched_by(theory))
}

fn nudged(theory: List<Event>, move: [Nudge]) -> List<Event> {
  claim is_same_story(result, theory)

  var events = theory
  for nudge in move {
    event = events[nudge.index]
    setting =
      settings(event).first_where(it => it.dial == nudge.dial) else panic("it has this dial")
    events[nudge.index] = turned(event, nudge.dial, setting.value + nudge.notches * nudge.dial.step)
  }

  events
}

fn nudges(theory: [Event], sizes: [Int]) -> List<Nudge> {
  var found = List<Nudge>()
  for notches in sizes {
    for index, event in theory {
      for setting in settings(event) { found.push(Nudge { index, dial: setting.dial, notches }) }
    }
  }

  found
}

fn single_nudges(theory: [Event]) -> List<List<Nudge>> {
  nudges(theory, [1, -1, 2, -2, 4, -4, 8, -8]).map(nudge => [nudge])
}

fn paired_nudges(theory: [Event]) -> List<List<Nudge>> {
  all = nudges(theory, [1, -1, 3, -3])
  var pairs = List<List<Nudge>>()
  for i, first in all {
    for second in all[..i] {
      if first.index != second.index or first.dial != second.dial { pairs.push([first, second]) }
    }
  }

  pairs
}
