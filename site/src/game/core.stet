// A core is the rock along one path. The player's theory is judged by cutting the same path in it.
import ../geology/event { Event }
import ../geology/history { rock_at }
import ../geology/point { Point }
import ../geology/rock { Rock }

pub data Sample { at: Point, rock: Rock? }
pub data Core { name: Text, samples: List<Sample> }

// Agreement is counted in hundredths of a percent.
pub const perfect = 100_00
pub const close_enough = 90_00

pub fn cut(name: Str, events: [Event], path: [Point]) -> Core {
  claim result.is_cut_from(events)
  claim result.path() == path

  Core { name, samples: path.map(at => Sample { at, rock: rock_at(events, at) }) }
}

pub fn Core.path(self) -> List<Point> { @samples.map(sample => sample.at) }

pub spec fn Core.is_cut_from(self, events: [Event]) -> Bool {
  every sample in @samples { sample.rock == rock_at(events, sample.at) }
}

pub fn Sample.agrees_with(self, events: [Event]) -> Bool { @rock == rock_at(events, @at) }

// How much of this core a theory gets right.
pub fn Core.agreement(self, theory: [Event]) -> Int {
  claim 0 <= result <= perfect
  claim (result == perfect) == @is_cut_from(theory)
  claim if not @samples.is_empty() {
    result
      == @samples.count(sample => sample.rock == rock_at(theory, sample.at)) * 100_00
        / @samples.size
  }

  if @samples.is_empty() { return perfect }
  @samples.count(sample => sample.agrees_with(theory)) * perfect / @samples.size
}

pub fn Core.is_matched_by(self, theory: [Event]) -> Bool {
  spec right = @samples.count(sample => sample.rock == rock_at(theory, sample.at))
  claim result == (10 * right >= 9 * @samples.size)

  @agreement(theory) >= close_enough
}

// The cores' average agreement, in which a short one counts as much as a long one.
pub fn fit(cores: [Core], theory: [Event]) -> Int {
  if cores.is_empty() { return perfect }
  cores.sum(core => core.agreement(theory)) / cores.size
}

// This rounds down, so that a figure never looks as if it had reached a mark that it has missed.
pub fn percent(agreement: Int) -> Int { agreement / 100 }
