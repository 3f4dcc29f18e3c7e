// The places in a log where one rock gives way to another, and how a theory does at them.
import ../geology/continuity { is_broken, shear, unbroken_beds_formed_together }
import ../geology/dial { kind_of }
import ../geology/event { Event }
import ../geology/history { rock_at }
import ../geology/point { Point, cliff_height, meter }
import ../geology/rock { Rock }
import ./chapter { Chapter }
import ./core { Core }
import ./log
import ./path { cell, is_chain }

// A theory agrees with a contact if it has the same rocks meet this near.
const leeway = meter

pub type Nature = ordinary | fault | erosion_or_fault | dike

pub fn nature_of(one: Rock, other: Rock) -> Nature {
  if one == :basalt or other == :basalt { return :dike }
  if one.is_old_bed() != other.is_old_bed() { return :erosion_or_fault }
  if (Int(one) - Int(other)).abs() == 1 { :ordinary } else { :fault }
}

// It's at the first sample of the rock that comes `after`, which is the core's sample `index`.
pub data Contact { index: Size, at: Point, before: Rock, after: Rock }

pub fn contacts(core: Core) -> List<Contact> {
  claim every found in result { found.is_in(core) }

  rows = log.rows(core)
  var found = List<Contact>()
  for i in 1..rows.size {
    (some(before), some(after)) = (rows[i - 1].rock, rows[i].rock) else continue
    found.push(Contact { index: rows[i].start, at: rows[i].at, before, after })
  }

  found
}

// The core really does go from the one rock to the other here, between one sample and the next.
pub spec fn Contact.is_in(self, core: Core) -> Bool {
  1 <= @index < core.samples.size
    and core.samples[@index].at == @at
    and core.samples[@index].rock == @after
    and core.samples[@index - 1].rock == @before
    and @before != @after
}

pub fn Contact.nature(self) -> Nature { nature_of(@before, @after) }

// Whether these are its two rocks, in either order.
pub fn Contact.is_between(self, one: Rock?, other: Rock?) -> Bool {
  (one == @before and other == @after) or (one == @after and other == @before)
}

// A theory that's `off` has the rocks meet this much higher, or lower if it's negative.
pub type Standing = agrees | off(up: Int) | absent

// A theory is sampled on the same grid as a core. Two rocks meet halfway between neighboring cells
// that hold them.
pub fn Contact.standing(self, theory: [Event]) -> Standing {
  if @is_met_nearby(theory) { return :agrees }
  up = @nearest_meeting(theory) else return :absent
  :off(up)
}

// This looks sideways too, since a steep fault can put two neighboring beds side by side.
fn Contact.is_met_nearby(self, theory: [Event]) -> Bool {
  // The four sides of the contact's own cell are among the places that it tries.
  claim if @is_met_in_leeway(theory, @at, cell, 0) { result }
  claim if @is_met_in_leeway(theory, @at, 0, cell) { result }
  claim if @is_met_in_leeway(theory, @at.moved(-cell, 0), cell, 0) { result }
  claim if @is_met_in_leeway(theory, @at.moved(0, -cell), 0, cell) { result }

  span = leeway / cell
  for east in -span..span {
    for up in -span..span {
      from = @at.moved(east * cell, up * cell)
      if @is_met_in_leeway(theory, from, cell, 0) or @is_met_in_leeway(theory, from, 0, cell) {
        return true
      }
    }
  }

  false
}

fn Contact.is_met_in_leeway(self, theory: [Event], from: Point, east: Int, up: Int) -> Bool {
  from.moved(east / 2, up / 2).squared_distance(@at) <= leeway * leeway
    and @is_between(rock_at(theory, from), rock_at(theory, from.moved(east, up)))
}

// This goes up the cliff, so the higher of two that are as near is the one that's kept.
fn Contact.nearest_meeting(self, theory: [Event]) -> Int? {
  claim if result is some(up) {
    any level in 0..480 {
      @is_met_above(theory, level) and up == 50 * level + 25 - @at.y
    }
  }

  claim every level in 0..480 {
    if @is_met_above(theory, level) { is_as_good(result, 50 * level + 25 - @at.y) }
  }

  var nearest: Int? = none
  for level in 0..cliff_height / cell {
    below = Point { x: @at.x, y: level * cell }
    up = below.y + cell / 2 - @at.y
    if nearest is some(best) and best.abs() < up.abs() { continue }
    if @is_between(rock_at(theory, below), rock_at(theory, below.moved(0, cell))) { nearest = up }
  }

  nearest
}

// The rocks meet just above this cell, counting up from the cliff's foot.
spec fn Contact.is_met_above(self, theory: [Event], level: Int) -> Bool {
  0 <= level < 480
    and @is_between(
      rock_at(theory, Point { x: @at.x, y: 50 * level }),
      rock_at(theory, Point { x: @at.x, y: 50 * level + 50 }),
    )
}

spec fn is_as_good(chosen: Int?, other: Int) -> Bool {
  chosen is some(up) and (up.abs() < other.abs() or (up.abs() == other.abs() and up >= other))
}

// The history that a borehole was cut from agrees at every one of its contacts.
pub proof fn the_truth_agrees(core: Core, events: [Event], found: Contact) {
  require core.is_cut_from(events) and found.is_in(core)
  require is_chain(core.path())

  claim found.standing(events) == :agrees
}

// In any history that follows a chapter's plot, "Fault" marks a place where one really slipped.
pub proof fn a_marked_fault_is_real(played: Chapter, core: Core, events: [Event], found: Contact) {
  require played.plots().has(events.map(kind_of))
  require core.is_cut_from(events) and found.is_in(core) and found.at.is_in_cliff()
  require is_chain(core.path())

  spec before = core.samples[found.index - 1].at
  claim if found.nature() == :fault { is_broken(events, before, found.at) }

  prove events.size <= 6 and events.sum(shear) <= 5_30
  unbroken_beds_formed_together(events, before, found.at)
}
