// A tie is a straight line from a contact in one core to the same kind of contact in another.
import ../geology/point { meter }
import ./contact { Contact, contacts }
import ./core { Core }

// Over less than this, east to west, a slope would mostly be the samples' own spacing.
const shortest_run = 5 * meter

pub data Tie { west: Contact, east: Contact } where west.at.x <= east.at.x

pub fn ties(one: Core, other: Core) -> List<Tie> {
  others = contacts(other)
  var found = List<Tie>()
  for here in contacts(one) {
    if here.nature() != :ordinary { continue }
    for there in others {
      if here.is_between(there.before, there.after) { found.push(joining(here, there)) }
    }
  }

  found
}

fn joining(a: Contact, b: Contact) -> Tie {
  if a.at.x <= b.at.x { Tie { west: a, east: b } } else { Tie { west: b, east: a } }
}

// How much higher the east end is, which is negative if it's lower.
pub fn Tie.rise(self) -> Int { @east.at.y - @west.at.y }

pub fn Tie.run(self) -> Int { @east.at.x - @west.at.x }

// Whole degrees from level, either way.
pub fn Tie.slope(self) -> Int? {
  if @run() < shortest_run { return none }
  F64(@rise().abs()).atan2(F64(@run())).to_degrees().round().to_int_clamped()
}
