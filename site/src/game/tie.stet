// A tie is a straight line from a contact in one core to the same kind of contact in another.
import ../geology/point { meter }
import ./contact { Contact, contacts }
import ./core { Core }

// Over less than this, east to west, a slope would mostly be the samples' own spacing.
const shortest_run = 5 * meter

pub data Tie { west: Contact, east: Contact } where west.at.x <= east.at.x

pub fn ties(one: Core, other: Core) -> List<Tie> {
  spec ours = contacts(one)
  spec theirs = contacts(other)

  // A tie joins two ordinary contacts of the same rocks, one in each core.
  claim every tie in result {
    are_alike(tie.west, tie.east)
      and ((ours.has(tie.west) and theirs.has(tie.east))
        or (ours.has(tie.east) and theirs.has(tie.west)))
  }

  // Every such pair has one.
  claim every here in ours {
    every there in theirs {
      if are_alike(here, there) { result.has(joining(here, there)) }
    }
  }

  others = contacts(other)
  contacts(one).filter(here => here.nature() == :ordinary).flat_map(here => {
    others
      .filter(there => here.is_between(there.before, there.after))
      .map(there => joining(here, there))
  })
}

spec fn are_alike(a: Contact, b: Contact) -> Bool {
  a.nature() == :ordinary
    and b.nature() == :ordinary
    and ((a.before == b.before and a.after == b.after)
      or (a.before == b.after and a.after == b.before))
}

fn joining(a: Contact, b: Contact) -> Tie {
  if a.at.x <= b.at.x { Tie { west: a, east: b } } else { Tie { west: b, east: a } }
}

// How much higher the east end is, which is negative if it's lower.
pub fn Tie.rise(self) -> Int { @east.at.y - @west.at.y }

pub fn Tie.run(self) -> Int { @east.at.x - @west.at.x }

// Whole degrees from level, either way.
pub fn Tie.slope(self) -> Int? {
  if @run() < shortest_run { return none }
  F64(@rise().abs()).atan2(F64(@run())).to_degrees().round().to_int_clamped()
}
