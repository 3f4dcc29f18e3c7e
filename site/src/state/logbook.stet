// Which core's log is open and which it's tied to, by their places in the tray. Neither is saved.
import ../game/core { Core }
import ../game/tie
import ./drilling
import ./session

pub var open_index: Size? = none
pub var tied_index: Size? = none

// A core that's still being drilled has a log only as far as the bit has got.
pub live opened = core_at(@open_index)

// This is none until a second core is chosen.
pub live ties = match (@opened, core_at(@tied_index)) {
  (some(one), some(other)) => some(tie.ties(one, other))
  else => none
}

task start_afresh {
  restart on session.current

  close()
}

fn core_at(index: Size?) -> Core? { drilling.cores.get(try index) }

pub fn open(index: Size) {
  claim never uses Storage

  (@open_index, @tied_index) = (index, none)
}

pub fn tie_to(index: Size?) {
  claim never uses Storage

  @tied_index = index
}

pub fn close() {
  claim never uses Storage

  (@open_index, @tied_index) = (none, none)
}
