// Which core's log is open, by its place in the tray. That isn't saved.
import ../game/core { Core }
import ./drilling
import ./session

pub var open_index: Size? = none

// A core that's still being drilled has a log only as far as the bit has got.
pub live opened = core_at(@open_index)

task start_afresh {
  restart on session.current

  close()
}

fn core_at(index: Size?) -> Core? { drilling.cores.get(try index) }

pub fn open(index: Size) { @open_index = index }

pub fn close() { @open_index = none }
