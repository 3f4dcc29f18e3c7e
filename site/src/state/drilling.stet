// Setting up the next borehole, and drilling it.
import ../game/core { Core }
import ../game/hole { Hole, Rig }
import ../geology/point { Point, meter }
import ./motion
import ./session

const first_wish = Hole { rig: :surface, x: 260 * meter, bearing: 0 }

var wish = first_wish
var is_aiming = false
var bit_depth = 1.0

pub live plan = Hole.nearest(session.workings, @wish.rig, @wish.x, @wish.bearing)
pub live can_drill = session.expedition.can_drill(@plan) and not drill.running

// The cores that have come up so far. The newest one grows while it's being drilled.
pub live cores = with_last_cut_short(session.expedition.cores, @bit_depth)

task start_afresh {
  restart on session.current

  drill.stop()
  @wish = first_wish
  @bit_depth = 1.0
}

fn with_last_cut_short(take all: List<Core>, fraction: F64) -> List<Core> {
  edit samples = all[all.size - 1].samples
  samples.truncate(max(1, motion.portion(samples.size, fraction)))
  all
}

pub fn place(rig: Rig, x: Int, bearing: Int) {
  @wish = Hole.nearest(session.workings, rig, x, bearing)
}

// A press on the ground or the tunnel puts the rig there, and a press in the rock aims it.
pub fn press(at: Point, slack: Int) {
  rig = Rig.all.first_where(rig => is_on_track(rig, at, slack))
  @is_aiming = rig is none
  place(rig else @plan.rig, @plan.x, @plan.bearing)
  drag(at, slack)
}

// A drag slides the rig along until it strays into the rock, and aims it from then on.
pub fn drag(at: Point, slack: Int) {
  if not is_on_track(@plan.rig, at, slack) { @is_aiming = true }
  if @is_aiming {
    @wish = @plan.aimed_at(session.workings, at)
  } else {
    place(@plan.rig, at.x, @plan.bearing)
  }
}

fn is_on_track(rig: Rig, at: Point, slack: Int) -> Bool {
  match rig {
    :surface => at.y > session.workings.hills.height_at(at.x) - slack
    :tunnel => session.workings.tunnel_at(at.x).distance(at) < slack
  }
}

pub action drill() {
  skip if running

  if not session.record_hole(@plan) { return }
  await motion.animate(1200ms, fraction => @bit_depth = fraction)
}
