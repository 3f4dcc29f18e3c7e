// Gathers what the canvas should show from the rest of the state.
import ../art/finale { Finale }
import ../art/plate
import ../art/scene { Scene, Tool }
import ../art/screening { Screening }
import ./drilling
import ./logbook
import ./notebook
import ./replay
import ./session
import ./stage
import ./tunneling

live real_rock = plate.plate(session.mine.events)
live theory_rock = plate.plate(notebook.events)

live tool: Tool = match stage.current {
  _ if session.is_over => :nothing
  :drill if drilling.can_drill => :rig(drilling.plan)
  :drill if session.expedition.has_drilled(drilling.plan) => :busy_rig(drilling.plan)
  :explain if notebook.guide is some(guide) => :knobs(guide)
  :tunnel => :target(tunneling.target, session.difficulty.reach)
  else => :nothing
}

live finale = session.expedition.ending.map(ending => Finale {
  target: ending.target,
  has_struck: session.verdict?.has_struck else false,
  dug: tunneling.dug,
  unveiled: tunneling.unveiled,
  curtain_x: tunneling.curtain_x,
})

live film_before = plate.plate(replay.frame?.finished())
live film_after = plate.plate(replay.frame?.so_far())

fn film() -> Screening? {
  Screening {
    frame: try replay.frame,
    before: try @film_before.image,
    after: try @film_after.image,
    hills: session.workings.hills,
  }
}

pub live shown = Scene {
  workings: session.workings,
  cores: drilling.cores,
  real_rock: @real_rock.image,
  theory: notebook.events,
  theory_rock: @theory_rock.image,
  ties: logbook.ties else [],
  tool: @tool,
  finale: @finale,
  screening: film(),
}
