// Aiming the final tunnel, digging it, and the cliff's unveiling.
import widgets/dialog
import widgets/toasts
import ../game/expedition { Ending }
import ../geology/point { Point, cliff_width }
import ./drilling
import ./motion
import ./notebook
import ./replay
import ./session

var wish: Point? = none

// How far along each part of the ending is. They're complete except while it plays.
pub var dug = 1.0
pub var unveiled = 1.0

// Afterward, the real cliff shows to the west of this, and the theory to the east.
pub var curtain_x = cliff_width

pub live targets = session.workings.targets(notebook.events, session.difficulty)

pub live target = match @wish {
  some(at) => @targets.min_by(target => target.squared_distance(at))
  none => @targets.get(@targets.size / 2)
}

pub live is_revealed = session.is_over and @dug >= 1.0

task start_afresh {
  restart on session.current

  dig.stop()
  (@wish, @dug, @unveiled, @curtain_x) = (none, 1.0, 1.0, cliff_width)
}

pub fn aim_near(at: Point) { @wish = at }

pub fn draw_curtain(x: Int) {
  replay.stop()
  @curtain_x = x
}

pub action dig() {
  skip if running

  notebook.keep_draft()
  plan = Ending { theory: notebook.events, target: @target else return }
  if not await dialog.confirm(
    "Dig the final tunnel?",
    detail: warning(),
    accept: "Dig",
    decline: "Not yet",
  ) {
    return
  }

  if not session.record_tunnel(plan) {
    if not session.is_over { toasts.show(refusal(plan), kind: :warning) }
    return
  }

  @unveiled = 0.0
  await motion.animate(1800ms, fraction => @dug = fraction)
  await motion.animate(2200ms, fraction => @unveiled = fraction)
}

fn refusal(plan: Ending) -> Str {
  if session.workings.can_reach(plan.target, session.difficulty) {
    "The theory had changed in another tab, so nothing was dug."
  } else {
    "The game had become a hard one in another tab. That tunnel is too long, so nothing was dug."
  }
}

fn warning() -> Text {
  wrong = drilling.cores.count(core => not core.is_matched_by(notebook.events))
  left = session.expedition.holes_left()
  var text = "There's only one, and then the whole cliff is revealed."
  if wrong > 0 {
    text.add(" Your theory still disagrees with {wrong.with_noun("core", "cores")}.")
  }

  if left > 0 {
    text.add(" You have {left.with_noun("borehole", "boreholes")} left to drill.")
  }

  text
}
