import icons { Icon }
import ../game/hole { Rig }
import ../geology/point { meter }
import ../state/drilling
import ../state/session
import ../state/stage
import ./slider { Slider }
import ./words

pub view DrillPanel() {
  live left = session.expedition.holes_left()

  if @left == 0 {
    <p class="hint">"That was the last drill bit. What could have made these cores?"</p>
  } else {
    <p class="hint">
      "Press the ground or the tunnel to move the rig, and press in the rock to aim it."
    </p>
    <RigControls/>
    <button class="primary" disabled={not drilling.can_drill} on.click={drilling.drill()}>
      <Icon name={icons.drill}/>
      "Drill here"
    </button>
    if session.expedition.has_drilled(drilling.plan) and not drilling.drill.running {
      <p class="hint">"You've drilled this one. Move the rig, or aim it another way."</p>
    }
  }
  <p class="bits" role="status">"{@left} of {session.expedition.allowance} boreholes left"</p>
  if not session.expedition.holes.is_empty() {
    <button class.primary={@left == 0} on.click={stage.go_to(:explain)}>
      "Explain the cores"
      <Icon name={icons.arrow_right}/>
    </button>
  }
}

view RigControls() {
  live plan = drilling.plan
  live span = @plan.rig.span(session.workings)

  <div class="segmented" role="group" aria-label="Drill from">
    for rig in Rig.all key rig {
      <button
        aria-pressed={rig == @plan.rig}
        on.click={drilling.place(rig, @plan.x, @plan.bearing)}
      >
        "{rig.title}, {words.meters(rig.range)}"
      </button>
    }
  </div>
  <Slider
    key={@plan.rig}
    label="Rig"
    reading="at {words.meters(@plan.x)}"
    amount={@plan.x}
    low={@span.0}
    high={@span.1}
    step={meter}
    on.slide={drilling.place(@plan.rig, value, @plan.bearing)}
  />
  <Slider
    key={@plan.rig}
    label="Aim"
    reading={words.bearing(@plan.bearing)}
    amount={@plan.bearing}
    low={-@plan.rig.widest_bearing}
    high={@plan.rig.widest_bearing}
    step={1}
    on.slide={drilling.place(@plan.rig, @plan.x, value)}
  />
}
