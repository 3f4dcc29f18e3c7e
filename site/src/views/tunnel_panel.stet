import icons { Icon }
import ../geology/point { Point }
import ../state/drilling
import ../state/session
import ../state/tuning
import ../state/tunneling
import ./slider { Slider }
import ./words

pub view TunnelPanel() {
  live reach = words.meters(session.difficulty.reach)

  if tunneling.target is some(target) {
    <p class="hint">
      "The miners will dig to any spot within {@reach} where your theory puts the lost seam. Press the cliff to choose it."
    </p>
    <TargetSlider target={target}/>
    <button
      class="primary"
      disabled={drilling.drill.running or tuning.fine_tune.running}
      on.click={tunneling.dig()}
    >
      <Icon name={icons.pickaxe}/>
      "Dig the final tunnel"
    </button>
    if tuning.fine_tune.running {
      <p class="hint">"The miners are waiting for Fine-tune to finish."</p>
    }
  } else {
    <p class="hint">
      "Your theory puts no lost seam within {@reach} of the wall, so the miners have nowhere to dig. The real seam is always that near."
    </p>
  }
}

view TargetSlider(target: Point) {
  <Slider
    label="Target"
    reading={words.offset(session.workings.face(), target)}
    amount={tunneling.targets.find(target) else 0}
    low={0}
    high={tunneling.targets.size - 1}
    step={1}
    on.slide={tunneling.aim_near(tunneling.targets[value])}
  />
}
