import icons { Icon }
import extra/sortable { Sortable }
import ../game/core { percent, perfect }
import ../game/theory { Step, most_steps }
import ../game/tuner
import ../geology/dial { Kind, kind_of, settings }
import ../state/drilling
import ../state/notebook
import ../state/session
import ../state/stage
import ../state/tuning
import ./details { Details }
import ./glyph { Glyph }
import ./sight
import ./slider { Slider }
import ./words

pub view TheoryPanel() {
  <div class="palette-of-events" role="group" aria-label="Add an event">
    for kind in Kind.all key kind {
      <button
        aria-label="Add {kind.title}"
        data-tip={kind.meaning}
        disabled={not notebook.has_room}
        on.click={
          notebook.add(kind)
          sight.show_controls("#dials")
        }
      >
        <Glyph kind={kind}/>
        {kind.title}
      </button>
    }
  </div>
  if not notebook.has_room {
    <p class="hint">"A theory has room for {most_steps} events."</p>
  }
  <Toolbar/>
  <Timeline/>
  <NextStep/>
}

view NextStep() {
  live is_explained = drilling.cores.all(core => core.is_matched_by(notebook.events))

  if @is_explained and session.expedition.holes_left() > 0 {
    <p class="hint">"Every core matches. Another borehole would put your theory to the test."</p>
  } else if @is_explained {
    <p class="hint">"Every core matches."</p>
  } else if not notebook.steps.is_empty() {
    <p class="hint">
      "Drag the open event's knobs on the cliff. "
      "From a fit of {percent(tuner.fit_needed)}%, Fine-tune can polish the numbers for you."
    </p>
  }
  if @is_explained {
    <button class="primary" on.click={stage.go_to(:tunnel)}>
      "Plan the tunnel"
      <Icon name={icons.arrow_right}/>
    </button>
  }
}

view Toolbar() {
  <div class="toolbar">
    <label class="fit">
      <span>"Fit to the cores: " <b>"{percent(tuning.fit)}%"</b></span>
      <progress max={perfect} value={tuning.fit}></progress>
    </label>
    <button
      class="small"
      disabled={not tuning.can_tune}
      aria-busy={tuning.fine_tune.running}
      on.click={tuning.fine_tune()}
    >
      "Fine-tune"
    </button>
    <button
      class="ghost icon small"
      aria-label="Undo"
      data-tip="Undo"
      disabled={not notebook.can_undo}
      on.click={notebook.step_back()}
    >
      <Icon name={icons.undo_2}/>
    </button>
    <button
      class="ghost icon small"
      aria-label="Redo"
      data-tip="Redo"
      disabled={not notebook.can_redo}
      on.click={notebook.step_forward()}
    >
      <Icon name={icons.redo_2}/>
    </button>
  </div>
}

view Timeline() {
  <div class="timeline" tabindex="-1">
    <p class="bookend">"Long ago, the beds were laid down flat."</p>
    if notebook.steps.is_empty() {
      <p class="nothing-yet">
        "Then what? Add events until the cores match. A red edge shows where one doesn't."
      </p>
    } else {
      <Sortable
        items={notebook.steps}
        id={step => step.id}
        name={step => kind_of(step.event).title}
        label="Your events, oldest first"
        by_handle_only
        on.move={notebook.reorder(value)}
      >
        view row(step) { <StepCard step={step}/> }
      </Sortable>
    }
    <p class="bookend">"Last, the weather carved today's hills."</p>
  </div>
}

view StepCard(step: Step) {
  live index = notebook.steps.find_where(other => other.id == step.id)
  live is_chosen = @index is not none and @index == notebook.chosen
  live kind = kind_of(step.event)
  live name = "{(@index else 0) + 1}. {@kind.title}"

  <div class="step">
    <header>
      <button
        class="plain summary"
        aria-label="Adjust {@name}"
        aria-expanded={@is_chosen}
        on.click={notebook.choose(if @is_chosen { none } else { step.id })}
      >
        <Glyph kind={@kind}/>
        <span><b>{@name}</b>" "<Details happening={step.event}/></span>
      </button>
      <button
        class="ghost icon small"
        aria-label="Remove {@name}"
        on.click={notebook.remove(step.id)}
      >
        <Icon name={icons.x}/>
      </button>
    </header>
    if @index is some(index) and theory.caution(notebook.events, index) is some(caution) {
      <p class="caution">{caution}</p>
    }
    if @is_chosen { <Dials step={step}/> }
  </div>
}

view Dials(step: Step) {
  <div class="dials" id="dials">
    for setting in settings(step.event) {
      <Slider
        label={setting.dial.label}
        reading={words.reading(setting)}
        amount={setting.value}
        low={setting.dial.low}
        high={setting.dial.high}
        step={setting.dial.step}
        on.slide={notebook.turn(setting.dial, value)}
        on.release={notebook.keep_draft()}
      />
    }
  </div>
}
