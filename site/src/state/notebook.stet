// Editing the theory.
import extra/sortable
import extra/undo
import widgets/toasts
import ../game/grips { Knob }
import ../game/theory { Step, events_of, most_steps }
import ../geology/dial { Dial, Kind, turned }
import ../geology/event { Event }
import ../geology/point { Point }
import ./session

// The steps as they stand during a drag, which becomes one change to undo when it ends.
var draft: List<Step>? = none
var history = undo.History<List<Step>>.new()
var last_saved = List<Step>()
var chosen_id: Int? = none

// A knob that's being dragged, with the theory and the pointer as they were when it was pressed.
data Grab { knob: Knob, index: Size, events: List<Event>, from: Point }

var grab: Grab? = none

pub live steps = @draft else session.steps
pub live events = events_of(@steps)
pub live chosen = @steps.find_where(step => step.id == @chosen_id)
pub live guide = @chosen.map(index => grips.guide(@events, index, session.workings.face()))
pub live has_room = @steps.size < most_steps
pub live can_undo = @history.can_undo()
pub live can_redo = @history.can_redo()

task start_afresh {
  restart on session.current, session.is_over

  forget_edits()
}

// Undo mustn't take back what another tab has done.
task follow_other_tabs {
  restart on session.steps

  if session.steps != @last_saved { forget_edits() }
}

fn forget_edits() {
  drop_draft()
  @history.clear()
  @chosen_id = none
  @last_saved = session.steps
}

pub fn choose(id: Int?) {
  keep_draft()
  @chosen_id = id
}

pub fn add(kind: Kind) {
  if not @has_room { return }
  step = Step {
    id: theory.unused_id(@steps),
    event: theory.first_guess(kind, session.workings.face()),
  }

  change(steps => steps.push(step))
  @chosen_id = step.id
}

pub fn remove(id: Int) { change(steps => steps.retain(step => step.id != id)) }

pub fn reorder(move: sortable.Move<Int>) {
  change(steps => move.apply(edit steps, step => step.id))
}

// Gives each step a new event, in order.
pub fn set_events(events: [Event]) {
  change(steps => for i, event in events { steps[i].event = event })
}

pub fn turn(dial: Dial, value: Int) {
  index = @chosen else return
  draft_event(index, turned(@events[index], dial, value))
}

pub fn press(at: Point, slack: Int) {
  index = @chosen else return
  knob = @guide?.knobs.min_by(knob => knob.shown_at().distance(at)) else return
  if knob.shown_at().distance(at) <= slack {
    @grab = Grab { knob, index, events: @events, from: at }
  }
}

pub fn drag(at: Point) {
  held = @grab else return
  to = held.knob.at.moved(at.x - held.from.x, at.y - held.from.y)
  face = session.workings.face()
  draft_event(held.index, grips.dragged(held.events, held.index, face, held.knob.grip, to))
}

pub fn drop_draft() {
  @draft = none
  @grab = none
}

fn draft_event(index: Size, event: Event) {
  var changed = copy @steps
  changed[index].event = event
  @draft = changed
}

pub fn keep_draft() {
  change(_ => {})
}

fn change(make_change: fn(edit List<Step>)) {
  var changed = copy @steps
  make_change(edit changed)
  drop_draft()
  if changed == session.steps { return }
  @history.record(session.steps)
  save(changed)
}

pub fn step_back() {
  keep_draft()
  var restored = copy @steps
  if @history.undo(edit restored) { save(restored) }
}

pub fn step_forward() {
  keep_draft()
  var restored = copy @steps
  if @history.redo(edit restored) { save(restored) }
}

fn save(changed: List<Step>) {
  @last_saved = changed
  if session.record_steps(changed) { return }
  forget_edits()
  if not session.is_over {
    toasts.show(
      "The theory had changed in another tab. Here it is, without your last change.",
      kind: :warning,
    )
  }
}
