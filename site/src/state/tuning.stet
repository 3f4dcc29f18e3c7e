// Handing the theory to the tuner, and taking its answer.
import worker
import widgets/toasts
import ../game/core { Core, percent }
import ../game/tuner
import ../geology/event { Event }
import ./drilling
import ./notebook
import ./session

pub live fit = core.fit(drilling.cores, notebook.events)

pub live can_tune = tuner.fit_needed <= @fit < core.perfect
  and not notebook.steps.is_empty()
  and not drilling.drill.running

task start_afresh {
  restart on session.current, session.is_over

  fine_tune.stop()
}

pub action fine_tune() {
  skip if running

  if not @can_tune { return }
  (cores, rough, rough_fit) = (drilling.cores, notebook.events, @fit)
  answer = await tune_in_background(cores, rough)

  // The player may have gone on working, and then the answer is to an old question.
  if notebook.events != rough or drilling.cores != cores { return }
  tuned = answer else return toasts.show("Fine-tuning couldn't be loaded.", kind: :error)
  if tuned == rough {
    return toasts.show("No small change helps. Try moving an event further, or another story.")
  }

  notebook.set_events(tuned)

  // The save refuses it if another tab has changed the game.
  if notebook.events != tuned { return }
  toasts.show("Fine-tuning took the fit from {percent(rough_fit)}% to {percent(@fit)}%.")
}

fn tune_in_background(cores: List<Core>, rough: List<Event>) -> List<Event>? {
  await worker.run(() => tuner.tune(cores, rough))
}
