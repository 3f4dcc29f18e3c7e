// A line in the sky that names the rock under the pointer.
import ../game/core { Sample }
import ../game/film { Frame }
import ../game/log
import ../geology/dial { kind_of }
import ../geology/history { rock_at }
import ../geology/point { Point, meter }
import ../state/drilling
import ../state/notebook
import ../state/replay
import ../state/session
import ../state/tunneling
import ./words

pub view Caption(hovered: Point?) {
  <p class="caption">
    if replay.frame is some(frame) {
      {narration(frame)}
    } else if hovered is some(at) and session.workings.hills.cover(at) {
      {report(at)}
    } else {
      "Bright rock is real. Pale rock is your theory."
    }
  </p>
}

fn narration(frame: Frame) -> Text {
  if frame.is_last_step() { return "Last, the weather carved today's hills." }
  happening = frame.current() else return "Long ago, the beds were laid down flat."
  "{frame.step}. {kind_of(happening).title}: {words.details(happening)}"
}

fn report(at: Point) -> Text {
  sample = known_rock(at)
    else return "Your theory has {words.rock_name(rock_at(notebook.events, at))} here."

  guess = rock_at(notebook.events, sample.at)
  if guess == sample.rock {
    return "This is {words.rock_name(guess)}, as your theory says."
  }

  "This is {words.rock_name(sample.rock)}, but your theory has {words.rock_name(guess)}."
}

fn known_rock(at: Point) -> Sample? {
  if tunneling.is_revealed { return Sample { at, rock: rock_at(session.mine.events, at) } }
  log.sample_near(drilling.cores, at, 4 * meter)
}
