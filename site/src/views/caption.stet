// A line above the cliff that names the rock under the pointer.
import ../art/diggings { core_width }
import ../game/core { Core }
import ../game/film { Frame }
import ../geology/dial { kind_of }
import ../geology/history { rock_at }
import ../geology/point { Point }
import ../state/drilling
import ../state/notebook
import ../state/replay
import ../state/session
import ../state/tunneling
import ./words

pub view Caption(hovered: Point?) {
  <p class="caption">
    if replay.frame is some(frame) {
      {narration(frame)}
    } else if hovered is some(at) and session.workings.hills.cover(at) {
      {report(at)}
    } else {
      "Bright rock is real. Pale rock is your theory."
    }
  </p>
}

fn narration(frame: Frame) -> Text {
  if frame.is_last_step() { return "Last, the weather carved today's hills." }
  happening = frame.current() else return "Long ago, the beds were laid down flat."
  "{frame.step}. {kind_of(happening).title}: {words.details(happening)}"
}

fn report(at: Point) -> Text {
  guess = rock_at(notebook.events, at)
  if not is_in_sight(at) { return "Your theory has {words.rock_name(guess)} here." }
  real = rock_at(session.mine.events, at)
  if guess == real {
    return "This is {words.rock_name(real)}, as your theory says."
  }

  "This is {words.rock_name(real)}, but your theory has {words.rock_name(guess)}."
}

fn is_in_sight(at: Point) -> Bool {
  tunneling.is_revealed or drilling.cores.any(core => is_alongside(core, at, core_width / 2))
}

// Whether a point is within this distance of a core's line, and not beyond either of its ends.
fn is_alongside(core: Core, at: Point, distance: Int) -> Bool {
  line = core.path()
  nearest = line.min_by(place => place.squared_distance(at)) else return false
  nearest != line.first()
    and nearest != line.last()
    and nearest.squared_distance(at) <= distance * distance
}
