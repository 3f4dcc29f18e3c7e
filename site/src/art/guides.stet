// What's drawn over the cliff to help the player work on it.
import ../game/grips { Guide }
import ../geology/point { meter }
import ./pen { Pen, accent }

pub fn draw_guide(pen: Pen, guide: Guide) {
  for line in guide.lines { pen.dashed(line) }
  for knob in guide.knobs {
    pen.knob(knob.shown_at())
    pen.label(knob.grip.name, knob.shown_at().moved(0, 9 * meter), color: accent)
  }
}
