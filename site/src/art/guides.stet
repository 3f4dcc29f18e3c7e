// What's drawn over the cliff to help the player work on it.
import ../game/grips { Guide, Knob }
import ../game/tie { Tie }
import ../geology/point { meter }
import ./lettering { Label }
import ./pen { Pen, accent, paper }

const violet = "#5b21b6"

pub fn draw_ties(pen: Pen, ties: [Tie]) {
  for tie in ties {
    ends = [tie.west.at, tie.east.at]
    pen.faintly(0.7, () => pen.line(ends, paper, 4.0))
    pen.line(ends, violet, 2.0)
    for at in ends { pen.disc(at, 2.5, violet) }
  }
}

pub fn draw_guide(pen: Pen, guide: Guide) {
  for line in guide.lines { pen.dashed(line) }
  for knob in guide.knobs { pen.knob(knob.shown_at()) }
}

pub fn label_of(knob: Knob) -> Label {
  Label { text: knob.grip.name, at: knob.shown_at().moved(0, 9 * meter), color: accent }
}
