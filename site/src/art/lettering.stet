// The words on the cliff: how they're measured, where they go, and how they're written. Other files
// say which words they want and where, and these step aside until none covers another.
import browser
import ../geology/point { Point }
import ./pen { Pen, ink, paper }
import ./room { Patch, Room }

// Words with a halo of paper, so that they can be read over any rock. If they have to step aside,
// they stay within `bounds`. A line leads up to them from `points_at`.
pub data Label {
  text: Text,
  at: Point,
  color: Text = ink,
  align: CanvasTextAlign = :center,
  bounds: Patch = room.region(),
  points_at: Point? = none,
}

// What a scene wants on the cliff, in the order that it gets its room. The knobs stay where they
// are, and `letters` has the place where each core's letter belongs.
pub data Wishes {
  scale: List<Label>,
  knobs: List<Point>,
  labels: List<Label>,
  letters: List<Point>,
}

// Where it all went.
pub data Lettering { labels: List<Label>, letters: List<Point> }

// Each mark steps aside from those before it. `radius` is a letter's, and a knob is no larger.
pub fn lay_out(wishes: Wishes, radius: Int, patch_of: fn(Label) -> Patch) -> Lettering {
  var cliff = Room {}
  scale = wishes.scale.filter_map(label => place_label(edit cliff, label, patch_of(label)))
  cliff.taken += wishes.knobs.map(at => room.square(at, radius))
  labels = wishes.labels.filter_map(label => place_label(edit cliff, label, patch_of(label)))
  letters = wishes.letters.map(at => place_letter(edit cliff, room.square(at, radius)))
  Lettering { labels: scale + labels, letters }
}

// A label that has no room is left out, since it could only spoil another.
fn place_label(edit cliff: Room, label: Label, wanted: Patch) -> Label? {
  spot = try cliff.take_nearest(wanted.pushed_within(label.bounds), label.bounds)
  at = label.at.moved(spot.middle.x - wanted.middle.x, spot.middle.y - wanted.middle.y)
  Label { ..label, at }
}

// A core always has its letter, so one that has no room stays put.
fn place_letter(edit cliff: Room, wanted: Patch) -> Point {
  if cliff.take_nearest(wanted, room.region()) is some(spot) { return spot.middle }
  cliff.taken.push(wanted)
  wanted.middle
}

const halo = 3.5

// The part of the cliff that a label covers.
pub fn measure(pen: Pen, label: Label) -> Patch {
  set_font(pen)
  half_width = pen.centimeters(pen.context.measure_text(label.text).width / 2.0)
  east = match label.align {
    :left => half_width
    :right => -half_width
    else => 0
  }

  Patch {
    middle: label.at.moved(east, 0),
    half_width: half_width + pen.centimeters(halo / 2.0),
    half_height: pen.centimeters((font_size(pen) + halo) / 2.0),
  }
}

// The lines go down first, so that none crosses out a label.
pub fn Lettering.draw_labels(self, pen: Pen) {
  for label in @labels { draw_leader(pen, label) }
  for label in @labels { write(pen, label) }
}

// The line ends under the nearest of the words, and not at the corner of their halo.
fn draw_leader(pen: Pen, label: Label) {
  spot = label.points_at else return
  words = measure(pen, label)
  span = words.half_width - words.half_height
  east = (spot.x - words.middle.x).clamp(-span, span)
  pen.line([spot, words.middle.moved(east, -words.half_height)], label.color, 1.5)
}

pub fn write(pen: Pen, label: Label) {
  set_font(pen)
  pen.context.text_align = label.align
  pen.context.text_baseline = :middle
  pen.context.line_join = :round
  pen.context.line_width = halo
  pen.context.stroke_style = paper
  pen.context.stroke_text(label.text, pen.x(label.at), pen.y(label.at))
  pen.context.fill_style = label.color
  pen.context.fill_text(label.text, pen.x(label.at), pen.y(label.at))
}

fn font_size(pen: Pen) -> F64 {
  if pen.width < 200.0 { 8.0 } else if pen.width < 600.0 { 9.0 } else { 12.0 }
}

fn set_font(pen: Pen) {
  pen.context.font = "600 {font_size(pen)}px system-ui, sans-serif"
}
