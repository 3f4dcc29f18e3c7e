// The final tunnel, as it's planned and as it's dug, and the rock that it lays bare.
import browser
import math { tau }
import ../game/path
import ../game/workings { Workings, chamber_radius }
import ../geology/point { Point, cliff_height, cliff_width, meter }
import ./diggings
import ./lettering { Label }
import ./pen { Pen, accent, alarm, ink, paper }
import ./room

// `dug` and `unveiled` each run from 0 to 1, one after the other.
pub data Finale { target: Point, has_struck: Bool, dug: F64, unveiled: F64, curtain_x: Int }

pub fn draw_plan(pen: Pen, workings: Workings, target: Point?, reach: Int) {
  face = workings.face()
  pen.faintly(0.7, () => pen.dashed(circle(face, reach)))
  chosen = target else return
  pen.line([face, chosen], paper, 6.0)
  pen.line([face, chosen], accent, 3.5)
  pen.knob(chosen)
}

pub fn reach_label(face: Point, reach: Int) -> Label {
  Label { text: "tunnel's reach", at: face.moved(-reach * 7 / 10, -reach * 7 / 10), color: accent }
}

// The real rock spreads out from the end of the tunnel.
pub fn Finale.draw_real_rock(self, pen: Pen, image: OffscreenCanvas) {
  edge = circle(@target, (@unveiled * @unveiled * F64(cliff_width)).to_int_clamped())
  (foot, top) = (Point { x: @curtain_x, y: 0 }, Point { x: @curtain_x, y: cliff_height })
  pen.trace([Point { ..foot, x: 0 }, foot, top, Point { ..top, x: 0 }])
  pen.within_path(() => {
    pen.trace(edge)
    pen.within_path(() => pen.picture(image))
  })

  pen.line(edge, paper, 3.0)
}

pub fn Finale.draw_tunnel(self, pen: Pen, workings: Workings) {
  route = path.between(workings.face(), @target)
  cut = route[..(F64(route.size) * @dug).to_int_clamped(1, route.size)]
  pen.line([cut[0], cut[cut.size - 1]], paper, pen.length(420))
  diggings.draw_gallery(pen, cut)
  if @dug < 1.0 { return draw_glow(pen, cut[cut.size - 1], 10 * meter) }

  if @has_struck { @draw_gleam(pen) }
  pen.disc(@target, pen.length(chamber_radius + 80), paper)
  pen.disc(@target, pen.length(chamber_radius), ink)
}

// Nuggets fly out of the chamber and fade, and leave it glowing.
fn Finale.draw_gleam(self, pen: Pen) {
  draw_glow(pen, @target, 22 * meter)
  pen.faintly(1.0 - @unveiled, () => {
    for i in 0..40 {
      distance = F64((20 + i * 37 % 50) * meter) * @unveiled.sqrt()
      nugget = toward(@target, F64(i) * tau / 40.0, distance)
      pen.disc(nugget, pen.length(90 + i % 3 * 30), ink)
      pen.disc(nugget, pen.length(60 + i % 3 * 30), "#ffd23f")
    }
  })
}

fn draw_glow(pen: Pen, at: Point, radius: Int) {
  (x, y, size) = (pen.x(at), pen.y(at), pen.length(radius))
  glow = pen.context.create_radial_gradient(x, y, 0, x, y, size)
  glow.add_color_stop(0, "#fff3b0")
  glow.add_color_stop(1, "#ffd23f00")
  pen.context.fill_style = glow
  pen.context.fill_rect(x - size, y - size, 2.0 * size, 2.0 * size)
}

pub fn Finale.draw_curtain(self, pen: Pen) {
  knob = @curtain_knob() else return
  pen.line([Point { ..knob, y: 0 }, Point { ..knob, y: cliff_height }], paper, 3.0)
  pen.knob(knob)
}

pub fn Finale.curtain_knob(self) -> Point? {
  if @curtain_x >= cliff_width { return none }
  Point { x: @curtain_x, y: 30 * meter }
}

pub fn Finale.labels(self) -> List<Label> {
  var found = @curtain_knob().map(curtain_labels) else []
  if @dug < 1.0 { return found }
  at = @target.moved(0, -11 * meter)
  found.push(
    if @has_struck {
      Label { text: "Gold!", at }
    } else {
      Label { text: "No gold", at, color: alarm }
    }
  )
  found
}

// Each keeps to its own side, and so goes when that's too narrow for it.
fn curtain_labels(knob: Point) -> List<Label> {
  [
    Label {
      text: "real",
      at: knob.moved(-8 * meter, 0),
      align: :right,
      bounds: room.region(east: knob.x),
    },
    Label {
      text: "your theory",
      at: knob.moved(8 * meter, 0),
      align: :left,
      bounds: room.region(west: knob.x),
    },
  ]
}

fn circle(center: Point, radius: Int) -> List<Point> {
  List.filled_by(121, i => toward(center, F64(i) * tau / 120.0, F64(radius)))
}

fn toward(from: Point, angle: F64, distance: F64) -> Point {
  from.moved((distance * angle.cos()).to_int_clamped(), (distance * angle.sin()).to_int_clamped())
}
