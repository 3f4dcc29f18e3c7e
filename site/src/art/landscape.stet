// The sky, the turf, the trees and the mine's buildings.
import browser
import ../geology/event { shaft_x }
import ../geology/hills { Hills }
import ../geology/point { Point, cliff_width, meter }
import ./pen { Pen, ink }

pub fn draw_sky(pen: Pen) {
  sky = pen.context.create_linear_gradient(0, 0, 0, pen.length(55 * meter))
  sky.add_color_stop(0, "#9cc5d6")
  sky.add_color_stop(1, "#f8e9c8")
  pen.context.fill_style = sky
  pen.context.fill_rect(0, 0, pen.width, pen.height())
}

pub fn draw_distant_hills(pen: Pen, hills: Hills) {
  far = Hills { summit: hills.summit + 150 * meter, knoll: hills.knoll + 40 * meter }
  near = Hills { summit: hills.summit + 90 * meter, knoll: hills.knoll + 85 * meter }
  pen.shape(outline(far).map(at => at.moved(0, 13 * meter)) + foot(), "#b3c8c4")
  pen.shape(outline(near).map(at => at.moved(0, 6 * meter)) + foot(), "#9bb7a2")
}

// Draws only below the ground.
pub fn underground(pen: Pen, hills: Hills, draw: fn()) {
  pen.trace(outline(hills) + foot())
  pen.within_path(draw)
}

fn outline(hills: Hills) -> List<Point> {
  List.filled_by(cliff_width / (2 * meter) + 1, i => on_ground(hills, 2 * meter * i))
}

fn foot() -> List<Point> { [Point { x: cliff_width, y: 0 }, Point { x: 0, y: 0 }] }

fn on_ground(hills: Hills, x: Int) -> Point { Point { x, y: hills.height_at(x) } }

pub fn draw_turf(pen: Pen, hills: Hills) {
  for x in [9, 15, 96, 103, 112, 171, 178, 243, 296, 304, 309, 318, 371, 380, 391] {
    draw_fir(pen, on_ground(hills, x * meter), (7 + x * 7 % 5) * meter)
  }

  pen.line(outline(hills), "#4a3a26", pen.length(meter))
  pen.line(outline(hills).map(at => at.moved(0, meter)), "#5d8544", pen.length(3 * meter / 2))
}

fn draw_fir(pen: Pen, base: Point, height: Int) {
  pen.line([base, base.moved(0, height / 2)], "#4a3a26", pen.length(70))
  for tier in 1..=3 {
    bottom = base.moved(0, tier * height / 5)
    spread = (5 - tier) * height / 14
    tip = bottom.moved(0, height / 2)
    pen.shape([bottom.moved(-spread, 0), tip, bottom.moved(spread, 0)], "#3d6645")
  }
}

// The winding tower over the shaft, and the engine house beside it.
pub fn draw_pithead(pen: Pen, hills: Hills) {
  house = on_ground(hills, shaft_x + 19 * meter)
  pen.shape(sketch(house, [(3, 8), (3, 16), (5, 16), (5, 8)]), "#6d3b2c")
  pen.shape(sketch(house, [(-7, -3), (-7, 7), (0, 12), (7, 7), (7, -3)]), "#9b4a34")
  pen.line(sketch(house, [(-8, 6), (0, 12), (8, 6)]), ink, pen.length(120))
  pen.shape(sketch(house, [(-2, 3), (-2, 6), (1, 6), (1, 3)]), "#ffd873")
  base = on_ground(hills, shaft_x)
  pen.line(sketch(base, [(-4, 0), (-2, 17), (2, 17), (4, 0)]), ink, pen.length(80))
  pen.line(sketch(base, [(-4, 0), (3, 6), (-3, 11), (2, 17), (11, 0)]), ink, pen.length(45))
  pen.line(sketch(base, [(1, 22)]) + sketch(house, [(-4, 9)]), ink, pen.length(25))
  wheel = base.moved(0, 19 * meter)
  pen.disc(wheel, pen.length(320), ink)
  pen.disc(wheel, pen.length(250), "#c9d9d6")
  pen.line(sketch(wheel, [(-2, -2), (2, 2), (0, 0), (-2, 2), (2, -2)]), ink, pen.length(35))
}

// Points that are given in meters from a base.
pub fn sketch(base: Point, offsets: [(Int, Int)]) -> List<Point> {
  offsets.map(((east, up)) => base.moved(east * meter, up * meter))
}
