// Draws one frame of a replay.
import browser
import ../game/film { Frame }
import ../geology/hills { Hills }
import ../geology/point { Point, cliff_height, cliff_width, meter }
import ./landscape
import ./pen { Pen }

// The pictures are of the rock before this step, and as far as it has got.
pub data Screening { frame: Frame, before: OffscreenCanvas, after: OffscreenCanvas, hills: Hills }

pub fn Screening.draw(self, pen: Pen) {
  landscape.draw_sky(pen)
  fraction = @frame.fraction
  match @frame.current() {
    _ if @frame.is_last_step() => @draw_carving(pen)
    some(:erosion(level)) =>
      wipe(pen, @before, @after, height(cliff_height, level - 2 * meter, fraction))
    some(:flood(level)) => {
      pen.faintly(min(4.0 * fraction, 0.8), () => pen.flood("#3d7fa3"))
      wipe(pen, @after, @before, height(level - 25 * meter, cliff_height, fraction))
    }
    some(:dike(_, _)) => wipe(pen, @after, @before, height(0, cliff_height, fraction))
    else => pen.picture(@after)
  }
}

fn Screening.draw_carving(self, pen: Pen) {
  landscape.draw_distant_hills(pen, @hills)
  landscape.underground(pen, @hills, () => pen.picture(@after))
  landscape.draw_turf(pen, @hills)
  pen.faintly(1.0 - @frame.fraction, () => pen.picture(@after))
}

// Shows one picture below a level line, and another above it.
fn wipe(pen: Pen, lower: OffscreenCanvas, upper: OffscreenCanvas, y: Int) {
  for (image, far_y) in [(lower, 0), (upper, cliff_height)] {
    (near, far) = (Point { x: 0, y }, Point { x: 0, y: far_y })
    pen.trace([near, near.moved(cliff_width, 0), far.moved(cliff_width, 0), far])
    pen.within_path(() => pen.picture(image))
  }
}

fn height(from: Int, to: Int, fraction: F64) -> Int {
  from + (F64(to - from) * fraction).to_int_clamped()
}
