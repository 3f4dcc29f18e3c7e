// Draws on the canvas in the cliff's own units, whatever size the canvas is.
import browser
import math { tau }
import ../geology/point { Point, cliff_height, cliff_width }

pub const ink = "#2b2118"
pub const paper = "#f6efdf"
pub const alarm = "#d81e3f"
pub const accent = "#0b6e7f"

// The context's units are the page's pixels, of which the canvas is `width` across.
pub data Pen { context: CanvasRenderingContext2D, width: F64 }

pub fn Pen.height(self) -> F64 { @length(cliff_height) }

pub fn Pen.length(self, centimeters: Int) -> F64 { F64(centimeters) * @width / F64(cliff_width) }

pub fn Pen.centimeters(self, pixels: F64) -> Int {
  (pixels * F64(cliff_width) / @width).ceil().to_int_clamped()
}

pub fn Pen.x(self, at: Point) -> F64 { @length(at.x) }

pub fn Pen.y(self, at: Point) -> F64 { @length(cliff_height - at.y) }

// Starts a path through these points.
pub fn Pen.trace(self, points: [Point]) {
  @context.begin_path()
  for at in points { @context.line_to(@x(at), @y(at)) }
}

pub fn Pen.line(self, points: [Point], color: Str, thickness: F64, dashes: [F64] = []) {
  @trace(points)
  @context.stroke_style = color
  @context.line_width = thickness
  @context.set_line_dash(dashes)
  @context.stroke()
  @context.set_line_dash(List<F64>())
}

pub fn Pen.shape(self, points: [Point], color: Str) {
  @trace(points)
  @context.fill_style = color
  @context.fill()
}

pub fn Pen.flood(self, color: Str) {
  @context.fill_style = color
  @context.fill_rect(0, 0, @width, @height())
}

pub fn Pen.disc(self, at: Point, radius: F64, color: Str) {
  @context.begin_path()
  @context.arc(@x(at), @y(at), radius, 0, tau)
  @context.fill_style = color
  @context.fill()
}

// Stretches a picture over the whole cliff.
pub fn Pen.picture(self, image: OffscreenCanvas) {
  @context.image_smoothing_quality = :high
  @context.draw_image(image, 0, 0, @width, @height())
}

// Draws only inside the path that has just been traced.
pub fn Pen.within_path(self, draw: fn()) {
  @context.save()
  @context.clip()
  draw()
  @context.restore()
}

pub fn Pen.faintly(self, opacity: F64, draw: fn()) {
  @context.save()
  @context.global_alpha = @context.global_alpha * opacity
  draw()
  @context.restore()
}

pub fn Pen.mark_radius(self) -> F64 {
  if @width < 600.0 { 6.0 } else { 9.0 }
}

// A spot that can be dragged.
pub fn Pen.knob(self, at: Point) {
  @disc(at, @mark_radius(), paper)
  @disc(at, @mark_radius() - 2.0, accent)
  @disc(at, 2.0, paper)
}

// A line that's only planned or supposed.
pub fn Pen.dashed(self, points: [Point]) {
  @faintly(0.7, () => @line(points, paper, 4.5))
  @line(points, accent, 2.0, dashes: [7.0, 5.0])
}
