// The canvas. It draws the scene whenever that changes, and turns the pointer into points of rock.
import browser
import ../art/pen { Pen }
import ../art/scene { Scene }
import ../geology/point { Point, cliff_height, cliff_width, meter }
import ../state/drilling
import ../state/notebook
import ../state/picture
import ../state/session
import ../state/stage
import ../state/tunneling
import ./caption { Caption }

// This is less than the seam is thick, so the marker can't step over it.
const marker_step = 5 * meter

pub view Cliff() {
  var width = 0

  // The pointer that's dragging. A second finger is ignored until the first one lifts.
  var held: Int? = none

  var hovered: Point? = none

  // The arrow keys move a marker, which stands in for the pointer.
  var marker: Point? = none

  task redraw {
    restart on picture.shown, @width

    await next_draw()
    paint(document.element("canvas#cliff"), picture.shown)
  }

  <canvas
    id="cliff"
    role="img"
    aria-label="The cliff, cut open from west to east"
    tabindex="0"
    on.keydown={
      (east, up) = arrow(event.key) else return
      if event.alt or event.ctrl or event.meta { return }
      event.prevent_default()
      @marker = within_cliff(
        (@marker else session.workings.face()).moved(east * marker_step, up * marker_step)
      )
    }
    on.blur={@marker = none}
    on.mount={ResizeObserver(_ => @width = element.client_width).observe(element)}
    on.pointerdown={
      if event.button != 0 or @held is not none { return }
      @held = event.id
      press(point_under(event), slack_for(event))
    }
    on.pointermove={
      (@hovered, @marker) = (point_under(event), none)
      if @held == event.id { drag(point_under(event), slack_for(event)) }
    }
    on.pointerleave={@hovered = none}
    on.pointerup={
      if @held != event.id { return }
      @held = none
      notebook.keep_draft()
    }
    on.pointercancel={
      if @held != event.id { return }
      @held = none
      notebook.drop_draft()
    }
  ></canvas>
  if @marker is some(at) {
    <span
      class="marker"
      style.left="{F64(100 * at.x) / F64(cliff_width)}%"
      style.bottom="{F64(100 * at.y) / F64(cliff_height)}%"
    ></span>
  }
  <Caption hovered={@marker else @hovered}/>
}

table arrow(key: Str) -> (Int, Int)? {
  "ArrowLeft"  => (-1, 0)
  "ArrowRight" => (1, 0)
  "ArrowUp"    => (0, 1)
  "ArrowDown"  => (0, -1)
  else         => none
}

fn press(at: Point, slack: Int) {
  match stage.current {
    _ if session.is_over => tunneling.draw_curtain(at.x)
    :drill => drilling.press(at, slack)
    :explain => notebook.press(at, slack)
    :tunnel => tunneling.aim_near(at)
  }
}

fn drag(at: Point, slack: Int) {
  match stage.current {
    _ if session.is_over => tunneling.draw_curtain(at.x)
    :drill => drilling.drag(at, slack)
    :explain => notebook.drag(at)
    :tunnel => tunneling.aim_near(at)
  }
}

fn paint(canvas: HTMLCanvasElement, scene: Scene) {
  width = F64(canvas.client_width)
  pixels = (width * min(window.device_pixel_ratio, 3.0)).round().to_int_clamped()
  if pixels == 0 { return }
  if canvas.width != pixels {
    canvas.width = pixels
    canvas.height = pixels * cliff_height / cliff_width
  }

  context = canvas.get_context("2d") else return
  context.set_transform(F64(pixels) / width, 0.0, 0.0, F64(pixels) / width, 0.0, 0.0)
  scene.draw(Pen { context, width })
}

// A drag may leave the canvas, and then this is the nearest point of its edge.
fn point_under(event: PointerEvent) -> Point {
  within_cliff(Point { x: to_length(event.x, event), y: cliff_height - to_length(event.y, event) })
}

fn within_cliff(at: Point) -> Point {
  Point { x: at.x.clamp(0, cliff_width), y: at.y.clamp(0, cliff_height) }
}

// How near to something a press has to be. A finger gets more room than a mouse.
fn slack_for(event: PointerEvent) -> Int {
  to_length(if event.touch { 22.0 } else { 16.0 }, event)
}

fn to_length(pixels: F64, event: PointerEvent) -> Int {
  (pixels * F64(cliff_width) / event.width).round().to_int_clamped(-cliff_width, 2 * cliff_width)
}
