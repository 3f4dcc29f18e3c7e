// The cores, the old tunnel and the drilling rig.
import browser
import ../game/core { Core }
import ../game/expedition { given_cores, letter }
import ../game/hole { Hole }
import ../game/runs
import ../game/workings { Workings }
import ../geology/event { Event }
import ../geology/point { Point, meter }
import ./landscape { sketch }
import ./lettering { Label }
import ./pen { Pen, accent, alarm, ink, paper }
import ./ribbon
import ./room

pub const core_width = 8 * meter
const mismatch_width = core_width + 360
const timber = "#b98a52"

// Each core is a narrow window on one picture of the real cliff. The casings all go down first, so
// that none covers a core that it crosses.
pub fn draw_cores(pen: Pen, cores: [Core], real_rock: OffscreenCanvas, casing_opacity: F64) {
  outlines = cores.map(core => ribbon.outline(core.path(), 0, core.samples.size - 1, core_width))
  pen.faintly(casing_opacity, () => {
    for outline in outlines { pen.line(outline + [outline[0]], ink, 2.5) }
  })

  for outline in outlines {
    pen.trace(outline)
    pen.within_path(() => pen.picture(real_rock))
  }
}

// A red edge runs along each stretch of core that the theory gets wrong.
pub fn draw_mismatches(pen: Pen, cores: [Core], theory: [Event]) {
  for core in cores {
    path = core.path()
    for run in runs.of(core.samples.map(sample => sample.agrees_with(theory))) {
      if run.value { continue }
      outline = ribbon.outline(path, run.start, run.start + run.size - 1, mismatch_width)
      pen.shape(outline, alarm)

      // This keeps a stretch in sight even if it's one sample long.
      pen.line(outline + [outline[0]], alarm, 2.0)
    }
  }
}

pub fn draw_old_tunnel(pen: Pen, workings: Workings) {
  pen.line([workings.shaft_top(), workings.tunnel[0]], ink, pen.length(40))
  draw_gallery(pen, workings.tunnel)
}

// A dark passage with pit props.
pub fn draw_gallery(pen: Pen, route: [Point]) {
  pen.shape(ribbon.outline(route, 0, route.size - 1, 260), ink)
  for index in 6..route.size by 16 {
    pen.line(ribbon.outline(route, index, index, 260), timber, pen.length(45))
  }
}

pub fn names(cores: [Core]) -> List<Label> {
  (shaft, tunnel) = (cores[0].samples, cores[1].samples)
  [
    Label { text: "shaft", at: shaft[shaft.size / 8].at.moved(8 * meter, 0), align: :left },
    Label { text: "old tunnel", at: tunnel[tunnel.size / 3].at.moved(0, -12 * meter) },
  ]
}

// A borehole's letter belongs at its far end, since several may start from one spot.
pub fn tips(cores: [Core]) -> List<Point> {
  cores[given_cores..].map(core => core.samples[core.samples.size - 1].at)
}

pub fn letter_radius(pen: Pen) -> F64 { pen.mark_radius() + 1.0 }

// If a letter has stepped aside, a line leads back to its core.
pub fn draw_letters(pen: Pen, cores: [Core], letters: [Point]) {
  for index, tip in tips(cores) { pen.line([tip, letters[index]], ink, 1.5) }
  for index, at in letters {
    pen.disc(at, letter_radius(pen), ink)
    pen.disc(at, pen.mark_radius(), paper)
    lettering.write(pen, Label { text: letter(index), at })
  }
}

// It stays high enough above the wall for its line to show.
pub fn wall_note(face: Point) -> Label {
  Label {
    text: "The seam ends here",
    at: face.moved(0, 25 * meter),
    color: alarm,
    align: :right,
    bounds: room.region(low: face.y + 15 * meter),
    points_at: face.moved(0, 7 * meter),
  }
}

pub fn draw_plan(pen: Pen, workings: Workings, hole: Hole) {
  tip = hole.tip(workings)
  pen.dashed([hole.collar(workings), tip])
  pen.knob(tip)
  draw_rig(pen, workings, hole)
}

pub fn draw_rig(pen: Pen, workings: Workings, hole: Hole) {
  collar = hole.collar(workings)
  if hole.rig == :surface { draw_derrick(pen, collar) }
  pen.knob(collar)
}

fn draw_derrick(pen: Pen, base: Point) {
  pen.line(sketch(base, [(-5, 0), (0, 17), (5, 0)]), accent, pen.length(90))
  pen.line(sketch(base, [(-5, 0), (3, 6), (-3, 6), (2, 11), (-2, 11)]), accent, pen.length(50))
  pen.shape(sketch(base, [(0, 17), (0, 22), (6, 20)]), "#f0a51a")
}
