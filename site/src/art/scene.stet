// Everything that's on the canvas, and the order in which it's drawn.
import browser
import ../game/core { Core }
import ../game/expedition { given_cores }
import ../game/grips { Guide }
import ../game/hole { Hole }
import ../game/tie { Tie }
import ../game/workings { Workings }
import ../geology/event { Event }
import ../geology/point { Point }
import ./diggings
import ./finale { Finale }
import ./guides
import ./landscape
import ./lettering { Label, Lettering, Wishes }
import ./pen { Pen, paper }
import ./room { Patch }
import ./scale
import ./screening { Screening }

// The theory is a pale wash, so that it can't be taken for the rock that has really been seen.
const theory_strength = 0.4

// What the pointer can move just now. A rig is busy while it stands over a hole that it has
// drilled.
pub type Tool = nothing | rig(Hole) | busy_rig(Hole) | knobs(Guide) | target(at: Point?, reach: Int)

pub data Scene {
  workings: Workings,
  cores: List<Core>,
  real_rock: OffscreenCanvas?,
  theory: List<Event>,
  theory_rock: OffscreenCanvas?,
  ties: List<Tie>,
  tool: Tool,
  finale: Finale?,
  screening: Screening?,
}

pub fn Scene.draw(self, pen: Pen) {
  if @screening is some(replay) { return replay.draw(pen) }
  hills = @workings.hills
  landscape.draw_sky(pen)
  landscape.draw_distant_hills(pen, hills)
  landscape.draw_pithead(pen, hills)
  landscape.underground(pen, hills, () => @draw_rock(pen))
  landscape.draw_turf(pen, hills)
  guides.draw_ties(pen, @ties)
  scale.draw_ticks(pen)
  radius = pen.centimeters(diggings.letter_radius(pen))
  words = @lettering(radius, label => lettering.measure(pen, label))
  diggings.draw_letters(pen, @cores, words.letters)
  @draw_tool(pen)
  if @finale is some(ending) {
    ending.draw_tunnel(pen, @workings)
    ending.draw_curtain(pen)
  }

  // The labels go on top, so that no line or knob crosses them out.
  words.draw_labels(pen)
}

fn Scene.lettering(self, radius: Int, patch_of: fn(Label) -> Patch) -> Lettering {
  wishes = Wishes {
    scale: scale.labels(patch_of),
    knobs: @labeled_knobs(),
    labels: diggings.names(@cores) + @tool_labels() + (@finale?.labels() else []),
    letters: diggings.tips(@cores),
  }

  lettering.lay_out(wishes, radius, patch_of)
}

fn Scene.tool_labels(self) -> List<Label> {
  match @tool {
    :rig(_) if @cores.size == given_cores => [diggings.wall_note(@workings.face())]
    :knobs(guide) => guide.knobs.map(guides.label_of)
    :target(_, reach) => [finale.reach_label(@workings.face(), reach)]
    else => []
  }
}

fn Scene.labeled_knobs(self) -> List<Point> {
  if @tool is :knobs(guide) { return guide.knobs.map(knob => knob.shown_at()) }
  if @finale?.curtain_knob() is some(knob) { [knob] } else { [] }
}

fn Scene.draw_rock(self, pen: Pen) {
  pen.flood(paper)
  if @theory_rock is some(image) { pen.faintly(theory_strength, () => pen.picture(image)) }
  diggings.draw_mismatches(pen, @cores, @theory)
  if @real_rock is some(image) {
    if @finale is some(ending) { ending.draw_real_rock(pen, image) }

    // The casings fade as the cliff is unveiled, to leave it clear.
    diggings.draw_cores(pen, @cores, image, 1.0 - 0.6 * (@finale?.unveiled else 0.0))
  }

  diggings.draw_old_tunnel(pen, @workings)
}

fn Scene.draw_tool(self, pen: Pen) {
  match @tool {
    :nothing => {}
    :rig(hole) => diggings.draw_plan(pen, @workings, hole)
    :busy_rig(hole) => diggings.draw_rig(pen, @workings, hole)
    :knobs(guide) => guides.draw_guide(pen, guide)
    :target(at, reach) => finale.draw_plan(pen, @workings, at, reach)
  }
}
