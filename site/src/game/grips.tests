import ../geology/dial { settings }
import ../geology/event { Easting, Throw }
import ../geology/history { rock_at }
import ../geology/places { at }
import ../geology/rock { Rock }

const face = Point { x: 200_00, y: 130_00 }

fn on_notches(event: Event) -> Event {
  var snapped = event
  for setting in settings(event) { snapped = turned(snapped, setting.dial, setting.value) }
  snapped
}

test "a knob that's put back where it was changes nothing, whatever came later" (
  first: Event,
  later: List<Event>,
) {
  events = [on_notches(first)] + later[..min(later.size, 7)]
  for knob in guide(events, 0, face).knobs {
    expect dragged(events, 0, face, knob.grip, knob.at) == events[0]
  }
}

test "a dike's knobs and line are in its basalt, wherever later events have moved it" (
  x: Easting,
  lean: Slant,
  slip: Throw,
) {
  events: List<Event> = [:dike(x, lean), :fold(90_00, 20_00, 200_00), :fault(150_00, 30_0, slip)]
  shown = guide(events, 0, face)
  for place in shown.knobs.map(it => it.at) + shown.lines.flat_map(line => line) {
    expect rock_at(events, place) == Rock.basalt
  }
}

test "a fault swings about the height of the face" {
  expect dragged([:fault(200_00, 0, 20_00)], 0, face, :lean, at(240, 170))
    == :fault(170_00, 45_0, 20_00)
}

test "a fold is set by its crest and its trough" {
  fold = Event.fold(100_00, 10_00, 200_00)
  expect dragged([fold], 0, face, :crest, at(130, 175)) == :fold(130_00, 25_00, 200_00)
  expect dragged([fold], 0, face, :trough, at(250, 145)) == :fold(100_00, 5_00, 300_00)
}

test "a level that a later fault has dropped is shown, and dragged, where it is now" {
  events: List<Event> = [:erosion(150_00), :fault(50_00, 0, -30_00)]
  expect guide(events, 0, face).knobs == [knob(:level, at(110, 120))]
  expect guide(events, 0, face).lines.size == 2
  expect dragged(events, 0, face, :level, at(110, 125)) == :erosion(155_00)
}
