// The ticks and numbers along the cliff's edges, and which way is west.
import ../geology/point { Point, cliff_height, cliff_width, meter }
import ./lettering { Label }
import ./pen { Pen, ink }
import ./room { Patch }

const tick_spacing = 50 * meter
const tick_length = 2 * meter

// Heights up the west edge, and distances along the foot.
const height_ticks: List<Point> = List.filled_by(3, i => Point { x: 0, y: (i + 1) * tick_spacing })

const distance_ticks: List<Point> =
  List.filled_by(7, i => Point { x: (i + 1) * tick_spacing, y: 0 })

pub fn draw_ticks(pen: Pen) {
  for tick in height_ticks { pen.line([tick, tick.moved(tick_length, 0)], ink, 1.0) }
  for tick in distance_ticks { pen.line([tick, tick.moved(0, tick_length)], ink, 1.0) }
}

// Where the numbers along the foot would run together, only the hundreds have one.
pub fn labels(patch_of: fn(Label) -> Patch) -> List<Label> {
  var distances =
    distance_ticks.map(tick => Label { text: "{tick.x / meter} m", at: tick.moved(0, 6 * meter) })
  if distances.any(label => 2 * patch_of(label).half_width > tick_spacing) {
    distances.retain(label => label.at.x % (2 * tick_spacing) == 0)
  }

  top = cliff_height - 6 * meter
  distances
    + height_ticks.map(tick => Label {
      text: "{tick.y / meter} m",
      at: tick.moved(3 * meter, 0),
      align: :left,
    })
    + [
      Label { text: "West", at: Point { x: 3 * meter, y: top }, align: :left },
      Label { text: "East", at: Point { x: cliff_width - 3 * meter, y: top }, align: :right },
    ]
}
