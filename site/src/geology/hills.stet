// Today's ground. It's carved last of all, and the player can see it, so it isn't an event.
import ./point { Point, meter, wave }

pub data Hills { summit: Int, knoll: Int }

pub fn Hills.height_at(self, x: Int) -> Int {
  202 * meter + wave(x - @summit, 330 * meter, 8 * meter) + wave(x - @knoll, 113 * meter, 2 * meter)
}

// Whether a point is in the cliff and under the ground.
pub fn Hills.cover(self, at: Point) -> Bool { at.is_in_cliff() and at.y <= @height_at(at.x) }
