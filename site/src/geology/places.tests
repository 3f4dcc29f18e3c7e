// Points for tests, in whole meters.
import ./point { Point, meter }

pub fn at(x: Int, y: Int) -> Point { Point { x: x * meter, y: y * meter } }
