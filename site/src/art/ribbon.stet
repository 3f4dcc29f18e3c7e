// The outline of a strip that follows a path. A path is a staircase of cells, so it's smoothed.
import ../geology/point { Point }

const stride = 8

// The strip from `path[first]` to `path[last]`.
pub fn outline(path: [Point], first: Int, last: Int, width: Int) -> List<Point> {
  var stops = List<Int>()
  for index in first..last by stride { stops.push(index) }
  stops.push(last)
  stops.map(index => beside(path, index, width / 2))
    + stops.reversed().map(index => beside(path, index, -width / 2))
}

// The point that's this far to the left of the path.
fn beside(path: [Point], index: Int, offset: Int) -> Point {
  behind = path[max(index - 2 * stride, 0)]
  ahead = path[min(index + 2 * stride, path.size - 1)]
  length = max(behind.distance(ahead), 1)
  smoothed(path, index)
    .moved((behind.y - ahead.y) * offset / length, (ahead.x - behind.x) * offset / length)
}

fn smoothed(path: [Point], index: Int) -> Point {
  spread = min(stride, min(index, path.size - 1 - index))
  near = path[index - spread..index + spread + 1]
  Point { x: near.sum(at => at.x) / near.size, y: near.sum(at => at.y) / near.size }
}
