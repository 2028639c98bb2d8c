// One unbroken line of ink.
import ./point {
  Point, distance, gap_is_at_most_to_the_start, is_corner, squared_distance, squared_gap,
}

// A stroke holds its two ends and its corners, and nothing else. If it could hold a point in the
// middle of a straight line, rounding that point in a tilted copy would make a new corner of it.
// A stroke of one point is a blot.
pub type Stroke { pub readonly points: List<Point> }
  claim @points.size >= 1
  claim every i in 1..@points.size { @points[i - 1] != @points[i] }
  claim every i in 2..@points.size { is_corner(@points[i - 2], @points[i - 1], @points[i]) }

// The stroke that a pen leaves as it visits these points in order.
pub fn Stroke.through(points: [Point]) -> Stroke {
  require points.size >= 1
  claim result.points.size <= points.size
  claim result.points.first() == points.first() and result.points.last() == points.last()
  claim every point in result.points { points.has(point) }

  var kept = List<Point>()
  for point in points {
    while kept.size >= 2 and not is_corner(kept[kept.size - 2], kept[kept.size - 1], point) {
      kept.pop()
    }

    if kept.last() != point { kept.push(point) }
  }

  Stroke { points: kept }
}

pub fn Stroke.corners(self) -> [Point] {
  claim result.size == max(0, @points.size - 2)
  claim every i, corner in result {
    corner == @points[i + 1] and is_corner(@points[i], corner, @points[i + 2])
  }

  if @points.size <= 2 { @points[..0] } else { @points[1..@points.size - 1] }
}

// The ink that it takes to join these points.
pub fn length(points: [Point]) -> Int {
  claim result == range_list(1, points.size).sum(i => distance(points[i - 1], points[i]))

  var total = 0
  for i in 1..points.size { total += distance(points[i - 1], points[i]) }
  total
}

// Whether the line that joins these points comes within `reach` of the target.
pub fn passes(points: [Point], target: Point, reach: u8) -> Bool {
  spec limit = Int(reach) * reach
  claim if points.size == 1 { result == (squared_distance(target, points[0]) <= limit) }
  claim if points.size != 1 {
    result == any i in 1..points.size { squared_gap(target, points[i - 1], points[i]) <= limit }
  }

  proof if points.size > 1 { gap_is_at_most_to_the_start(target, points[0], points[1]) }
  points.size.any_below(i => {
    squared_gap(target, points[max(i - 1, 0)], points[i]) <= Int(reach) * reach
  })
}

// The smallest upright box that holds a stroke.
pub data Bounds { left: Int, top: Int, width: Int, height: Int }

pub fn Stroke.bounds(self) -> Bounds {
  claim every point in @points {
    0 <= point.x - result.left <= result.width and 0 <= point.y - result.top <= result.height
  }

  claim any point in @points { point.x == result.left }
  claim any point in @points { point.x == result.left + result.width }
  claim any point in @points { point.y == result.top }
  claim any point in @points { point.y == result.top + result.height }

  var left: Int = @points[0].x, right: Int = @points[0].x
  var top: Int = @points[0].y, bottom: Int = @points[0].y
  for point in @points {
    (left, right) = (min(left, point.x), max(right, point.x))
    (top, bottom) = (min(top, point.y), max(bottom, point.y))
  }

  Bounds { left, top, width: right - left, height: bottom - top }
}

// A short way to write a stroke in the source, as x, y, x, y and so on.
pub fn stroke_of(numbers: [Int]) -> Stroke {
  Stroke.through(List.filled_by(numbers.size / 2, i => {
    Point { x: numbers[2 * i], y: numbers[2 * i + 1] }
  }))
}
