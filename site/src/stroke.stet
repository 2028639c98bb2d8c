// One unbroken line of ink.
import ./point {
  Coordinate, Point, distance, is_corner, runs_straight_on, squared_distance, squared_gap,
}

// A stroke holds its two ends and its corners, and nothing else. If it could hold a point in the
// middle of a straight line, rounding that point in a tilted copy would make a new corner of it.
// A stroke of one point is a blot.
pub type Stroke { pub readonly points: List<Point> }
  claim @points.size >= 1
  claim every i in 1..@points.size { @points[i - 1] != @points[i] }
  claim every i in 2..@points.size { is_corner(@points[i - 2], @points[i - 1], @points[i]) }

// The stroke that a pen leaves as it visits these points in order.
pub fn Stroke.through(points: [Point]) -> Stroke {
  require points.size >= 1
  claim result.points.size <= points.size
  claim result.points.first() == points.first() and result.points.last() == points.last()
  claim every point in result.points { points.has(point) }
  claim result.points == tidied(points)
  claim if is_tidy(points) { result.points == points }

  var kept = List<Point>()
  for at, point in points {
    invariant is_tidy(kept) and tidied(kept + points[at..]) == tidied(points)

    while kept.size >= 2 and not is_corner(kept[kept.size - 2], kept[kept.size - 1], point) {
      // Dropping a point that the pen went straight through leaves the same line.
      invariant is_tidy(kept) and tidied(kept + points[at..]) == tidied(points)

      proof skips_straight_on(kept, points[at..])
      kept.pop()
    }

    proof skips_a_pause(kept, points[at..])
    if kept.last() != point { kept.push(point) }
  }

  proof if is_tidy(points) { tidy_stays(points) }
  Stroke { points: kept }
}

// Whether a point adds nothing to the line, since the pen only pauses there or goes straight on.
spec fn is_idle(points: [Point], i: Int) -> Bool {
  0 < i < points.size
    and (points[i] == points[i - 1]
      or (i + 1 < points.size and not is_corner(points[i - 1], points[i], points[i + 1])))
}

// The same line, once its idle points have been left out one at a time.
pub spec fn tidied(points: [Point]) -> [Point] {
  opaque

  decreases points.size
  claim result.size <= points.size

  idle = range_list(0, points.size).find_where(i => is_idle(points, i)) else return points
  tidied(points.without(idle))
}

// Whether `part` is `whole` with some points left out, or none, and the rest in the same order.
pub spec fn keeps_order(part: [Point], whole: [Point]) -> Bool {
  decreases whole.size

  part == whole or any i in 0..whole.size { keeps_order(part, whole.without(i)) }
}

pub proof fn tidying_keeps_order(part: [Point], points: [Point]) {
  require keeps_order(part, tidied(points))
  decreases points.size
  claim keeps_order(part, points)

  if range_list(0, points.size).find_where(i => is_idle(points, i)) is some(idle) {
    tidying_keeps_order(part, points.without(idle))
  }
}

// The line still goes as high and as low as it did.
pub proof fn tidying_keeps_height(points: [Point], level: Int) {
  decreases points.size
  claim if points.any(it => it.y <= level) { tidied(points).any(it => it.y <= level) }
  claim if points.any(it => it.y >= level) { tidied(points).any(it => it.y >= level) }

  if range_list(0, points.size).find_where(i => is_idle(points, i)) is some(idle) {
    tidying_keeps_height(points.without(idle), level)
  }
}

pub spec fn is_tidy(points: [Point]) -> Bool {
  (every i in 1..points.size { points[i - 1] != points[i] })
    and every i in 2..points.size { is_corner(points[i - 2], points[i - 1], points[i]) }
}

proof fn tidy_stays(points: [Point]) {
  require is_tidy(points)
  claim tidied(points) == points
}

proof fn skips_first_idle(points: [Point], idle: Int) {
  require is_idle(points, idle) and every i in 0..idle { not is_idle(points, i) }
  claim tidied(points) == tidied(points.without(idle))

  prove range_list(0, points.size)[idle] == idle
}

proof fn skips_straight_on(kept: [Point], rest: [Point]) {
  require is_tidy(kept) and kept.size >= 2 and rest.size >= 1
  require not is_corner(kept[kept.size - 2], kept[kept.size - 1], rest[0])
  claim tidied(kept + rest) == tidied(kept[..kept.size - 1] + rest)

  skips_first_idle(kept + rest, kept.size - 1)
}

proof fn skips_a_pause(kept: [Point], rest: [Point]) {
  require is_tidy(kept) and rest.size >= 1
  require kept.size < 2 or is_corner(kept[kept.size - 2], kept[kept.size - 1], rest[0])

  spec next = if kept.last() == rest[0] { kept } else { kept + [rest[0]] }
  claim is_tidy(next) and tidied(kept + rest) == tidied(next + rest[1..])

  if kept.last() == rest[0] { skips_first_idle(kept + rest, kept.size) }
}

// It doesn't matter which idle point is left out first.
proof fn skips_any_idle(points: [Point], idle: Int) {
  require is_idle(points, idle)
  decreases points.size
  claim tidied(points) == tidied(points.without(idle))

  // Whichever of this one and the first is left out, the other is still idle.
  prove range_list(0, points.size)[idle] == idle

  if range_list(0, points.size).find_where(i => is_idle(points, i)) is some(first) {
    prove first <= idle
    if points.without(first) != points.without(idle) {
      if first + 1 == idle {
        runs_straight_on(points[first - 1], points[first], points[idle], points[idle + 1])
      }

      skips_any_idle(points.without(first), idle - 1)
      skips_any_idle(points.without(idle), first)
    }
  }
}

pub proof fn tidies_either_way(points: [Point]) {
  decreases points.size
  claim tidied(points.reversed()) == tidied(points).reversed()

  back = points.reversed()
  if range_list(0, points.size).find_where(i => is_idle(points, i)) is some(idle) {
    // Of the two points of a pause, the idle one is whichever comes second.
    its_twin = if points[idle] == points[idle - 1] {
      points.size - idle
    } else {
      points.size - 1 - idle
    }

    prove back.without(its_twin) == points.without(idle).reversed()
    skips_any_idle(back, its_twin)
    tidies_either_way(points.without(idle))
  } else {
    prove every i in 0..points.size { not is_idle(points, i) }
    prove is_tidy(back)
  }
}

pub fn Stroke.corners(self) -> [Point] {
  claim result.size == max(0, @points.size - 2)
  claim every i, corner in result {
    corner == @points[i + 1] and is_corner(@points[i], corner, @points[i + 2])
  }

  if @points.size <= 2 { @points[..0] } else { @points[1..@points.size - 1] }
}

// The ink that it takes to join these points.
pub fn length(points: [Point]) -> Int {
  claim result == range_list(1, points.size).sum(i => distance(points[i - 1], points[i]))

  var total = 0
  for i in 1..points.size { total += distance(points[i - 1], points[i]) }
  total
}

// Whether the line that joins these points comes within `reach` of the target.
pub fn passes(points: [Point], target: Point, reach: u8) -> Bool {
  spec limit = Int(reach) * reach
  claim if points.size == 1 { result == (squared_distance(target, points[0]) <= limit) }
  claim if points.size != 1 {
    result == any i in 1..points.size { squared_gap(target, points[i - 1], points[i]) <= limit }
  }

  points.size.any_below(i => {
    squared_gap(target, points[max(i - 1, 0)], points[i]) <= Int(reach) * reach
  })
}

// The smallest upright box that holds a stroke.
pub data Bounds { left: Coordinate, top: Coordinate, width: Coordinate, height: Coordinate }

pub fn Stroke.bounds(self) -> Bounds {
  claim every point in @points {
    0 <= point.x - result.left <= result.width and 0 <= point.y - result.top <= result.height
  }

  claim any point in @points { point.x == result.left }
  claim any point in @points { point.x == result.left + result.width }
  claim any point in @points { point.y == result.top }
  claim any point in @points { point.y == result.top + result.height }

  var left: Int = @points[0].x, right: Int = @points[0].x
  var top: Int = @points[0].y, bottom: Int = @points[0].y
  for point in @points {
    (left, right) = (min(left, point.x), max(right, point.x))
    (top, bottom) = (min(top, point.y), max(bottom, point.y))
  }

  Bounds { left, top, width: right - left, height: bottom - top }
}

// A short way to write a stroke in the source, as x, y, x, y and so on.
pub fn stroke_of(numbers: [Int]) -> Stroke {
  Stroke.through(List.filled_by(numbers.size / 2, i => {
    Point { x: numbers[2 * i], y: numbers[2 * i + 1] }
  }))
}
