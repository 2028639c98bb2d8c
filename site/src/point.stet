// Places on a square sheet. They're whole numbers, so that "straight on" and "a tie" are exact.
import ./parabola_spec { Parabola, Share, lowest_is_reached, nowhere_lower }

pub const sheet_size = 1000

// The sheet is ruled into ten squares each way, and the page gives lengths in those.
pub const square_size = 100

pub type Coordinate = Int where 0 <= it <= sheet_size

// y points down, as it does in SVG.
pub data Point { x: Coordinate, y: Coordinate }

pub fn at(x: Coordinate, y: Coordinate) -> Point { Point { x, y } }

// The point of the sheet that's closest to a place, which may be off its edge.
pub fn nearest_point(x: F64, y: F64) -> Point {
  claim if -0.1 <= x <= 1000.1 { (F64(result.x) - x).abs() <= 0.501 }
  claim if -0.1 <= y <= 1000.1 { (F64(result.y) - y).abs() <= 0.501 }
  claim (if x <= 0.1 { result.x == 0 }) and (if x >= 999.9 { result.x == sheet_size })
  claim (if y <= 0.1 { result.y == 0 }) and (if y >= 999.9 { result.y == sheet_size })

  at(x.round().to_int_clamped(0, sheet_size), y.round().to_int_clamped(0, sheet_size))
}

pub fn squared_distance(a: Point, b: Point) -> Int {
  (b.x - a.x) * (b.x - a.x) + (b.y - a.y) * (b.y - a.y)
}

// This rounds up, so a shortcut never measures more than the long way round.
pub fn distance(a: Point, b: Point) -> Int {
  claim never panics
  spec across = b.x - a.x
  spec down = b.y - a.y
  claim result >= 0 and across * across + down * down <= result * result
  claim result == 0 or (result - 1) * (result - 1) < across * across + down * down

  squared = squared_distance(a, b)
  root = squared.isqrt()
  if root * root == squared { root } else { root + 1 }
}

// How far a pen that goes from a to b to c swerves to one side at b.
fn swerve(a: Point, b: Point, c: Point) -> Int {
  (b.x - a.x) * (c.y - b.y) - (b.y - a.y) * (c.x - b.x)
}

// How far that pen carries on forward at b. It's negative if the pen heads back.
fn headway(a: Point, b: Point, c: Point) -> Int {
  (b.x - a.x) * (c.x - b.x) + (b.y - a.y) * (c.y - b.y)
}

// A corner is any change of direction, however slight, so a curve is a run of gentle corners.
pub fn is_corner(a: Point, b: Point, c: Point) -> Bool {
  claim result == not lies_between(a, b, c)

  proof signs_agree(b.x - a.x, b.y - a.y, c.x - b.x, c.y - b.y)
  swerve(a, b, c) != 0 or headway(a, b, c) < 0
}

// Whether b is on the straight line that runs from a to c.
spec fn lies_between(a: Point, b: Point, c: Point) -> Bool {
  (b.x - a.x) * (c.y - a.y) == (b.y - a.y) * (c.x - a.x)
    and min(a.x, c.x) <= b.x <= max(a.x, c.x)
    and min(a.y, c.y) <= b.y <= max(a.y, c.y)
}

// On one straight line, the pen can't carry on across the sheet while it heads back down it.
proof fn signs_agree(x: Int, y: Int, next_x: Int, next_y: Int) {
  claim if x * next_y == y * next_x {
    (x * next_x + y * next_y >= 0) == (x * next_x >= 0 and y * next_y >= 0)
  }
}

// If the pen goes straight through two points in a row, it does so with either of them left out.
pub proof fn runs_straight_on(a: Point, b: Point, c: Point, d: Point) {
  require b != c and not is_corner(a, b, c) and not is_corner(b, c, d)
  claim not is_corner(a, c, d) and not is_corner(a, b, d)
}

// The turn at b in whole degrees, from 0 for straight on to 180 for straight back.
pub fn bend(a: Point, b: Point, c: Point) -> Int {
  claim never panics

  F64(swerve(a, b, c).abs())
    .atan2(F64(headway(a, b, c)))
    .to_degrees()
    .round()
    .to_int_clamped(0, 180)
}

// The square of the gap between a point and the line that runs from `from` to `to`, rounded up.
pub fn squared_gap(point: Point, from: Point, to: Point) -> Int {
  claim never panics
  claim gap_curve(point, from, to).is_lowest_at(result)

  if headway(point, from, to) >= 0 { return squared_distance(point, from) }
  if headway(from, to, point) >= 0 { return squared_distance(point, to) }
  squared_height(swerve(from, to, point), squared_distance(from, to))
}

pub proof fn measures_either_way(a: Point, b: Point, c: Point) {
  claim distance(a, b) == distance(b, a) and distance(b, c) == distance(c, b)
  claim bend(a, b, c) == bend(c, b, a)
  claim squared_gap(b, a, c) == squared_gap(b, c, a)
}

// The square of a parallelogram's height, rounded up.
fn squared_height(area: Int, squared_base: Int) -> Int {
  require squared_base > 0
  claim (result - 1) * squared_base < area * area <= result * squared_base

  (area * area).ceil_div(squared_base)
}

// The square of the gap between a point and a place on a line, times the square of `whole`.
spec fn scaled_gap(point: Point, from: Point, to: Point, share: Share) -> Int {
  across = (from.x - point.x) * share.whole + (to.x - from.x) * share.part
  down = (from.y - point.y) * share.whole + (to.y - from.y) * share.part
  across * across + down * down
}

spec fn is_within(point: Point, from: Point, to: Point, share: Share, squared_reach: Int) -> Bool {
  share.is_on_the_line()
    and scaled_gap(point, from, to, share) <= squared_reach * (share.whole * share.whole)
}

// The gap is measured to the closest place on the line, which needn't be at whole numbers.
pub proof fn gap_is_to_the_closest_place(point: Point, from: Point, to: Point, squared_reach: Int) {
  spec is_near = squared_gap(point, from, to) <= squared_reach
  claim is_near == any share: Share { is_within(point, from, to, share, squared_reach) }

  curve = gap_curve(point, from, to)
  prove every share: Share { scaled_gap(point, from, to, share) == curve.height_at(share) }
  prove every share: Share {
    if is_within(point, from, to, share, squared_reach) { is_near }
  } by {
    nowhere_lower(curve, share, squared_reach)
  }

  lowest_is_reached(curve, squared_reach)
}

// Along the line, the squared gap follows a parabola, and `squared_gap` finds its lowest point.
spec fn gap_curve(point: Point, from: Point, to: Point) -> Parabola {
  Parabola {
    start: squared_distance(point, from),
    lean: headway(point, from, to),
    steepness: squared_distance(from, to),
  }
}

expect distance(at(0, 0), at(30, 40)) == 50
expect distance(at(0, 0), at(1, 1)) == 2
expect bend(at(0, 0), at(10, 0), at(20, 0)) == 0
expect bend(at(0, 10), at(10, 10), at(20, 0)) == 45
expect bend(at(0, 10), at(10, 10), at(0, 20)) == 135
expect bend(at(0, 0), at(10, 0), at(5, 0)) == 180
expect squared_gap(at(50, 30), at(0, 0), at(100, 0)) == 900
expect squared_gap(at(130, 40), at(0, 0), at(100, 0)) == 2500
expect squared_gap(at(0, 40), at(30, 0), at(100, 0)) == 2500
expect squared_gap(at(3, 4), at(0, 0), at(0, 0)) == 25
