// Places on a square sheet. They're whole numbers, so that "straight on" and "a tie" are exact.

pub const sheet_size = 1000

// The sheet is ruled into ten squares each way, and the page gives lengths in those.
pub const square_size = 100

pub type Coordinate = Int where 0 <= it <= sheet_size

// y points down, as it does in SVG.
pub data Point { x: Coordinate, y: Coordinate }

pub fn at(x: Coordinate, y: Coordinate) -> Point { Point { x, y } }

// The point of the sheet that's closest to a place, which may be off its edge.
pub fn nearest_point(x: F64, y: F64) -> Point {
  at(x.round().to_int_clamped(0, sheet_size), y.round().to_int_clamped(0, sheet_size))
}

pub fn squared_distance(a: Point, b: Point) -> Int {
  (b.x - a.x) * (b.x - a.x) + (b.y - a.y) * (b.y - a.y)
}

// This rounds up, so a shortcut never measures more than the long way round.
pub fn distance(a: Point, b: Point) -> Int {
  squared = squared_distance(a, b)
  root = squared.isqrt()
  if root * root == squared { root } else { root + 1 }
}

// How far a pen that goes from a to b to c swerves to one side at b.
fn swerve(a: Point, b: Point, c: Point) -> Int {
  (b.x - a.x) * (c.y - b.y) - (b.y - a.y) * (c.x - b.x)
}

// How far that pen carries on forward at b. It's negative if the pen heads back.
fn headway(a: Point, b: Point, c: Point) -> Int {
  (b.x - a.x) * (c.x - b.x) + (b.y - a.y) * (c.y - b.y)
}

// A corner is any change of direction, however slight, so a curve is a run of gentle corners.
pub fn is_corner(a: Point, b: Point, c: Point) -> Bool {
  swerve(a, b, c) != 0 or headway(a, b, c) < 0
}

// The turn at b in whole degrees, from 0 for straight on to 180 for straight back.
pub fn bend(a: Point, b: Point, c: Point) -> Int {
  F64(swerve(a, b, c).abs())
    .atan2(F64(headway(a, b, c)))
    .to_degrees()
    .round()
    .to_int_clamped(0, 180)
}

// The square of the gap between a point and the line that runs from `from` to `to`, rounded up.
pub fn squared_gap(point: Point, from: Point, to: Point) -> Int {
  if headway(point, from, to) >= 0 { return squared_distance(point, from) }
  if headway(from, to, point) >= 0 { return squared_distance(point, to) }
  (swerve(from, to, point) * swerve(from, to, point)).ceil_div(squared_distance(from, to))
}

expect distance(at(0, 0), at(30, 40)) == 50
expect distance(at(0, 0), at(1, 1)) == 2
expect bend(at(0, 0), at(10, 0), at(20, 0)) == 0
expect bend(at(0, 10), at(10, 10), at(20, 0)) == 45
expect bend(at(0, 10), at(10, 10), at(0, 20)) == 135
expect bend(at(0, 0), at(10, 0), at(5, 0)) == 180
expect squared_gap(at(50, 30), at(0, 0), at(100, 0)) == 900
expect squared_gap(at(130, 40), at(0, 0), at(100, 0)) == 2500
expect squared_gap(at(0, 40), at(30, 0), at(100, 0)) == 2500
expect squared_gap(at(3, 4), at(0, 0), at(0, 0)) == 25
