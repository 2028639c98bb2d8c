import ./point { at }
import ./stroke { stroke_of }

fn compare(a: [Int], b: [Int]) -> Int { likeness(Shape.of(stroke_of(a)), Shape.of(stroke_of(b))) }

// Each bar's cells are 0 to 12 cells from the other bar, on both sides of the crossing. The squares
// add up to 1,300 over 25 cells, which is a mean of 52, and 100 * 12 / (12 + 52) is 18.75.
expect compare([0, 500, 1000, 500], [500, 0, 500, 1000]) == 18

// The blot is on the bar, so only the bar's cells have gaps. That halves the mean, to 26.
expect compare([0, 500, 1000, 500], [70, 70]) == 31

test "a closed shape looks the same wherever the pen began" {
  expect compare([0, 0, 900, 0, 400, 700, 0, 0], [900, 0, 400, 700, 0, 0, 900, 0]) == 100
}

test "going over a line twice doesn't change its shape" {
  expect compare([0, 0, 900, 300, 0, 0], [0, 0, 900, 300]) == 100
}

// Even numbers put the middle of every side on a whole number.
fn doubled(places: [(u8, u8)]) -> List<Point> { places.map(((x, y)) => at(2 * Int(x), 2 * Int(y))) }
fn halfway(a: Point, b: Point) -> Point { at((a.x + b.x) / 2, (a.y + b.y) / 2) }

test "every route that leaves the same ink has the same shape" (
  first: (u8, u8),
  rest: List<(u8, u8)>,
  side: u8,
) {
  ring = doubled([first] + rest + [first])
  next = 1 + side % (ring.size - 1)
  middle = halfway(ring[next - 1], ring[next])
  shape = Shape.of(Stroke.through(ring))

  // One pen goes halfway back along a side, and the other begins and ends in the middle of it.
  expect Shape.of(Stroke.through(ring[..=next] + [middle] + ring[next..])) == shape
  expect Shape.of(Stroke.through([middle] + ring[next..] + ring[..next] + [middle])) == shape
}

// Between them, these two make every flip and quarter turn.
type Reflection = left_to_right | in_the_diagonal

fn Reflection.of_points(self, points: [Point]) -> List<Point> {
  points.map(it => if self == :left_to_right {
    at(sheet_size - it.x, it.y)
  } else {
    at(it.y, it.x)
  })
}

test "the reader favors no side of the sheet" (
  a: (Point, List<Point>),
  b: (Point, List<Point>),
  reflection: Reflection,
) {
  (one, other) = ([a.0] + a.1.first_items(6), [b.0] + b.1.first_items(6))
  expect likeness(Shape.of(Stroke.through(one)), Shape.of(Stroke.through(other))) == likeness(
    Shape.of(Stroke.through(reflection.of_points(one))),
    Shape.of(Stroke.through(reflection.of_points(other))),
  )
}

// These figures come from a separate calculation in exact fractions.
test "a slight tilt is more like the original than a sign that's upside down" {
  vee = [100, 100, 500, 900, 900, 100]
  expect compare(vee, [160, 60, 440, 900, 950, 170]) == 87
  expect compare(vee, [100, 900, 500, 100, 900, 900]) == 25
}

test "size, position and the pen's direction make no difference" (
  first: (u8, u8),
  rest: List<(u8, u8)>,
  shift: (u8, u8),
) {
  pairs = [first] + rest
  small = pairs.map(((x, y)) => at(Int(x), Int(y)))
  large = pairs.map(((x, y)) => at(Int(x) * 3 + shift.0 / 2, Int(y) * 3 + shift.1 / 2))
  shape = Shape.of(Stroke.through(small))
  expect Shape.of(Stroke.through(large)) == shape
  expect Shape.of(Stroke.through(small.reversed())) == shape
}

test "likeness is the same both ways, and is 100 just when the shapes are the same" (
  a: (Point, List<Point>),
  b: (Point, List<Point>),
) {
  (one, other) = (Shape.of(Stroke.through([a.0] + a.1)), Shape.of(Stroke.through([b.0] + b.1)))
  expect likeness(one, other) == likeness(other, one)
  expect 0 <= likeness(one, other) <= 100 and likeness(one, one) == 100
  expect (likeness(one, other) == 100) == (one == other)
}

// These blots are in opposite corners, 24 cells apart both ways. 100 * 12 / (12 + 1,152) is 1.03.
expect likeness(
  Shape { cells: [Cell { column: 0, row: 0 }] },
  Shape { cells: [Cell { column: 24, row: 24 }] },
) == 1

// A slow, plain reader, which follows README.md and shares no code with shape.stet.
fn plain_cells(points: [Point]) -> Set<(Int, Int)> {
  (xs, ys) = (points.map(it => Int(it.x)).sorted(), points.map(it => Int(it.y)).sorted())
  (left, right, top, bottom) = (xs[0], xs[xs.size - 1], ys[0], ys[ys.size - 1])
  span = F64(max(1, max(right - left, bottom - top)))
  stops = points.map(
    it => (
      12.0 + F64((2 * it.x - left - right) * 12) / span,
      12.0 + F64((2 * it.y - top - bottom) * 12) / span,
    )
  )

  var cells = Set<(Int, Int)>()
  for i, (x, y) in stops {
    (last_x, last_y) = stops[max(i - 1, 0)]
    for column in 0..25 {
      for row in 0..25 {
        if enters_diamond(last_x - F64(column), last_y - F64(row), x - last_x, y - last_y) {
          cells.add((column, row))
        }
      }
    }
  }

  cells
}

// This trims the line at each of the four edges of the diamond around 0, 0, and sees what's left.
fn enters_diamond(x: F64, y: F64, across: F64, down: F64) -> Bool {
  var first = 0.0, last = 1.0
  for (a, b) in [(1.0, 1.0), (1.0, -1.0), (-1.0, 1.0), (-1.0, -1.0)] {
    (room, rate) = (0.5 + 1e-10 - a * x - b * y, a * across + b * down)
    if rate > 0.0 { last = min(last, room / rate) }
    if rate < 0.0 { first = max(first, room / rate) }
    if rate == 0.0 and room < 0.0 { return false }
  }

  first <= last
}

fn mean_squared_gap(from: Set<(Int, Int)>, to: Set<(Int, Int)>) -> F64 {
  var total = 0
  for (x, y) in from {
    var gaps = List<Int>()
    for (other_x, other_y) in to { gaps.push((other_x - x).pow(2) + (other_y - y).pow(2)) }
    total += gaps.min() else panic("a shape has no cells")
  }

  F64(total) / F64(from.size)
}

test "likeness agrees with a slow, plain reader" (
  a: (Point, List<Point>),
  b: (Point, List<Point>),
) {
  (one, other) =
    (Stroke.through([a.0] + a.1.first_items(6)), Stroke.through([b.0] + b.1.first_items(6)))
  (these, those) = (plain_cells(one.points), plain_cells(other.points))
  expect Set.of(Shape.of(one).cells.map(it => (Int(it.column), Int(it.row)))) == these
  gap = (mean_squared_gap(these, those) + mean_squared_gap(those, these)) / 2.0
  expect F64(likeness(Shape.of(one), Shape.of(other))) == (1200.0 / (12.0 + gap) + 1e-9).floor()
}
