import ./point { at }
import ./stroke { stroke_of }

fn compare(a: [Int], b: [Int]) -> Int { likeness(Shape.of(stroke_of(a)), Shape.of(stroke_of(b))) }

// Each bar's cells are 0 to 12 cells from the other bar, on both sides of the crossing. The squares
// add up to 1,300 over 25 cells, which is a mean of 52, and 100 * 12 / (12 + 52) is 18.75.
expect compare([0, 500, 1000, 500], [500, 0, 500, 1000]) == 18

// The blot is on the bar, so only the bar's cells have gaps. That halves the mean, to 26.
expect compare([0, 500, 1000, 500], [70, 70]) == 31

test "a closed shape looks the same wherever the pen began" {
  expect compare([0, 0, 900, 0, 400, 700, 0, 0], [900, 0, 400, 700, 0, 0, 900, 0]) == 100
}

test "going over a line twice doesn't change its shape" {
  expect compare([0, 0, 900, 300, 0, 0], [0, 0, 900, 300]) == 100
}

// These figures come from a separate calculation in exact fractions.
test "a slight tilt is more like the original than a sign that's upside down" {
  vee = [100, 100, 500, 900, 900, 100]
  expect compare(vee, [160, 60, 440, 900, 950, 170]) == 85
  expect compare(vee, [100, 900, 500, 100, 900, 900]) == 23
}

test "size, position and the pen's direction make no difference" (
  first: (u8, u8),
  rest: List<(u8, u8)>,
  shift: (u8, u8),
) {
  pairs = [first] + rest
  small = pairs.map(((x, y)) => at(Int(x), Int(y)))
  large = pairs.map(((x, y)) => at(Int(x) * 3 + shift.0 / 2, Int(y) * 3 + shift.1 / 2))
  shape = Shape.of(Stroke.through(small))
  expect Shape.of(Stroke.through(large)) == shape
  expect Shape.of(Stroke.through(small.reversed())) == shape
}

test "likeness is the same both ways, and is 100 just when the shapes are the same" (
  a: (Point, List<Point>),
  b: (Point, List<Point>),
) {
  (one, other) = (Shape.of(Stroke.through([a.0] + a.1)), Shape.of(Stroke.through([b.0] + b.1)))
  expect likeness(one, other) == likeness(other, one)
  expect 0 <= likeness(one, other) <= 100 and likeness(one, one) == 100
  expect (likeness(one, other) == 100) == (one == other)
}
