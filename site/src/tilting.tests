import ./point { Point, squared_distance }
import ./stroke { stroke_of }

// Each turn is the one before it and one degree more, which shares no code with `Turn.by`.
test "every tilt that the page offers has the right sine and cosine" {
  (step_sin, step_cos) = (0.01745240643728351, 0.9998476951563913)
  var sin = -1.0, cos = 0.0
  for degrees in -90..=90 {
    turn = Turn.by(degrees)
    expect (turn.sin - sin).abs() < 1e-12 and (turn.cos - cos).abs() < 1e-12
    expect turn.sin.abs() <= 1.0 and turn.cos.abs() <= 1.0
    (sin, cos) = (sin * step_cos + cos * step_sin, cos * step_cos - sin * step_sin)
  }
}

// Its corner tells shrinking from cutting off, which would leave the ends in the same places.
test "a tilted line that's too long is shrunk, whether it ends up upright or flat" {
  diagonal = stroke_of([0, 0, 300, 100, 1000, 1000])
  expect tilt(diagonal, Turn.by(45)) == stroke_of([450, 0, 550, 200, 450, 1000])
  expect tilt(diagonal, Turn.by(-45)) == stroke_of([0, 550, 200, 450, 1000, 550])
}

test "a tilted sign goes in the middle of the sheet" (
  first: Point,
  rest: List<Point>,
  degrees: i8,
) {
  bounds = tilt(Stroke.through([first] + rest), Turn.by(degrees)).bounds()
  expect (2 * bounds.left + bounds.width - sheet_size).abs() <= 1
  expect (2 * bounds.top + bounds.height - sheet_size).abs() <= 1
}

// Rounding moves each end by up to half a unit each way, which is √2 for the two together.
test "a small sign's ends stay as far apart as they were" (places: List<(u8, u8)>, degrees: i8) {
  sign = stroke_of([0, 0] + places.flat_map(((x, y)) => [Int(x), Int(y)].list()))
  expect (gap_between_ends(tilt(sign, Turn.by(degrees))) - gap_between_ends(sign)).abs() <= 1.42
}

fn gap_between_ends(sign: Stroke) -> F64 {
  F64(squared_distance(sign.points[0], sign.points[sign.points.size - 1])).sqrt()
}
