// These bends are 59.46° and 59.54°.
test "a bend is rounded to the nearest whole degree, whichever way it turns" {
  expect bend(at(0, 0), at(100, 0), at(395, 500)) == 59
  expect bend(at(0, 0), at(100, 0), at(394, 500)) == 60
  expect bend(at(0, 500), at(100, 500), at(394, 0)) == 60
}

// This goes by the law of cosines, and shares no code with `bend`.
test "a bend is within half a degree of the true angle" (a: Point, b: Point, c: Point) {
  if a == b or b == c { return }
  (into, out_of, chord) = (span(a, b), span(b, c), span(a, c))
  cosine = (chord * chord - into * into - out_of * out_of) / (2.0 * into * out_of)
  angle = cosine.clamp(-1.0, 1.0).acos().to_degrees()
  expect (F64(bend(a, b, c)) - angle).abs() <= 0.5001
  expect bend(c, b, a) == bend(a, b, c)
}

fn span(a: Point, b: Point) -> F64 { F64(b.x - a.x).hypot(F64(b.y - a.y)) }

// The gap is 50 / √2, whose square is 1,250, and then 51 / √2, whose square is 1,300.5.
expect squared_gap(at(50, 0), at(0, 0), at(100, 100)) == 1250
expect squared_gap(at(51, 0), at(0, 0), at(100, 100)) == 1301

expect nearest_point(10.4, 10.6) == at(10, 11)
expect nearest_point(-3.0, 1003.0) == at(0, 1000)
