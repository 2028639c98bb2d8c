import ./point { at }

test "a point in the middle of a straight line isn't a corner, and nor is a pause" {
  stroke = stroke_of([0, 0, 50, 0, 100, 0, 100, 0, 100, 100])
  expect stroke.points == [at(0, 0), at(100, 0), at(100, 100)]
  expect stroke.corners() == [at(100, 0)]
}

test "doubling back is a corner" {
  expect stroke_of([0, 0, 100, 0, 40, 0]).corners() == [at(100, 0)]
}

test "a pen that never moves leaves a blot" {
  blot = stroke_of([5, 5, 5, 5, 5, 5])
  expect blot.points == [at(5, 5)] and blot.corners().is_empty() and length(blot.points) == 0
  expect passes(blot.points, at(8, 9), 5) and not passes(blot.points, at(9, 9), 5)
}

test "a stroke passes what's beside the middle of a side, but not what's beyond its end" {
  points = [at(100, 100), at(500, 100), at(500, 400)]
  expect length(points) == 700
  expect passes(points, at(300, 140), 40) and not passes(points, at(300, 141), 40)
  expect passes(points, at(500, 440), 40) and not passes(points, at(500, 441), 40)
}

expect stroke_of([300, 50, 100, 400, 700, 200]).bounds()
  == Bounds { left: 100, top: 50, width: 600, height: 350 }

// The points are on a small grid, so that many of them repeat or line up.
test "a stroke still passes through every point that it was given" (cells: List<u8>) {
  points = [at(0, 0)] + cells.map(cell => at(Int(cell % 3) * 100, Int(cell / 3 % 3) * 100))
  stroke = Stroke.through(points)
  expect points.all(point => passes(stroke.points, point, 0))
  expect length(stroke.points) <= length(points)
}
