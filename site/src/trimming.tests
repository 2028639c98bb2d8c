import ./helpers/alphabets { busiest_sign }
import ./stroke { stroke_of }
import ./things { Thing }

// The sign and its copy are both spelled as in a link.
fn copied(sign: Str, apart: Spacing = 600) -> Text {
  numbers = sign.split('.').list().map(it => it.to_int() else panic("{it} isn't a number"))
  trim(stroke_of(numbers), Lines.apart(apart)).points.map(it => "{it.x}.{it.y}").join(".")
}

const ox = "170.140.400.860.600.860.830.140"
const house = "200.850.400.150.600.150.800.850"
const water = "100.560.900.560"
const eye = "100.500.220.390.350.320.500.290.650.320.780.390.900.500"

test "tails are cut off, and a flat foot or roof runs along the line" {
  expect copied(ox) == "189.200.381.800.619.800.811.200"
  expect copied(house) == "214.800.386.200.614.200.786.800"
  expect copied(ox, apart: 200) == "253.400.317.600.683.600.747.400"
}

test "a sign that fits is copied exactly, even if it touches a line" {
  expect copied(water) == water
  expect copied("{water}.700.200.600.400") == "{water}.700.200.600.400"
  for sign in [ox, house, water] { expect copied(sign, apart: 800) == sign }
}

// These meet the line at 895.5 and 904.5.
test "a half goes to the right, whichever way the side leans or is drawn" {
  expect copied("{water}.895.160") == "{water}.896.200"
  expect copied("{water}.905.160") == "{water}.905.200"
  expect copied("895.160.900.560") == "896.200.900.560"
}

test "a tail's corners go with it" {
  expect copied("{water}.700.200.700.100.600.50") == "{water}.700.200"
}

test "a rounded top runs along the line" {
  expect copied(eye, apart: 300) == "100.500.220.390.294.350.706.350.780.390.900.500"
}

test "a run is only as wide as the gap that the stroke left by, and may go backward" {
  expect copied("500.700.300.900.800.900.600.700") == "500.700.400.800.700.800.600.700"
  expect copied("300.700.900.900.100.900.700.700") == "300.700.600.800.400.800.700.700"
}

test "a tip stays one corner, on the line, however gentle it is" {
  expect copied("170.140.500.860.830.140") == "198.200.500.800.803.200"
  expect copied(eye, apart: 400) == eye.replace("500.290", "500.300")
}

test "a tip stays one corner even if the tails have lost some" {
  expect copied("100.50.170.140.500.860.830.140.900.50") == "198.200.500.800.803.200"
}

// The first goes out at 500 and comes back at 600, and the second goes back the way it came.
test "a tip that leans past its run goes to the run's nearer end" {
  expect copied("100.300.900.100.300.300") == "100.300.600.200.300.300"
  expect copied("900.300.100.100.900.300") == "900.300.500.200.900.300"
}

test "a tip gets its run if it's next to a point on the line" {
  expect copied("300.500.300.200.500.100.700.500") == "300.500.300.200.550.200.700.500"
  expect copied("300.200.900.100.700.200") == "300.200.700.200"
}

test "one side can cross both lines" { expect copied("0.0.1000.1000") == "200.200.800.800" }

test "a sign that's wholly beyond a line is pressed flat on it" {
  expect copied("170.140.500.20.830.140") == "170.200.830.200"
  expect copied("300.900.800.850.100.990") == "300.800.800.800.100.800"
  expect copied("500.10.500.190") == "500.200"
  expect copied("40.1000") == "40.800"
}

test "a sign that only touches a line from beyond it loses both tails" {
  expect copied("100.100.500.200.900.100") == "500.200"
}

// A slow model, from the words of README.md. It takes each part that's beyond a line as a whole.
fn model(points: [Point], top: Coordinate, bottom: Coordinate) -> Stroke {
  var made = List<Point>(), start = 0
  while start < points.size {
    if top <= points[start].y <= bottom {
      made.push(points[start])
      start += 1
      continue
    }

    is_above = points[start].y < top
    line = if is_above { top } else { bottom }
    rest = points[start..]
    size = rest.find_where(it => if is_above { it.y >= top } else { it.y <= bottom }) else rest.size
    var run = List<Point>()
    if start > 0 { run.push(meeting(points[start - 1], rest[0], line)) }
    if size < rest.size { run.push(meeting(rest[size - 1], rest[size], line)) }
    if run.is_empty() { return Stroke.through(points.map(it => at(it.x, line))) }
    if size == 1 and run is [out, back] and out != points[start - 1] and back != rest[1] {
      along = places_on(line).filter(it => min(out.x, back.x) <= it.x <= max(out.x, back.x))
      made.push(along.min_by(it => (it.x - rest[0].x).abs()) else panic("the run is empty"))
    } else {
      made.append(run)
    }

    start += size
  }

  Stroke.through(made)
}

fn places_on(line: Coordinate) -> List<Point> { List.filled_by(1001, x => at(x, line)) }

// The place on the line that strays least from the side, and of two, the one on the right.
fn meeting(a: Point, b: Point, line: Coordinate) -> Point {
  places_on(line).min_by(it => {
    (((b.x - a.x) * (line - a.y) - (b.y - a.y) * (it.x - a.x)).abs(), -it.x)
  }) else panic("the line is empty")
}

fn expect_as_modeled(sign: Stroke, spacing: Spacing) {
  expect trim(sign, Lines.apart(spacing))
    == model(sign.points, 500 - spacing / 2, 500 + spacing / 2)
}

// On the coarse grid, many points are on a line, level with each other or at the same place.
test "any sign is trimmed as the slow model trims it" (
  first: Point,
  rest: List<Point>,
  spacing: Spacing,
) {
  points = [first] + rest
  coarse = points.map(it => at(it.x % 5 * 250, it.y % 11 * 100))
  expect_as_modeled(Stroke.through(points), spacing)
  expect_as_modeled(Stroke.through(coarse), spacing)
}

test "the old pictures and the busiest signs are trimmed as the model trims them, at any spacing" {
  thing = each(Thing.all)
  for spacing in 200..=900 by 50 {
    expect_as_modeled(thing.picture(), spacing)
    expect_as_modeled(busiest_sign(thing), spacing)
  }
}
