// How a sign wears down as one scribe after another copies it.
import ./point { Point, at, bend, distance, nearest_point, sheet_size, square_size, squared_gap }
import ./stroke { Stroke }

pub type Habit =
  // Leaves out each corner that has a side shorter than this.
  | drops_corners(shorter_than: Int)
  // Runs straight past each corner that turns by fewer degrees than this.
  | straightens(gentler_than: Int)
  // Turns the whole sign by this many degrees, clockwise if it's positive.
  | tilts(degrees: Int)
  | mirrors

// A scribe is given one sign to copy. They never see its original, or the rest of the alphabet.
pub fn Habit.copy_of(self, previous: Stroke) -> Stroke {
  claim result.corners().size <= previous.corners().size

  match self {
    :drops_corners(limit) => wear_away(previous, :shorter_side, limit)
    :straightens(limit) => wear_away(previous, :turn, limit)
    :tilts(degrees) => tilt(previous, degrees)
    :mirrors => Stroke.through(previous.points.map(point => at(sheet_size - point.x, point.y)))
  }
}

// The original, and then each scribe's copy.
pub fn descend(original: Stroke, habits: [Habit]) -> List<Stroke> {
  claim result.size == habits.size + 1 and result[0] == original
  claim every i, habit in habits { result[i + 1] == habit.copy_of(result[i]) }
  claim every later in 0..result.size {
    every earlier in 0..later {
      result[later].corners().size <= result[earlier].corners().size
    }
  }

  var copies: List<Stroke> = [original]
  for i, habit in habits { copies.push(habit.copy_of(copies[i])) }
  copies
}

// What a scribe goes by, to decide that a corner isn't worth drawing.
type Measure = shorter_side | turn

fn Measure.of_corner(self, points: [Point], corner: Int) -> Int {
  (before, here, after) = (points[corner - 1], points[corner], points[corner + 1])
  match self {
    :shorter_side => min(distance(before, here), distance(here, after))
    :turn => bend(before, here, after)
  }
}

// Leaves out the slightest corner, and looks again, until every corner measures up to the limit.
fn wear_away(previous: Stroke, measure: Measure, limit: Int) -> Stroke {
  claim result.points.size <= previous.points.size
  claim every point in result.points { previous.points.has(point) }
  claim result.points.first() == previous.points.first()
  claim result.points.last() == previous.points.last()
  claim every i in 1..result.points.size - 1 { measure.of_corner(result.points, i) >= limit }

  // A sign that gives the scribe no cause is copied exactly.
  spec is_sturdy = every i in 1..previous.points.size - 1 {
    measure.of_corner(previous.points, i) >= limit
  }

  claim if is_sturdy { identical(result, previous) }

  var worn = previous
  while slightest_corner(worn.points, measure, limit) is some(corner) {
    var points = copy worn.points
    points.remove(corner)
    worn = Stroke.through(points)
  }

  worn
}

// Of the corners that fall short of the limit, the position of the one that juts out least. A short
// side has a corner at each end, and this spares the one that does more for the sign's shape.
fn slightest_corner(points: [Point], measure: Measure, limit: Int) -> Int? {
  claim if result is some(corner) {
    1 <= corner < points.size - 1 and measure.of_corner(points, corner) < limit
  } else {
    every i in 1..points.size - 1 { measure.of_corner(points, i) >= limit }
  }

  var slightest: Int? = none, least_jut = 0
  for corner in 1..points.size - 1 {
    if measure.of_corner(points, corner) >= limit { continue }
    jut = squared_gap(points[corner], points[corner - 1], points[corner + 1])
    if slightest is none or jut < least_jut { (slightest, least_jut) = (corner, jut) }
  }

  slightest
}

// The turned sign goes in the middle of the sheet, and is shrunk only if it wouldn't fit.
fn tilt(previous: Stroke, degrees: Int) -> Stroke {
  angle = F64(degrees).to_radians()
  (sin, cos) = (angle.sin_full_range(), angle.cos_full_range())
  xs = previous.points.map(point => F64(point.x) * cos - F64(point.y) * sin)
  ys = previous.points.map(point => F64(point.x) * sin + F64(point.y) * cos)
  (across, down) = (extent(xs), extent(ys))
  scale = min(1.0, F64(sheet_size) / max(1.0, max(across.size, down.size)))
  middle = F64(sheet_size) / 2.0

  Stroke.through(List.filled_by(previous.points.size, i => {
    nearest_point(middle + (xs[i] - across.middle) * scale, middle + (ys[i] - down.middle) * scale)
  }))
}

data Extent { middle: F64, size: F64 }

fn extent(values: [F64]) -> Extent {
  var low = values[0], high = values[0]
  for value in values { (low, high) = (min(low, value), max(high, value)) }
  Extent { middle: (low + high) / 2.0, size: high - low }
}

// The habit as the page states it.
pub fn Habit.description(self) -> Text {
  match self {
    :drops_corners(limit) =>
      "Drops any corner with a side under {F64(limit) / F64(square_size)} squares"
    :straightens(limit) => "Straightens any bend gentler than {limit}°"
    :tilts(degrees) =>
      "Tilts the sign {degrees.abs()}° to the {if degrees < 0 { "left" } else { "right" }}"
    :mirrors => "Writes the other way, so flips the sign"
  }
}

// A word or two for the head of a column.
pub fn Habit.summary(self) -> Text {
  match self {
    :drops_corners(_) => "drops corners"
    :straightens(_) => "straightens"
    :tilts(degrees) => "tilts {degrees.abs()}°"
    :mirrors => "flips"
  }
}
