// A stroke that's still being drawn.
import ./point { Point, distance, nearest_point, squared_gap }
import ./stroke { Stroke, length }
import ./things { Thing }

// How far a hand may wander from a straight line without making a corner.
const wobble = 12

// The pen stops where the ink runs out, so a draft never uses more than its sign is allowed.
pub type Draft { pub readonly thing: Thing, pub readonly points: List<Point> }
  claim @points.size >= 1 and length(@points) <= @thing.ink

pub fn Draft.new(thing: Thing, start: Point) -> Draft { Draft { thing, points: [start] } }

pub fn Draft.tip(self) -> Point {
  claim @points.last() == result

  @points[@points.size - 1]
}

pub fn Draft.ink_left(self) -> Int {
  claim result >= 0 and length(@points) + result == @thing.ink

  @thing.ink - length(@points)
}

// Draws a straight line toward the target, for as far as the ink lasts.
pub fn Draft.line_to(edit self, target: Point) {
  claim if distance(old @tip(), target) <= old @ink_left() { @tip() == target }

  // What's already been drawn stays as it is.
  claim @thing == old @thing
  claim @points == old @points or @points == old @points + [@tip()]

  end = farthest_toward(@tip(), target, @ink_left())
  if end != @tip() { @points.push(end) }
}

// Where a line toward the target would stop, with this much ink.
pub fn farthest_toward(from: Point, target: Point, ink: Int) -> Point {
  claim result == from or distance(from, result) <= ink
  claim if distance(from, target) <= ink { result == target }

  needed = distance(from, target)
  if needed <= ink { return target }

  // Rounding can put the point just out of reach, and then a slightly shorter line is tried.
  for reach in reverse 1..=ink {
    share = F64(reach) / F64(needed)
    end = nearest_point(
      F64(from.x) + F64(target.x - from.x) * share,
      F64(from.y) + F64(target.y - from.y) * share,
    )

    if distance(from, end) <= ink { return end }
  }

  from
}

// The finished stroke, without the hand's tremor. Steadying never costs it a dot that it reached.
pub fn Draft.steadied(self) -> Stroke {
  for tolerance in [wobble, wobble / 2, wobble / 4] {
    steady = Stroke.through([@points[0]] + turning_points(@points, tolerance))
    if @thing.allows(steady) { return steady }
  }

  Stroke.through(@points)
}

// The points after the first that are needed to stay within `tolerance` of the whole path. This is
// the method of Douglas and Peucker. So that it doesn't go by the pen's direction, ties go by
// height and then from the left, and the path is split at every visit to the farthest place.
fn turning_points(points: [Point], tolerance: Int) -> List<Point> {
  (start, end) = (points[0], points[points.size - 1])
  farthest = points.min_by(point => (-squared_gap(point, start, end), point.y, point.x))
    else panic("a path has no points")
  if squared_gap(farthest, start, end) <= tolerance * tolerance { return [end] }

  var needed = List<Point>(), from = 0
  for i, point in points {
    if point == farthest {
      needed += turning_points(points[from..=i], tolerance)
      from = i
    }
  }

  needed + turning_points(points[from..], tolerance)
}
