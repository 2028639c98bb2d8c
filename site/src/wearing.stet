// How a scribe drops corners, or straightens bends.
import ./point { Point, bend, distance, squared_gap }
import ./scribes { Habit }
import ./stroke { Stroke, tidied }
import ./wearing_spec { goes_before, goes_first, is_sturdy, is_too_slight, jut, spared, worn_down }

// What a scribe goes by, to decide that a corner isn't worth drawing.
pub type Measure = shorter_side | turn

spec fn Measure.habit(self, limit: Int) -> Habit {
  match self {
    :shorter_side => :drops_corners(limit)
    :turn => :straightens(limit)
  }
}

fn Measure.of_corner(self, points: [Point], corner: Int) -> Int {
  (before, here, after) = (points[corner - 1], points[corner], points[corner + 1])
  match self {
    :shorter_side => min(distance(before, here), distance(here, after))
    :turn => bend(before, here, after)
  }
}

// Leaves out the slightest corners, and looks again, until every corner measures up to the limit.
pub fn wear_away(previous: Stroke, measure: Measure, limit: Int) -> Stroke {
  claim result.points.size <= previous.points.size
  claim every point in result.points { previous.points.has(point) }
  claim result.points.first() == previous.points.first()
  claim result.points.last() == previous.points.last()
  spec habit = measure.habit(limit)
  claim is_sturdy(habit, result.points) and result.points == worn_down(habit, previous.points)
  claim if is_sturdy(habit, previous.points) { identical(result, previous) }
  claim terminates

  var worn = previous
  loop {
    // The rest of the wear leads to the same place as the whole of it.
    invariant worn_down(habit, worn.points) == worn_down(habit, previous.points)
    decreases worn.points.size

    going = slightest_corners(worn.points, measure, limit)
    if going.is_empty() { return worn }
    var kept = List<Point>()
    for i, point in worn.points {
      invariant kept == spared(habit, worn.points, i)
      invariant if i > 0 { kept.first() == worn.points.first() }

      if not going.has(i) { kept.push(point) }
    }

    prove goes_first(habit, worn.points, going[0])
    prove worn_down(habit, worn.points) == worn_down(habit, tidied(kept))
    worn = Stroke.through(kept)
  }
}

// Of the corners that fall short of the limit, the position of the one that juts out least. A short
// side has a corner at each end, and this spares the one that does more for the sign's shape.
// Ties go by height and then from the left. Corners that tie at the very same place are all given,
// since in a stroke that goes back the way it came, only the pen's direction tells them apart.
fn slightest_corners(points: [Point], measure: Measure, limit: Int) -> List<Int> {
  spec habit = measure.habit(limit)
  claim every corner: Int { result.has(corner) == goes_first(habit, points, corner) }
  claim result.is_empty() == is_sturdy(habit, points)

  var slightest = List<Int>(), least = (0, 0, 0)
  for corner in 1..points.size - 1 {
    invariant every other: Int {
      slightest.has(other)
        == (other < corner
          and is_too_slight(habit, points, other)
          and least == (jut(points, other), Int(points[other].y), Int(points[other].x)))
    }

    invariant every other in 1..corner {
      if is_too_slight(habit, points, other) {
        not slightest.is_empty() and not goes_before(points, other, slightest[0])
      }
    }

    if measure.of_corner(points, corner) >= limit { continue }
    here = points[corner]
    rank = (squared_gap(here, points[corner - 1], points[corner + 1]), Int(here.y), Int(here.x))
    if slightest.is_empty() or rank < least {
      (slightest, least) = ([corner], rank)
    } else if rank == least {
      slightest.push(corner)
    }
  }

  slightest
}
