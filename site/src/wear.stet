// What it means to drop corners or straighten bends, for the claims in scribes.stet. None of it
// runs, and it mustn't be merged with the code that it checks.
import ./point { Point, bend, distance, squared_gap }
import ./scribes { Habit }
import ./stroke { keeps_order, tidied, tidying_keeps_order }

// Whether a corner is under the scribe's limit. A stroke's ends never are.
pub spec fn is_too_slight(habit: Habit, points: [Point], corner: Int) -> Bool {
  if not (0 < corner < points.size - 1) { return false }
  (before, here, after) = (points[corner - 1], points[corner], points[corner + 1])
  match habit {
    :drops_corners(limit) => distance(before, here) < limit or distance(here, after) < limit
    :straightens(limit) => bend(before, here, after) < limit
    :tilts(_) | :mirrors => false
  }
}

// Whether no corner is under the scribe's limit.
pub spec fn is_sturdy(habit: Habit, points: [Point]) -> Bool {
  every corner in 1..points.size - 1 { not is_too_slight(habit, points, corner) }
}

// How far a corner stands from the shortcut that would replace it.
pub spec fn jut(points: [Point], corner: Int) -> Int {
  require 0 < corner < points.size - 1

  squared_gap(points[corner], points[corner - 1], points[corner + 1])
}

// Of the corners under the limit, the one that juts out least goes first. If several jut out
// equally, it's the one that the pen reached first.
pub spec fn goes_first(habit: Habit, points: [Point], corner: Int) -> Bool {
  is_too_slight(habit, points, corner) and every other in 1..points.size - 1 {
    if is_too_slight(habit, points, other) {
      jut(points, corner) < jut(points, other)
        or (jut(points, corner) == jut(points, other) and corner <= other)
    }
  }
}

// The scribe leaves out one corner at a time, and judges the next by the line as it then stands.
pub spec fn worn_down(habit: Habit, points: [Point]) -> [Point] {
  opaque

  decreases points.size

  corner =
    range_list(0, points.size).find_where(i => goes_first(habit, points, i)) else return points
  worn_down(habit, tidied(points.without(corner)))
}

pub proof fn wears_one_corner(habit: Habit, points: [Point], corner: Int) {
  require goes_first(habit, points, corner)
  claim worn_down(habit, points) == worn_down(habit, tidied(points.without(corner)))

  prove range_list(0, points.size)[corner] == corner
}

pub proof fn spares_the_sturdy(habit: Habit, points: [Point]) {
  require is_sturdy(habit, points)
  claim worn_down(habit, points) == points
}

pub proof fn wear_keeps_order(habit: Habit, points: [Point]) {
  decreases points.size
  claim keeps_order(worn_down(habit, points), points)

  if range_list(0, points.size).find_where(i => goes_first(habit, points, i)) is some(corner) {
    rest = points.without(corner)
    wear_keeps_order(habit, tidied(rest))
    tidying_keeps_order(worn_down(habit, points), rest)
  }
}
