// What it means to drop corners or straighten bends, for the claims in wearing.stet and
// scribes.stet. None of it runs, and it mustn't be merged with the code that it checks.
import ./point { Point, bend, distance, measures_either_way, squared_gap }
import ./scribes { Habit }
import ./stroke { keeps_order, tidied, tidies_either_way, tidying_keeps_order }

// Whether a corner is under the scribe's limit. A stroke's ends never are.
pub spec fn is_too_slight(habit: Habit, points: [Point], corner: Int) -> Bool {
  if not (0 < corner < points.size - 1) { return false }
  (before, here, after) = (points[corner - 1], points[corner], points[corner + 1])
  match habit {
    :drops_corners(limit) => distance(before, here) < limit or distance(here, after) < limit
    :straightens(limit) => bend(before, here, after) < limit
    :tilts(_) | :mirrors | :trims(_) => false
  }
}

// Whether no corner is under the scribe's limit.
pub spec fn is_sturdy(habit: Habit, points: [Point]) -> Bool {
  every corner in 1..points.size - 1 { not is_too_slight(habit, points, corner) }
}

// How far a corner stands from the shortcut that would replace it.
pub spec fn jut(points: [Point], corner: Int) -> Int {
  require 0 < corner < points.size - 1

  squared_gap(points[corner], points[corner - 1], points[corner + 1])
}

// The corner that juts out less goes before the other. If they jut out equally it's the higher, and
// if they're level too it's the one to the left.
pub spec fn goes_before(points: [Point], corner: Int, other: Int) -> Bool {
  require 0 < corner < points.size - 1 and 0 < other < points.size - 1

  if jut(points, corner) != jut(points, other) { return jut(points, corner) < jut(points, other) }
  if points[corner].y != points[other].y { return points[corner].y < points[other].y }
  points[corner].x < points[other].x
}

// This holds of several corners only if they jut out equally at the very same place.
pub spec fn goes_first(habit: Habit, points: [Point], corner: Int) -> Bool {
  is_too_slight(habit, points, corner) and every other in 1..points.size - 1 {
    if is_too_slight(habit, points, other) { not goes_before(points, other, corner) }
  }
}

// What's left of the first `count` points, once those that go first have gone.
pub spec fn spared(habit: Habit, points: [Point], count: Int) -> [Point] {
  require 0 <= count <= points.size
  decreases count
  claim result.size <= count
  claim if any i in 0..count { goes_first(habit, points, i) } { result.size < count }

  if count == 0 { return [] }
  earlier = spared(habit, points, count - 1)
  if goes_first(habit, points, count - 1) { earlier } else { earlier + [points[count - 1]] }
}

// The scribe leaves out what goes first, and judges the rest by the line as it then stands.
pub spec fn worn_down(habit: Habit, points: [Point]) -> [Point] {
  opaque

  decreases points.size

  if not any corner in 0..points.size { goes_first(habit, points, corner) } { return points }
  worn_down(habit, tidied(spared(habit, points, points.size)))
}

pub proof fn wear_keeps_order(habit: Habit, points: [Point]) {
  decreases points.size
  claim keeps_order(worn_down(habit, points), points)

  if any corner in 0..points.size { goes_first(habit, points, corner) } {
    rest = spared(habit, points, points.size)
    wear_keeps_order(habit, tidied(rest))
    tidying_keeps_order(worn_down(habit, points), rest)
    sparing_keeps_order(habit, worn_down(habit, points), points, points.size)
  }
}

proof fn sparing_keeps_order(habit: Habit, part: [Point], points: [Point], count: Int) {
  require 0 <= count <= points.size
  require keeps_order(part, spared(habit, points, count) + points[count..])
  decreases count
  claim keeps_order(part, points)

  if count > 0 {
    earlier = spared(habit, points, count - 1)
    prove (earlier + points[count - 1..]).without(earlier.size) == earlier + points[count..]
    sparing_keeps_order(habit, part, points, count - 1)
  }
}

pub proof fn wears_either_way(habit: Habit, points: [Point]) {
  decreases points.size
  claim worn_down(habit, points.reversed()) == worn_down(habit, points).reversed()

  back = points.reversed()
  chooses_either_way(habit, points, back)
  if any corner in 0..points.size { goes_first(habit, points, corner) } {
    rest = spared(habit, points, points.size)
    spares_either_way(habit, points, back, points.size)
    tidies_either_way(rest)
    wears_either_way(habit, tidied(rest))
  }
}

proof fn chooses_either_way(habit: Habit, there: [Point], back: [Point]) {
  spec last = there.size - 1

  require back == there.reversed()

  claim every i in 0..=last {
    goes_first(habit, there, i) == goes_first(habit, back, last - i)
  }

  prove every i in 1..last {
    is_too_slight(habit, there, i) == is_too_slight(habit, back, last - i)
      and jut(there, i) == jut(back, last - i)
  } by {
    measures_either_way(there[i - 1], there[i], there[i + 1])
  }
}

proof fn spares_either_way(habit: Habit, there: [Point], back: [Point], count: Int) {
  spec size = there.size

  require back == there.reversed() and 0 <= count <= size
  require every i in 0..size {
    goes_first(habit, there, i) == goes_first(habit, back, size - 1 - i)
  }

  decreases count

  claim spared(habit, back, size)
    == spared(habit, back, size - count) + spared(habit, there, count).reversed()

  if count > 0 { spares_either_way(habit, there, back, count - 1) }
}
