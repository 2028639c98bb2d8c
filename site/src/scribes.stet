// How a sign wears down as one scribe after another copies it.
import json { Json }
import ./point { Point, at, bend, distance, sheet_size, square_size, squared_gap }
import ./stroke { Stroke, keeps_order }
import ./tilting { Turn, tilt }
import ./turning { is_mirror_image, is_tilted, mirror_keeps_corners }
import ./wear {
  goes_first, is_sturdy, is_too_slight, spares_the_sturdy, wear_keeps_order, wears_one_corner,
  worn_down,
}

pub type Habit =
  // Leaves out each corner that has a side shorter than this.
  | drops_corners(shorter_than: Int)
  // Runs straight past each corner that turns by fewer degrees than this.
  | straightens(gentler_than: Int)
  // Turns the whole sign by this many degrees, clockwise if it's positive.
  | tilts(degrees: Int)
  | mirrors

Habit is Json

// A scribe is given one sign to copy. They never see its original, or the rest of the alphabet.
pub fn Habit.copy_of(self, previous: Stroke) -> Stroke {
  claim result.corners().size <= previous.corners().size

  // A corner goes only if it's under the limit at that moment, and in the stated order.
  spec is_wearing = self is :drops_corners(_) | :straightens(_)
  claim if is_wearing { result.points == worn_down(self, previous.points) }

  // The ends stay, no point is moved, added or reordered, and no corner is left under the limit.
  claim if is_wearing {
    result.points.first() == previous.points.first()
      and result.points.last() == previous.points.last()
      and keeps_order(result.points, previous.points)
      and (every point in result.points { previous.points.has(point) })
      and is_sturdy(self, result.points)
  }

  // A sign that gives the scribe no cause is copied exactly.
  claim if is_wearing and is_sturdy(self, previous.points) { result == previous }

  claim if self == :mirrors { is_mirror_image(previous.points, result.points) }
  claim if self is :tilts(degrees) and Turn.by(degrees).is_in_range() {
    is_tilted(previous.points, result.points, Turn.by(degrees))
  }

  proof wear_keeps_order(self, previous.points)
  match self {
    :drops_corners(limit) => wear_away(previous, :shorter_side, limit)
    :straightens(limit) => wear_away(previous, :turn, limit)
    :tilts(degrees) => tilt(previous, Turn.by(degrees))
    :mirrors => flip(previous)
  }
}

// The original, and then each scribe's copy.
pub fn descend(original: Stroke, habits: [Habit]) -> List<Stroke> {
  claim result.size == habits.size + 1 and result[0] == original
  claim every i, habit in habits { result[i + 1] == habit.copy_of(result[i]) }
  claim every later in 0..result.size {
    every earlier in 0..later {
      result[later].corners().size <= result[earlier].corners().size
    }
  }

  var copies: List<Stroke> = [original]
  for i, habit in habits { copies.push(habit.copy_of(copies[i])) }
  copies
}

// Nothing on a copy shows which way the pen went, so no scribe can go by that.
pub proof fn copies_either_way(habit: Habit, forward: Stroke, backward: Stroke) {
  require backward.points == forward.points.reversed()
  claim habit.copy_of(backward).points == habit.copy_of(forward).points.reversed()
}

// What a scribe goes by, to decide that a corner isn't worth drawing.
type Measure = shorter_side | turn

spec fn Measure.habit(self, limit: Int) -> Habit {
  match self {
    :shorter_side => :drops_corners(limit)
    :turn => :straightens(limit)
  }
}

fn Measure.of_corner(self, points: [Point], corner: Int) -> Int {
  (before, here, after) = (points[corner - 1], points[corner], points[corner + 1])
  match self {
    :shorter_side => min(distance(before, here), distance(here, after))
    :turn => bend(before, here, after)
  }
}

// Leaves out the slightest corner, and looks again, until every corner measures up to the limit.
fn wear_away(previous: Stroke, measure: Measure, limit: Int) -> Stroke {
  claim result.points.size <= previous.points.size
  claim every point in result.points { previous.points.has(point) }
  claim result.points.first() == previous.points.first()
  claim result.points.last() == previous.points.last()
  spec habit = measure.habit(limit)
  claim is_sturdy(habit, result.points) and result.points == worn_down(habit, previous.points)
  claim if is_sturdy(habit, previous.points) { identical(result, previous) }
  claim terminates

  var worn = previous
  while slightest_corner(worn.points, measure, limit) is some(corner) {
    invariant worn_down(habit, worn.points) == worn_down(habit, previous.points)
    decreases worn.points.size

    proof wears_one_corner(habit, worn.points, corner)
    var points = copy worn.points
    points.remove(corner)
    worn = Stroke.through(points)
  }

  proof spares_the_sturdy(habit, worn.points)
  worn
}

// Of the corners that fall short of the limit, the position of the one that juts out least. A short
// side has a corner at each end, and this spares the one that does more for the sign's shape.
fn slightest_corner(points: [Point], measure: Measure, limit: Int) -> Int? {
  spec habit = measure.habit(limit)
  claim if result is some(corner) {
    goes_first(habit, points, corner)
  } else {
    is_sturdy(habit, points)
  }

  var slightest: Int? = none, least_jut = 0
  for corner in 1..points.size - 1 {
    invariant if slightest is some(best) {
      best < corner
        and is_too_slight(habit, points, best)
        and least_jut == wear.jut(points, best)
        and every other in 1..corner {
          if is_too_slight(habit, points, other) {
            least_jut < wear.jut(points, other)
              or (least_jut == wear.jut(points, other) and best <= other)
          }
        }
    } else {
      every other in 1..corner { not is_too_slight(habit, points, other) }
    }

    if measure.of_corner(points, corner) >= limit { continue }
    jut = squared_gap(points[corner], points[corner - 1], points[corner + 1])
    if slightest is none or jut < least_jut { (slightest, least_jut) = (corner, jut) }
  }

  slightest
}

fn flip(previous: Stroke) -> Stroke {
  claim is_mirror_image(previous.points, result.points)

  flipped = previous.points.map(point => at(sheet_size - point.x, point.y))
  proof mirror_keeps_corners(previous.points, flipped)
  Stroke.through(flipped)
}

// The habit as the page states it.
pub fn Habit.description(self) -> Text {
  match self {
    :drops_corners(limit) =>
      "Drops any corner with a side under {F64(limit) / F64(square_size)} squares"
    :straightens(limit) => "Straightens any bend gentler than {limit}°"
    :tilts(degrees) =>
      "Tilts the sign {degrees.abs()}° to the {if degrees < 0 { "left" } else { "right" }}"
    :mirrors => "Writes the other way, so flips the sign"
  }
}

// A word or two for the head of a column.
pub fn Habit.summary(self) -> Text {
  match self {
    :drops_corners(_) => "drops corners"
    :straightens(_) => "straightens"
    :tilts(degrees) => "tilts {degrees.abs()}°"
    :mirrors => "flips"
  }
}
