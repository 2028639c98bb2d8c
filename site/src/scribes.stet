// How a sign wears down as one scribe after another copies it.
import json { Json }
import ./flipping { flip }
import ./flipping_spec { is_mirror_image }
import ./point { square_size }
import ./stroke { Stroke, keeps_order }
import ./tilting { Turn, tilt }
import ./tilting_spec { is_tilted }
import ./trimming { Lines, Spacing, trim, trims_either_way }
import ./trimming_spec { keeps_within }
import ./wearing { wear_away }
import ./wearing_spec { is_sturdy, wear_keeps_order, wears_either_way, worn_down }

pub type Habit =
  // Leaves out each corner that has a side shorter than this.
  | drops_corners(shorter_than: Int)
  // Runs straight past each corner that turns by fewer degrees than this.
  | straightens(gentler_than: Int)
  // Turns the whole sign by this many degrees, clockwise if it's positive.
  | tilts(degrees: Int)
  | mirrors
  // Cuts the sign down to two level lines that are this far apart.
  | trims(apart: Spacing)

Habit is Json

// A scribe is given one sign to copy. They never see its original, or the rest of the alphabet.
pub fn Habit.copy_of(self, previous: Stroke) -> Stroke {
  claim result.corners().size <= previous.corners().size

  // A corner goes only if it's under the limit at that moment, and in the stated order.
  spec is_wearing = self is :drops_corners(_) | :straightens(_)
  claim if is_wearing { result.points == worn_down(self, previous.points) }

  // The ends stay, no point is moved, added or reordered, and no corner is left under the limit.
  claim if is_wearing {
    result.points.first() == previous.points.first()
      and result.points.last() == previous.points.last()
      and keeps_order(result.points, previous.points)
      and (every point in result.points { previous.points.has(point) })
      and is_sturdy(self, result.points)
  }

  // A sign that gives the scribe no cause is copied exactly.
  claim if is_wearing and is_sturdy(self, previous.points) { result == previous }

  claim if self == :mirrors { is_mirror_image(previous.points, result.points) }

  claim if self is :tilts(degrees) and Turn.by(degrees).is_in_range() {
    is_tilted(previous.points, result.points, Turn.by(degrees))
  }

  // Nothing lies beyond a trimmer's lines, and a sign that fits is copied exactly. `trim` says
  // more.
  claim if self is :trims(spacing) {
    result == trim(previous, Lines.apart(spacing))
      and keeps_within(result, spacing)
      and if keeps_within(previous, spacing) { result == previous }
  }

  proof wear_keeps_order(self, previous.points)
  match self {
    :drops_corners(limit) => wear_away(previous, :shorter_side, limit)
    :straightens(limit) => wear_away(previous, :turn, limit)
    :tilts(degrees) => tilt(previous, Turn.by(degrees))
    :mirrors => flip(previous)
    :trims(spacing) => trim(previous, Lines.apart(spacing))
  }
}

// The original, and then each scribe's copy.
pub fn descend(original: Stroke, habits: [Habit]) -> List<Stroke> {
  claim result.size == habits.size + 1 and result[0] == original
  claim every i, habit in habits { result[i + 1] == habit.copy_of(result[i]) }
  claim every later in 0..result.size {
    every earlier in 0..later {
      result[later].corners().size <= result[earlier].corners().size
    }
  }

  var copies: List<Stroke> = [original]
  for i, habit in habits { copies.push(habit.copy_of(copies[i])) }
  copies
}

// Nothing on a copy shows which way the pen went, so no scribe can go by that.
pub proof fn copies_either_way(habit: Habit, forward: Stroke, backward: Stroke) {
  require backward.points == forward.points.reversed()

  spec is_alike = habit.copy_of(backward).points == habit.copy_of(forward).points.reversed()
  claim if habit is not :tilts(_) { is_alike }

  // A tilt makes no choice between corners, but the prover can't follow its floats exactly.
  tested claim if habit is :tilts(_) { is_alike }

  wears_either_way(habit, forward.points)
  if habit is :trims(spacing) { trims_either_way(forward, backward, Lines.apart(spacing)) }
}

// The lines that show on this scribe's copies.
pub fn Habit.lines(self) -> Lines? {
  if self is :trims(spacing) { Lines.apart(spacing) } else { none }
}

// The habit as the page states it.
pub fn Habit.description(self) -> Text {
  match self {
    :drops_corners(limit) =>
      "Drops any corner with a side under {F64(limit) / F64(square_size)} squares"
    :straightens(limit) => "Straightens any bend gentler than {limit}°"
    :tilts(degrees) =>
      "Tilts the sign {degrees.abs()}° to the {if degrees < 0 { "left" } else { "right" }}"
    :mirrors => "Writes the other way, so flips the sign"
    :trims(spacing) => "Trims the sign to lines {F64(spacing) / F64(square_size)} squares apart"
  }
}

// A word or two for the head of a column.
pub fn Habit.summary(self) -> Text {
  match self {
    :drops_corners(_) => "drops corners"
    :straightens(_) => "straightens"
    :tilts(degrees) => "tilts {degrees.abs()}°"
    :mirrors => "flips"
    :trims(_) => "trims"
  }
}
