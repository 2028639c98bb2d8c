// Whether a straight line comes close to a cell's center. Nothing here is rounded.
import ./parabola_spec { Share }
import ./point { Coordinate }

// Any point of the sheet is well within this, in the units that the reader uses.
type Displacement = Int where -100_000 <= it <= 100_000

// Where something is, as seen from the center.
pub data Offset { x: Displacement, y: Displacement }

// Whether any place on the line is within reach, going across and then down.
pub fn comes_within(from: Offset, to: Offset, reach: Coordinate) -> Bool {
  claim never panics
  claim result == any share: Share { is_within(from, to, share, reach) }

  proof if is_met(from, to, reach) { names_a_place(from, to, reach) }
  prove every share: Share {
    if is_within(from, to, share, reach) { is_met(from, to, reach) }
  } by {
    if is_within(from, to, share, reach) { misses_no_place(from, to, share, reach) }
  }

  is_met(from, to, reach)
}

pub spec fn is_within(from: Offset, to: Offset, share: Share, reach: Int) -> Bool {
  share.is_on_the_line()
    and share.between(from.x, to.x).abs() + share.between(from.y, to.y).abs() <= reach * share.whole
}

// The closest place is at an end, or else is level with the center, or straight above or below it.
fn is_met(from: Offset, to: Offset, reach: Coordinate) -> Bool {
  area = (from.x * to.y - from.y * to.x).abs()
  from.x.abs() + from.y.abs() <= reach
    or to.x.abs() + to.y.abs() <= reach
    or (straddles(from.x, to.x) and area <= reach * (to.x - from.x).abs())
    or (straddles(from.y, to.y) and area <= reach * (to.y - from.y).abs())
}

fn straddles(from: Int, to: Int) -> Bool { min(from, to) < 0 < max(from, to) }

// The rest of this file is proof.

pub proof fn at_any_scale(
  from: Offset,
  to: Offset,
  reach: Coordinate,
  far_from: Offset,
  far_to: Offset,
  far_reach: Coordinate,
  factor: Int,
) {
  require factor >= 1 and far_reach == reach * factor
  require far_from.x == from.x * factor and far_from.y == from.y * factor
  require far_to.x == to.x * factor and far_to.y == to.y * factor
  claim comes_within(far_from, far_to, far_reach) == comes_within(from, to, reach)

  prove every share: Share {
    is_within(far_from, far_to, share, far_reach) == is_within(from, to, share, reach)
  } by {
    prove share.between(far_from.x, far_to.x).abs() == share.between(from.x, to.x).abs() * factor
    prove share.between(far_from.y, far_to.y).abs() == share.between(from.y, to.y).abs() * factor
  }
}

proof fn names_a_place(from: Offset, to: Offset, reach: Coordinate) {
  require is_met(from, to, reach)
  claim any share: Share { is_within(from, to, share, reach) }

  prove is_within(from, to, Share { part: 0, whole: 1 }, reach)
    or is_within(from, to, Share { part: 1, whole: 1 }, reach)
    or is_within(from, to, Share { part: from.x.abs(), whole: (to.x - from.x).abs() }, reach)
    or is_within(from, to, Share { part: from.y.abs(), whole: (to.y - from.y).abs() }, reach)
}

proof fn misses_no_place(from: Offset, to: Offset, share: Share, reach: Coordinate) {
  require is_within(from, to, share, reach)
  claim is_met(from, to, reach)

  if (to.y - from.y).abs() <= (to.x - from.x).abs() {
    on_a_shallow_line(from.x, from.y, to.x, to.y, share, reach)
  } else {
    on_a_shallow_line(from.y, from.x, to.y, to.x, share, reach)
  }
}

proof fn on_a_shallow_line(x: Int, y: Int, end_x: Int, end_y: Int, share: Share, reach: Int) {
  spec across = end_x - x
  spec down = end_y - y
  spec at_x = share.between(x, end_x)
  spec at_y = share.between(y, end_y)

  require down.abs() <= across.abs() and share.is_on_the_line()
  require at_x.abs() + at_y.abs() <= reach * share.whole

  claim if min(x, end_x) < 0 < max(x, end_x) {
    (x * end_y - y * end_x).abs() <= reach * across.abs()
  } else {
    x.abs() + y.abs() <= reach or end_x.abs() + end_y.abs() <= reach
  }

  if min(x, end_x) < 0 < max(x, end_x) {
    // The line comes closest where it passes above or below the center.
    prove (x * end_y - y * end_x) * share.whole == at_x * down - at_y * across
    prove (at_x * down).abs() <= at_x.abs() * across.abs()
    prove (at_x * down - at_y * across).abs() <= (at_x.abs() + at_y.abs()) * across.abs()
    prove (x * end_y - y * end_x).abs() * share.whole <= reach * across.abs() * share.whole
  } else if x.abs() <= end_x.abs() {
    // It leads away from the center, so its start is closest.
    prove down.abs() * share.part <= across.abs() * share.part
    prove (x.abs() + y.abs()) * share.whole <= reach * share.whole
  } else {
    // It leads toward the center, so its end is closest.
    prove down.abs() * (share.whole - share.part) <= across.abs() * (share.whole - share.part)
    prove (end_x.abs() + end_y.abs()) * share.whole <= reach * share.whole
  }
}
