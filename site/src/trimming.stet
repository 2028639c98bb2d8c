// How a scribe keeps a sign between two ruled lines.
import ./point { Coordinate, Point, at, sheet_size }
import ./stroke { Stroke, tidied, tidies_either_way, tidying_keeps_height }
import ./trimming_spec {
  first_meets, fits, is_tail, is_tip_at, is_wholly_beyond, leaves_either_way, left_by,
  loses_its_tail, meets_at, reaches_alike,
}

// From 2 to 9 squares, by half squares.
pub type Spacing = Int where 200 <= it <= 900 and it % 50 == 0

// The heights of the two lines.
pub data Lines { top: Coordinate, bottom: Coordinate } where top < bottom

pub fn Lines.apart(spacing: Spacing) -> Lines {
  claim result.bottom - result.top == spacing and result.top + result.bottom == sheet_size

  Lines { top: (sheet_size - spacing) / 2, bottom: (sheet_size + spacing) / 2 }
}

// Each point leaves at most one in the copy, so no corner is added.
pub fn trim(previous: Stroke, lines: Lines) -> Stroke {
  claim result.points.size <= previous.points.size
  claim fits(result.points, lines)
  claim if fits(previous.points, lines) { result == previous }

  // A sign that reached a line still does.
  claim reaches_alike(previous.points, result.points, lines)

  // The copy starts where the sign does, or where its tail first meets the line. The other end is
  // covered by `trims_either_way`.
  claim if fits(previous.points[..1], lines) { result.points[0] == previous.points[0] }
  claim every i in 1..previous.points.size {
    every level: Int {
      if first_meets(previous.points, lines, level, i) {
        result.points[0].y == level
          and meets_at(previous.points[i - 1], previous.points[i], level, result.points[0].x)
      }
    }
  }

  claim result.points == tidied(
    if is_wholly_beyond(previous.points, lines) {
      previous.points.map(it => at(it.x, if it.y < lines.top { lines.top } else { lines.bottom }))
    } else {
      left_by(previous.points, lines, previous.points.size)
    }
  )

  points = previous.points
  var kept = List<Point>()
  for i, point in points {
    invariant kept == left_by(points, lines, i)
    invariant if fits(points, lines) { kept == points[..i] }
    invariant if is_wholly_beyond(points, lines) { kept.is_empty() }
    invariant if kept.is_empty() {
      is_tail(points, lines, i)
    } else {
      reaches_alike(points[..i], kept, lines)
    }

    // An end stands in for the neighbor that it lacks.
    (before, after) = (points[max(i - 1, 0)], points[min(i + 1, points.size - 1)])
    if lines.place_for(before, point, after) is some(place) { kept.push(place) }
  }

  prove every i in 1..points.size {
    every level: Int {
      if first_meets(points, lines, level, i) {
        kept.first() is some(start)
          and start.y == level
          and meets_at(points[i - 1], points[i], level, start.x)
      }
    }
  } by {
    if first_meets(points, lines, level, i) { loses_its_tail(points, lines, level, i) }
  }

  // Only a sign that's wholly beyond one line leaves nothing.
  cut = if kept.is_empty() { points.map(it => at(it.x, lines.level_for(it))) } else { kept }
  proof tidying_keeps_height(cut, lines.top)
  proof tidying_keeps_height(cut, lines.bottom)
  Stroke.through(cut)
}

pub proof fn trims_either_way(forward: Stroke, backward: Stroke, lines: Lines) {
  require backward.points == forward.points.reversed()
  claim trim(backward, lines).points == trim(forward, lines).points.reversed()

  (there, back) = (forward.points, backward.points)
  if is_wholly_beyond(there, lines) {
    flat = there.map(it => at(it.x, if it.y < lines.top { lines.top } else { lines.bottom }))
    tidies_either_way(flat)
  } else {
    leaves_either_way(there, back, lines, there.size)
    tidies_either_way(left_by(there, lines, there.size))
  }
}

// The height of the line that a point is beyond, or else its own.
fn Lines.level_for(self, point: Point) -> Coordinate { point.y.clamp(@top, @bottom) }

// Where a point goes in the copy, if it's there at all.
pub fn Lines.place_for(self, before: Point, here: Point, after: Point) -> Point? {
  claim if @top <= here.y <= @bottom { result == here }

  // A point that's beyond a line gives way to the place where one of its sides crosses that line.
  spec line = if here.y < @top { @top } else { @bottom }
  spec goes_out = if here.y < @top { before.y > line } else { before.y < line }
  spec comes_back = if here.y < @top { after.y > line } else { after.y < line }
  claim if not (@top <= here.y <= @bottom) {
    if result is some(place) {
      place.y == line and match (goes_out, comes_back) {
        (true, true) => is_tip_at(before, here, after, place)
        (true, false) => meets_at(here, before, line, place.x)
        (false, true) => meets_at(here, after, line, place.x)
        (false, false) => false
      }
    } else {
      not goes_out and not comes_back
    }
  }

  level = @level_for(here)
  if level == here.y { return here }
  match (crossing(here, before, level), crossing(here, after, level)) {
    // A run between these would add a corner, so a tip takes just the nearest place on it.
    (some(out), some(back)) => at(here.x.clamp(min(out, back), max(out, back)), level)
    (some(x), none) | (none, some(x)) => at(x, level)
    (none, none) => none
  }
}

// How far across the sheet a side crosses a level line, with a half going to the right. A side that
// ends on the line doesn't count, since the copy has that point already.
fn crossing(from: Point, to: Point, level: Coordinate) -> Coordinate? {
  claim (result is not none) == (min(from.y, to.y) < level < max(from.y, to.y))
  claim if result is some(x) { meets_at(from, to, level, x) }
  claim never panics

  (upper, lower) = if from.y < to.y { (from, to) } else { (to, from) }
  if not (upper.y < level < lower.y) { return none }
  (above, below) = (level - upper.y, lower.y - level)
  height = above + below
  (2 * (upper.x * below + lower.x * above) + height) / (2 * height)
}
