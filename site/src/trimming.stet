// How a scribe keeps a sign between two ruled lines.
import ./point { Coordinate, Point, at, sheet_size }
import ./stroke { Stroke }

// From 2 to 9 squares, by half squares.
pub type Spacing = Int where 200 <= it <= 900 and it % 50 == 0

// The heights of the two lines.
pub data Lines { top: Coordinate, bottom: Coordinate } where top < bottom

pub fn Lines.apart(spacing: Spacing) -> Lines {
  Lines { top: (sheet_size - spacing) / 2, bottom: (sheet_size + spacing) / 2 }
}

// Each point leaves at most one in the copy, so no corner is added.
pub fn trim(previous: Stroke, lines: Lines) -> Stroke {
  points = previous.points
  var kept = List<Point>()
  for i, point in points {
    // An end stands in for the neighbor that it lacks.
    (before, after) = (points[max(i - 1, 0)], points[min(i + 1, points.size - 1)])
    if lines.place_for(before, point, after) is some(place) { kept.push(place) }
  }

  // Only a sign that's wholly beyond one line leaves nothing.
  Stroke.through(
    if kept.is_empty() { points.map(it => at(it.x, lines.level_for(it))) } else { kept }
  )
}

// The height of the line that a point is beyond, or else its own.
fn Lines.level_for(self, point: Point) -> Coordinate { point.y.clamp(@top, @bottom) }

// Where a point goes in the copy, if it's there at all.
fn Lines.place_for(self, before: Point, here: Point, after: Point) -> Point? {
  level = @level_for(here)
  if level == here.y { return here }
  match (crossing(here, before, level), crossing(here, after, level)) {
    // A run between these would make two corners out of one, so a tip takes the nearest place on
    // it.
    (some(out), some(back)) => at(here.x.clamp(min(out, back), max(out, back)), level)
    (some(x), none) | (none, some(x)) => at(x, level)
    (none, none) => none
  }
}

// How far across the sheet a side crosses a level line, with a half going to the right. A side that
// ends on the line doesn't count, since the copy has that point already.
fn crossing(from: Point, to: Point, level: Coordinate) -> Coordinate? {
  (upper, lower) = if from.y < to.y { (from, to) } else { (to, from) }
  if not (upper.y < level < lower.y) { return none }
  (above, below) = (level - upper.y, lower.y - level)
  height = above + below
  (2 * (upper.x * below + lower.x * above) + height) / (2 * height)
}
