// What it means to trim a sign, for the claims in trimming.stet and scribes.stet. None of it runs,
// and it mustn't be merged with the code that it checks.
import ./point { Point }
import ./stroke { Stroke }
import ./trimming { Lines }

// Whether a sign stays within half the spacing of the sheet's middle.
pub spec fn keeps_within(sign: Stroke, spacing: Int) -> Bool {
  every point in sign.points { 2 * (point.y - 500).abs() <= spacing }
}

pub spec fn fits(points: [Point], lines: Lines) -> Bool {
  every point in points { lines.top <= point.y <= lines.bottom }
}

pub spec fn is_wholly_beyond(points: [Point], lines: Lines) -> Bool {
  (every point in points { point.y < lines.top })
    or every point in points { point.y > lines.bottom }
}

// Whether the copy reaches each line that the sign reached.
pub spec fn reaches_alike(sign: [Point], made: [Point], lines: Lines) -> Bool {
  (if sign.any(it => it.y <= lines.top) { made.any(it => it.y == lines.top) })
    and if sign.any(it => it.y >= lines.bottom) { made.any(it => it.y == lines.bottom) }
}

// Whether the first `count` points are beyond one line, and the next hasn't crossed it.
pub spec fn is_tail(points: [Point], lines: Lines, count: Int) -> Bool {
  require 0 <= count <= points.size

  next = points.get(count)
  count == 0
    or ((every j in 0..count { points[j].y < lines.top })
      and if next is some(point) { point.y <= lines.top })
    or ((every j in 0..count { points[j].y > lines.bottom })
      and if next is some(point) { point.y >= lines.bottom })
}

// Whether x is where a side meets a level line, to the nearest unit, with a half going to the
// right.
pub spec fn meets_at(from: Point, to: Point, level: Int, x: Int) -> Bool {
  drop = to.y - from.y

  // This is how far x is to the right of the exact place, times twice the drop.
  error = 2 * ((x - from.x) * drop - (to.x - from.x) * (level - from.y))
  if drop > 0 { -drop < error <= drop } else { drop <= error < -drop }
}

// Whether a place is the nearest to a tip, of those from where it goes out to where it comes back.
pub spec fn is_tip_at(before: Point, tip: Point, after: Point, place: Point) -> Bool {
  any out: Int {
    any back: Int {
      meets_at(tip, before, place.y, out)
        and meets_at(tip, after, place.y, back)
        and min(out, back) <= place.x <= max(out, back)
        and every x in min(out, back)..=max(out, back) {
          (place.x - tip.x).abs() <= (x - tip.x).abs()
        }
    }
  }
}

// What the first `count` points leave in the copy.
pub spec fn left_by(points: [Point], lines: Lines, count: Int) -> [Point] {
  require 0 <= count <= points.size
  decreases count
  claim result.size <= count and fits(result, lines)

  if count == 0 { return [] }
  left_by(points, lines, count - 1) + left_at(points, lines, count - 1)
}

// The claims on `place_for` say just what it gives.
spec fn left_at(points: [Point], lines: Lines, i: Int) -> [Point] {
  require 0 <= i < points.size

  before = if i == 0 { points[i] } else { points[i - 1] }
  after = if i == points.size - 1 { points[i] } else { points[i + 1] }
  if lines.place_for(before, points[i], after) is some(place) { [place] } else { [] }
}

pub proof fn leaves_either_way(there: [Point], back: [Point], lines: Lines, count: Int) {
  spec size = there.size

  require back == there.reversed() and 0 <= count <= size
  decreases count

  claim left_by(back, lines, size)
    == left_by(back, lines, size - count) + left_by(there, lines, count).reversed()

  if count > 0 {
    // A point leaves the same, whichever of its neighbors comes first.
    prove left_at(back, lines, size - count) == left_at(there, lines, count - 1)
    leaves_either_way(there, back, lines, count - 1)
  }
}

// Whether the stroke starts beyond the line at `level`, and first meets it on the way to point i.
pub spec fn first_meets(points: [Point], lines: Lines, level: Int, i: Int) -> Bool {
  require 0 < i < points.size

  (level == lines.top and points[i].y >= level and every j in 0..i { points[j].y < level })
    or (level == lines.bottom and points[i].y <= level and every j in 0..i { points[j].y > level })
}

pub proof fn tail_leaves_nothing(points: [Point], lines: Lines, count: Int) {
  require 0 <= count <= points.size
  require is_wholly_beyond(points[..min(count + 1, points.size)], lines)
  decreases count
  claim left_by(points, lines, count).size == 0

  if count > 0 { tail_leaves_nothing(points, lines, count - 1) }
}

pub proof fn start_stays(points: [Point], lines: Lines, count: Int) {
  require 0 <= count <= points.size and left_by(points, lines, count).size > 0
  decreases points.size - count
  claim left_by(points, lines, points.size).first() == left_by(points, lines, count).first()

  if count < points.size { start_stays(points, lines, count + 1) }
}

pub proof fn loses_its_tail(points: [Point], lines: Lines, level: Int, i: Int) {
  require 0 < i < points.size and first_meets(points, lines, level, i)
  claim left_by(points, lines, points.size).first() is some(start)
    and start.y == level
    and meets_at(points[i - 1], points[i], level, start.x)

  tail_leaves_nothing(points, lines, i - 1)
  start_stays(points, lines, if points[i].y == level { i + 1 } else { i })
}
