// A sign that's being reshaped, one point at a time.
import ./point { Point, at, squared_distance, squared_gap }
import ./stroke { Stroke, keeps_order, tidied, tidying_keeps_order }

// Both are numbered from the start of the line, so a side runs from its own point to the next.
pub type Part = point(Int) | side(Int)

pub fn Part.is_on(self, points: [Point]) -> Bool {
  match self {
    :point(i) => 0 <= i < points.size
    :side(i) => 0 <= i < points.size - 1
  }
}

// The part that's one step along the line, or one step back. The two ends lead to each other.
pub fn Part.next(self, points: [Point], is_backward: Bool) -> Part {
  require @is_on(points)
  spec last = 2 * points.size - 2
  claim result.is_on(points)
  claim if not is_backward {
    rank(result) == if rank(self) == last { 0 } else { rank(self) + 1 }
  }

  claim if is_backward {
    rank(result) == if rank(self) == 0 { last } else { rank(self) - 1 }
  }

  match self {
    :side(i) => :point(if is_backward { i } else { i + 1 })
    :point(i) if is_backward => if i == 0 { :point(points.size - 1) } else { :side(i - 1) }
    :point(i) => if i == points.size - 1 { :point(0) } else { :side(i) }
  }
}

// How many points and sides come before this one.
spec fn rank(part: Part) -> Int {
  match part {
    :point(i) => 2 * i
    :side(i) => 2 * i + 1
  }
}

// What a press takes: the nearest point in reach, or failing that the nearest side.
pub fn part_near(points: [Point], place: Point, reach: u8) -> Part? {
  spec limit = Int(reach) * reach
  claim if result is some(part) { part.is_on(points) }
  claim (result is some(:point(_)))
    == any point in points { squared_distance(place, point) <= limit }
  claim if result is some(:point(i)) {
    every other in points {
      squared_distance(place, points[i]) <= squared_distance(place, other)
    }
  }

  claim if result is some(:side(i)) { squared_gap(place, points[i], points[i + 1]) <= limit }
  claim every j in 0..points.size - 1 {
    gap = squared_gap(place, points[j], points[j + 1])
    (if result is none { gap > limit })
      and if result is some(:side(i)) { squared_gap(place, points[i], points[i + 1]) <= gap }
  }

  to_points = points.map(point => squared_distance(place, point))
  if nearest(to_points, reach) is some(i) { return :point(i) }
  to_sides =
    List.filled_by(max(points.size - 1, 0), i => squared_gap(place, points[i], points[i + 1]))
  :side(try nearest(to_sides, reach))
}

fn nearest(squared_gaps: [Int], reach: u8) -> Int? {
  least = try squared_gaps.min()
  if least <= Int(reach) * reach { squared_gaps.find(least) } else { none }
}

// `place` is where the held point is now, and `start` is where it was taken up.
pub type Hold {
  pub readonly sign: Stroke,
  pub readonly part: Part,
  pub readonly start: Point,
  pub readonly place: Point,
}
  claim @part.is_on(@sign.points)
  claim if @part is :point(i) { @start == @sign.points[i] }

// A side is taken up where it was pressed, or else in its middle.
pub fn Hold.new(sign: Stroke, part: Part, pressed: Point? = none) -> Hold {
  require part.is_on(sign.points)
  claim result.sign == sign and result.part == part and result.place == result.start

  start = match part {
    :point(i) => sign.points[i]
    :side(i) => pressed else middle(sign.points[i], sign.points[i + 1])
  }

  Hold { sign, part, start, place: start }
}

fn middle(a: Point, b: Point) -> Point { at((a.x + b.x) / 2, (a.y + b.y) / 2) }

pub fn Hold.move_to(edit self, place: Point) {
  claim identical(self, Hold { ..old self, place })

  @place = place
}

// The sign's points with the held one in its place, whether or not they're all still corners.
pub fn Hold.points(self) -> List<Point> {
  spec was = @sign.points
  claim result == match @part {
    :point(i) => was[..i] + [@place] + was[i + 1..]
    :side(i) => if @place == @start { was } else { was[..=i] + [@place] + was[i + 1..] }
  }

  var points = @sign.points
  match @part {
    :point(i) => points[i] = @place
    // The start is seldom exactly on the side, so it would be a corner that nobody had pulled.
    :side(i) => if @place != @start { points.insert(i + 1, @place) }
  }

  points
}

// What the sign would be if the point were let go here.
pub fn Hold.shape(self) -> Stroke {
  claim result.points == tidied(@points()) and keeps_order(result.points, @points())

  // No point but the held one is anywhere new, and just taking hold changes nothing.
  claim every point in result.points { point == @place or @sign.points.has(point) }
  claim if @place == @start { result == @sign }

  proof tidying_keeps_order(tidied(@points()), @points())
  Stroke.through(@points())
}

// The held point's position in `points`. A side that hasn't been pulled has none.
pub fn Hold.position(self) -> Int? {
  claim if result is some(i) { @points().get(i) == @place }

  match @part {
    :point(i) => i
    :side(i) => if @place == @start { none } else { i + 1 }
  }
}

// What the held part becomes in `shape`. If it's no longer a corner, that's the side that it's on.
pub fn Hold.part_in_shape(self) -> Part {
  position = @position() else return @part
  i = Stroke.through(@points()[..=position]).points.size - 1
  if @shape().points.get(i) == @place { :point(i) } else { :side(i - 1) }
}

// A corner's neighbors are joined, and an end takes its side with it.
pub fn without_point(sign: Stroke, i: Int) -> Stroke {
  require sign.points.size >= 2 and 0 <= i < sign.points.size
  claim result.points == tidied(sign.points.without(i))

  // The sign gets shorter, and the points that stay keep their places and their order.
  claim result.points.size < sign.points.size and keeps_order(result.points, sign.points)

  var rest = sign.points
  rest.remove(i)
  proof tidying_keeps_order(tidied(rest), rest)
  Stroke.through(rest)
}
