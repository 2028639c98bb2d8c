import ./point { Point, at }
import ./stroke { stroke_of }

test "a tilt to the right is clockwise" {
  hook = stroke_of([400, 200, 400, 800, 600, 800])
  expect Habit.tilts(90).copy_of(hook) == stroke_of([800, 400, 200, 400, 200, 600])
  expect Habit.tilts(-90).copy_of(hook) == stroke_of([200, 600, 800, 600, 800, 400])
}

test "a tilted sign that wouldn't fit is shrunk, and isn't cut off" {
  square = stroke_of([0, 0, 1000, 0, 1000, 1000, 0, 1000, 0, 0])
  expect Habit.tilts(45).copy_of(square)
    == stroke_of([500, 0, 1000, 500, 500, 1000, 0, 500, 500, 0])
}

expect Habit.mirrors.copy_of(stroke_of([100, 200, 300, 900])) == stroke_of([900, 200, 700, 900])

test "each scribe copies the last copy, so their tilts add up" {
  copies = descend(stroke_of([500, 200, 500, 800]), [:tilts(90), :tilts(90)])
  expect copies[2] == stroke_of([500, 800, 500, 200])
}

// This counts changes of heading by the angles of the sides, and shares no code with `is_corner`.
fn count_turns(points: [Point]) -> Int {
  headings = List.filled_by(points.size - 1, i => {
    (dx, dy) = (points[i + 1].x - points[i].x, points[i + 1].y - points[i].y)
    (dx / dx.gcd(dy), dy / dx.gcd(dy))
  })

  List.filled_by(max(headings.size - 1, 0), i => headings[i] != headings[i + 1]).count(it => it)
}

test "no copy changes direction more often than the one before it" (
  first: Point,
  rest: List<Point>,
  habits: List<Habit>,
) {
  copies = descend(Stroke.through([first] + rest), habits)
  for i in 1..copies.size {
    expect count_turns(copies[i].points) == copies[i].corners().size
    expect count_turns(copies[i].points) <= count_turns(copies[i - 1].points)
  }
}

// The points are on a small grid, so that many corners tie, and some are at one place. A stroke
// that goes back the way it came is its own reverse, so no choice between its two halves can be
// fair.
test "every scribe copies a sign's reverse as the reverse of its copy" (
  cells: List<u8>,
  goes_back: Bool,
  strength: u8,
) {
  there =
    [at(300, 400)] + cells.map(cell => at(300 + Int(cell % 3) * 100, 300 + Int(cell / 3 % 3) * 100))
  points = if goes_back { there + there.reversed() } else { there }
  (forward, backward) = (Stroke.through(points), Stroke.through(points.reversed()))
  for habit in [
    Habit.drops_corners(strength),
    Habit.straightens(strength),
    Habit.tilts(strength),
    Habit.mirrors,
    Habit.trims(200),
    Habit.trims(250),
  ] {
    expect habit.copy_of(backward).points == habit.copy_of(forward).points.reversed()
  }
}

expect Habit.drops_corners(150).description() == "Drops any corner with a side under 1.5 squares"
expect Habit.drops_corners(200).description() == "Drops any corner with a side under 2 squares"
expect Habit.tilts(-20).description() == "Tilts the sign 20° to the left"
expect Habit.tilts(-20).summary() == "tilts 20°"
