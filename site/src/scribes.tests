import ./stroke { stroke_of }

// Its notch has sides of 100, and its two large corners have sides of 300 or more.
const notched = stroke_of([100, 900, 100, 300, 400, 300, 400, 200, 500, 200, 900, 200, 900, 900])

test "a scribe drops the corners of a small notch, and keeps the large ones" {
  worn = Habit.drops_corners(150).copy_of(notched)
  expect worn == stroke_of([100, 900, 100, 300, 400, 200, 900, 200, 900, 900])
}

test "of the two corners on a short side, the one that juts out more is kept" {
  roof = stroke_of([200, 850, 500, 150, 560, 330, 800, 850])
  expect Habit.drops_corners(200).copy_of(roof) == stroke_of([200, 850, 500, 150, 800, 850])
}

// Both of these corners stand 150 from the shortcuts that would replace them.
test "of two corners that jut out equally, the higher is dropped" {
  house = stroke_of([200, 850, 800, 700, 800, 850, 500, 150])
  backward = stroke_of([500, 150, 800, 850, 800, 700, 200, 850])
  expect Habit.drops_corners(200).copy_of(house) == stroke_of([200, 850, 800, 850, 500, 150])
  expect Habit.drops_corners(200).copy_of(backward) == stroke_of([500, 150, 800, 850, 200, 850])
}

// Each corner turns by 70°, and the one that's left then turns by more than 120°.
test "of two level corners that jut out equally, the left one is dropped or straightened" {
  habit = each(Habit.drops_corners(200), Habit.straightens(80))
  ox = stroke_of([170, 140, 430, 860, 570, 860, 830, 140])
  backward = stroke_of([830, 140, 570, 860, 430, 860, 170, 140])
  expect habit.copy_of(ox) == stroke_of([170, 140, 570, 860, 830, 140])
  expect habit.copy_of(backward) == stroke_of([830, 140, 570, 860, 170, 140])
}

// The flip leaves the corner that was on the right, at 570, on the left.
test "left and higher mean as they lie on the copy that the scribe was given" {
  ox = stroke_of([170, 140, 430, 860, 570, 860, 830, 140])
  expect descend(ox, [:mirrors, :drops_corners(200)])[2]
    == stroke_of([830, 140, 570, 860, 170, 140])

  // Upside down, the higher corner is the one that was lower.
  house = stroke_of([200, 850, 800, 700, 800, 850, 500, 150])
  expect descend(house, [:tilts(180), :drops_corners(200)])[2]
    == stroke_of([800, 150, 200, 300, 500, 850])
}

// The first three corners all stand 141 from their shortcuts. Once the two at 500, 360 have gone,
// the one at 500, 560 has a short side, and goes too.
test "height counts for more than being to the left, and corners tied at one place go together" {
  water = stroke_of([100, 560, 500, 360, 400, 460, 500, 360, 500, 560, 900, 560])
  expect Habit.drops_corners(150).copy_of(water) == stroke_of([100, 560, 400, 460, 900, 560])
}

// The pen turns twice at 500, 300, and both of those corners have a side of 100.
test "of two corners at one place, the one that juts out more is judged afresh" {
  spur = stroke_of([100, 300, 500, 300, 500, 200, 500, 300, 100, 100])
  expect Habit.drops_corners(150).copy_of(spur) == stroke_of([100, 300, 500, 300, 100, 100])
}

// Each corner turns by 27°, and the one that's left then turns by 41°.
test "a corner is spared if it measures up once its neighbor has gone" {
  arch = stroke_of([100, 500, 300, 400, 500, 400, 900, 600])
  expect Habit.straightens(30).copy_of(arch) == stroke_of([100, 500, 500, 400, 900, 600])
}

// The first slanting side is 199.002 long, and the second is 198.002.
test "a side is rounded up before it's compared" {
  (long_enough, too_short) =
    (stroke_of([0, 0, 0, 500, 199, 501]), stroke_of([0, 0, 0, 500, 198, 501]))
  expect Habit.drops_corners(200).copy_of(long_enough) == long_enough
  expect Habit.drops_corners(200).copy_of(too_short) == stroke_of([0, 0, 198, 501])
}

// These bends are 59.54° and 59.46°.
test "a bend is rounded to the nearest degree before it's compared" {
  (sharp_enough, too_gentle) =
    (stroke_of([0, 0, 100, 0, 394, 500]), stroke_of([0, 0, 100, 0, 395, 500]))
  expect Habit.straightens(60).copy_of(sharp_enough) == sharp_enough
  expect Habit.straightens(60).copy_of(too_gentle) == stroke_of([0, 0, 395, 500])
}

test "a side of exactly the stated length is long enough" {
  expect Habit.drops_corners(100).copy_of(notched) == notched
  expect Habit.drops_corners(101).copy_of(notched) != notched
}

test "a small loop can wear away to a blot" {
  loop_of_ink = stroke_of([100, 100, 150, 100, 150, 150, 100, 100])
  expect Habit.drops_corners(100).copy_of(loop_of_ink).points == [at(100, 100)]
}

test "a scribe straightens a gentle arch, but not a sharp zigzag, however small" {
  arch = stroke_of([100, 500, 300, 440, 500, 420, 700, 440, 900, 500])
  zigzag = stroke_of([100, 100, 120, 130, 140, 100, 160, 130])
  expect Habit.straightens(45).copy_of(arch) == stroke_of([100, 500, 900, 500])
  expect Habit.straightens(45).copy_of(zigzag) == zigzag
}

test "a bend of exactly the stated angle is sharp enough" {
  bent = stroke_of([0, 500, 500, 500, 800, 200])
  expect Habit.straightens(45).copy_of(bent) == bent
  expect Habit.straightens(46).copy_of(bent) == stroke_of([0, 500, 800, 200])
}

test "a tilt to the right is clockwise" {
  hook = stroke_of([400, 200, 400, 800, 600, 800])
  expect Habit.tilts(90).copy_of(hook) == stroke_of([800, 400, 200, 400, 200, 600])
  expect Habit.tilts(-90).copy_of(hook) == stroke_of([200, 600, 800, 600, 800, 400])
}

test "a tilted sign that wouldn't fit is shrunk, and isn't cut off" {
  square = stroke_of([0, 0, 1000, 0, 1000, 1000, 0, 1000, 0, 0])
  expect Habit.tilts(45).copy_of(square)
    == stroke_of([500, 0, 1000, 500, 500, 1000, 0, 500, 500, 0])
}

expect Habit.mirrors.copy_of(stroke_of([100, 200, 300, 900])) == stroke_of([900, 200, 700, 900])

test "each scribe copies the last copy, so their tilts add up" {
  copies = descend(stroke_of([500, 200, 500, 800]), [:tilts(90), :tilts(90)])
  expect copies[2] == stroke_of([500, 800, 500, 200])
}

// This counts changes of heading by the angles of the sides, and shares no code with `is_corner`.
fn count_turns(points: [Point]) -> Int {
  headings = List.filled_by(points.size - 1, i => {
    (dx, dy) = (points[i + 1].x - points[i].x, points[i + 1].y - points[i].y)
    (dx / dx.gcd(dy), dy / dx.gcd(dy))
  })

  List.filled_by(max(headings.size - 1, 0), i => headings[i] != headings[i + 1]).count(it => it)
}

test "no copy changes direction more often than the one before it" (
  first: Point,
  rest: List<Point>,
  habits: List<Habit>,
) {
  copies = descend(Stroke.through([first] + rest), habits)
  for i in 1..copies.size {
    expect count_turns(copies[i].points) == copies[i].corners().size
    expect count_turns(copies[i].points) <= count_turns(copies[i - 1].points)
  }
}

// The points are on a small grid, so that many corners tie, and some are at one place. A stroke
// that goes back the way it came is its own reverse, so no choice between its two halves can be
// fair.
test "every scribe copies a sign's reverse as the reverse of its copy" (
  cells: List<u8>,
  goes_back: Bool,
  strength: u8,
) {
  there =
    [at(300, 400)] + cells.map(cell => at(300 + Int(cell % 3) * 100, 300 + Int(cell / 3 % 3) * 100))
  points = if goes_back { there + there.reversed() } else { there }
  (forward, backward) = (Stroke.through(points), Stroke.through(points.reversed()))
  for habit in [
    Habit.drops_corners(strength),
    Habit.straightens(strength),
    Habit.tilts(strength),
    Habit.mirrors,
    Habit.trims(200),
    Habit.trims(250),
  ] {
    expect habit.copy_of(backward).points == habit.copy_of(forward).points.reversed()
  }
}

expect Habit.drops_corners(150).description() == "Drops any corner with a side under 1.5 squares"
expect Habit.drops_corners(200).description() == "Drops any corner with a side under 2 squares"
expect Habit.tilts(-20).description() == "Tilts the sign 20° to the left"
expect Habit.tilts(-20).summary() == "tilts 20°"
