import ./point { at }
import ./scribes { descend }
import ./stroke { stroke_of }

// Its notch has sides of 100, and its two large corners have sides of 300 or more.
const notched = stroke_of([100, 900, 100, 300, 400, 300, 400, 200, 500, 200, 900, 200, 900, 900])

test "a scribe drops the corners of a small notch, and keeps the large ones" {
  worn = Habit.drops_corners(150).copy_of(notched)
  expect worn == stroke_of([100, 900, 100, 300, 400, 200, 900, 200, 900, 900])
}

test "of the two corners on a short side, the one that juts out more is kept" {
  roof = stroke_of([200, 850, 500, 150, 560, 330, 800, 850])
  expect Habit.drops_corners(200).copy_of(roof) == stroke_of([200, 850, 500, 150, 800, 850])
}

// Both of these corners stand 150 from the shortcuts that would replace them.
test "of two corners that jut out equally, the higher is dropped" {
  house = stroke_of([200, 850, 800, 700, 800, 850, 500, 150])
  backward = stroke_of([500, 150, 800, 850, 800, 700, 200, 850])
  expect Habit.drops_corners(200).copy_of(house) == stroke_of([200, 850, 800, 850, 500, 150])
  expect Habit.drops_corners(200).copy_of(backward) == stroke_of([500, 150, 800, 850, 200, 850])
}

// Each corner turns by 70°, and the one that's left then turns by more than 120°.
test "of two level corners that jut out equally, the left one is dropped or straightened" {
  habit = each(Habit.drops_corners(200), Habit.straightens(80))
  ox = stroke_of([170, 140, 430, 860, 570, 860, 830, 140])
  backward = stroke_of([830, 140, 570, 860, 430, 860, 170, 140])
  expect habit.copy_of(ox) == stroke_of([170, 140, 570, 860, 830, 140])
  expect habit.copy_of(backward) == stroke_of([830, 140, 570, 860, 170, 140])
}

// The flip leaves the corner that was on the right, at 570, on the left.
test "left and higher mean as they lie on the copy that the scribe was given" {
  ox = stroke_of([170, 140, 430, 860, 570, 860, 830, 140])
  expect descend(ox, [:mirrors, :drops_corners(200)])[2]
    == stroke_of([830, 140, 570, 860, 170, 140])

  // Upside down, the higher corner is the one that was lower.
  house = stroke_of([200, 850, 800, 700, 800, 850, 500, 150])
  expect descend(house, [:tilts(180), :drops_corners(200)])[2]
    == stroke_of([800, 150, 200, 300, 500, 850])
}

// The first three corners all stand 141 from their shortcuts. Once the two at 500, 360 have gone,
// the one at 500, 560 has a short side, and goes too.
test "height counts for more than being to the left, and corners tied at one place go together" {
  water = stroke_of([100, 560, 500, 360, 400, 460, 500, 360, 500, 560, 900, 560])
  expect Habit.drops_corners(150).copy_of(water) == stroke_of([100, 560, 400, 460, 900, 560])
}

// The pen turns twice at 500, 300, and both of those corners have a side of 100.
test "of two corners at one place, the one that juts out more is judged afresh" {
  spur = stroke_of([100, 300, 500, 300, 500, 200, 500, 300, 100, 100])
  expect Habit.drops_corners(150).copy_of(spur) == stroke_of([100, 300, 500, 300, 100, 100])
}

// Each corner turns by 27°, and the one that's left then turns by 41°.
test "a corner is spared if it measures up once its neighbor has gone" {
  arch = stroke_of([100, 500, 300, 400, 500, 400, 900, 600])
  expect Habit.straightens(30).copy_of(arch) == stroke_of([100, 500, 500, 400, 900, 600])
}

// The first slanting side is 199.002 long, and the second is 198.002.
test "a side is rounded up before it's compared" {
  (long_enough, too_short) =
    (stroke_of([0, 0, 0, 500, 199, 501]), stroke_of([0, 0, 0, 500, 198, 501]))
  expect Habit.drops_corners(200).copy_of(long_enough) == long_enough
  expect Habit.drops_corners(200).copy_of(too_short) == stroke_of([0, 0, 198, 501])
}

// These bends are 59.54° and 59.46°.
test "a bend is rounded to the nearest degree before it's compared" {
  (sharp_enough, too_gentle) =
    (stroke_of([0, 0, 100, 0, 394, 500]), stroke_of([0, 0, 100, 0, 395, 500]))
  expect Habit.straightens(60).copy_of(sharp_enough) == sharp_enough
  expect Habit.straightens(60).copy_of(too_gentle) == stroke_of([0, 0, 395, 500])
}

test "a side of exactly the stated length is long enough" {
  expect Habit.drops_corners(100).copy_of(notched) == notched
  expect Habit.drops_corners(101).copy_of(notched) != notched
}

test "a small loop can wear away to a blot" {
  loop_of_ink = stroke_of([100, 100, 150, 100, 150, 150, 100, 100])
  expect Habit.drops_corners(100).copy_of(loop_of_ink).points == [at(100, 100)]
}

test "a scribe straightens a gentle arch, but not a sharp zigzag, however small" {
  arch = stroke_of([100, 500, 300, 440, 500, 420, 700, 440, 900, 500])
  zigzag = stroke_of([100, 100, 120, 130, 140, 100, 160, 130])
  expect Habit.straightens(45).copy_of(arch) == stroke_of([100, 500, 900, 500])
  expect Habit.straightens(45).copy_of(zigzag) == zigzag
}

test "a bend of exactly the stated angle is sharp enough" {
  bent = stroke_of([0, 500, 500, 500, 800, 200])
  expect Habit.straightens(45).copy_of(bent) == bent
  expect Habit.straightens(46).copy_of(bent) == stroke_of([0, 500, 800, 200])
}
