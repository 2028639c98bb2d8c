import ./stroke { stroke_of }

const flat = Shape.of(stroke_of([0, 500, 1000, 500]))
const upright = Shape.of(stroke_of([500, 0, 500, 1000]))
const vee = Shape.of(stroke_of([0, 0, 500, 1000, 1000, 0]))

test "a worn sign is taken for the original that it's most like" {
  worn = Shape.of(stroke_of([450, 0, 550, 1000]))
  expect read_sign(worn, [flat, upright, vee]).choice == 1
  expect read_sign(worn, [vee, flat, upright]).choice == 2
}

test "a sign that's halfway between two originals is unreadable" {
  reading = read_sign(Shape.of(stroke_of([0, 0, 1000, 1000])), [flat, upright])
  expect reading.choice is none and reading.is_closest(0) and reading.is_closest(1)
}

test "a sign that's the same on both sides is no closer to an original than to its mirror image" {
  worn = Shape.of(stroke_of([170, 140, 500, 860, 830, 140]))
  original = Shape.of(stroke_of([170, 140, 830, 140, 800, 850, 200, 850, 250, 350]))
  mirrored = Shape.of(stroke_of([830, 140, 170, 140, 200, 850, 800, 850, 750, 350]))
  expect read_sign(worn, [original, mirrored]).choice is none
}

test "a tie for second place doesn't matter" {
  reading = read_sign(vee, [flat, flat, vee])
  expect reading.choice == 2 and not reading.is_closest(0)
}

test "even a perfect copy is unreadable if two originals are the same" {
  expect read_sign(vee, [vee, flat, vee]).choice is none
}

expect read_sign(vee, []).choice is none
