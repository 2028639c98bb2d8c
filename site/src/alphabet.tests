import ./stroke { stroke_of }

const still_water = stroke_of([100, 560, 900, 560])

test "a sign that misses a dot is refused, and the earlier one stays" {
  var alphabet = Alphabet()
  expect alphabet.set(:water, still_water)
  expect not alphabet.set(:water, stroke_of([100, 560, 500, 300, 900, 560]))
  expect alphabet.signs.get(:water) == still_water
}

test "a stroke may graze a dot, and no less" {
  expect Thing.water.allows(stroke_of([100, 605, 900, 605]))
  expect not Thing.water.allows(stroke_of([100, 606, 900, 606]))
}

test "a stroke may use the last of the ink, and no more" {
  expect Thing.water.allows(stroke_of([100, 560, 900, 560, 900, 160, 100, 160]))
  expect not Thing.water.allows(stroke_of([100, 560, 900, 560, 900, 160, 99, 160]))
}

test "an erased sign is missing again" {
  var alphabet = Alphabet()
  expect alphabet.set(:water, still_water)
  expect alphabet.missing([:ox, :water]) == [:ox]
  alphabet.erase(:water)
  expect alphabet.missing([:ox, :water]) == [:ox, :water]
}
