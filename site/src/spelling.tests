import ./helpers/alphabets { busiest_alphabet, old_pictures, sign_with_flourish, sturdy_alphabet }

expect spell(Alphabet()) == ""
expect spell(read_alphabet("water.100.560.900.560")) == "water.100.560.900.560"

test "an alphabet reads back as it was written" (erased: List<Thing>) {
  var letters = old_pictures()
  for thing in erased { letters.erase(thing) }
  expect read_alphabet(spell(letters)) == letters
}

// Every sign is saved and read back before it's shown, so one that didn't read back would vanish.
test "any sign that can be drawn reads back" (thing: Thing, flourish: List<Point>) {
  var letters = Alphabet()
  expect letters.set(thing, sign_with_flourish(thing, flourish))
  expect read_alphabet(spell(letters)) == letters
}

test "signs with thousands of corners read back" {
  letters = busiest_alphabet()
  expect read_alphabet(spell(letters)) == letters
}

test "a sign may touch every edge of the sheet" {
  text = each("water.0.560.1000.560", "hand.170.0.170.520.790.300.420.880.420.1000")
  expect spell(read_alphabet(text)) == text
}

test "of two signs for one thing, the later is kept unless it breaks a rule" {
  (first, second) = ("water.100.560.900.560", "water.900.560.100.560")
  expect spell(read_alphabet("{first}_{second}")) == second
  expect spell(read_alphabet("{first}_water.100.560")) == first
}

test "a sign that's garbled or breaks a rule is left out, and the others are kept" {
  bad = each(
    "water",
    "water.",
    "water.100.560.900",
    "water.100.560.1001.560",
    "water.-1.560.900.560",
    "water.100.560.x.560",
    "cat.100.560.900.560",
    "water.100.560.500.560",
    "water.100.560.900.560.100.560.900.560",
  )
  expect spell(read_alphabet("{bad}_ox.170.140.500.860.830.140")) == "ox.170.140.500.860.830.140"
}

test "any text can be read" (text: Text) { expect read_alphabet("ox.{text}").signs.size <= 1 }

test "kept signs read back, and aren't taken for part of the alphabet" (
  undrawn: List<Thing>,
  unkept: List<Thing>,
) {
  var letters = old_pictures()
  var kept = sturdy_alphabet()
  for thing in undrawn { letters.erase(thing) }
  for thing in unkept { kept.erase(thing) }
  text = spell_folio(Folio(letters, kept))
  expect read_folio(text) == Folio(letters, kept) and read_alphabet(text) == letters
  expect read_folio(spell(letters)) == Folio(letters, Alphabet())
}
