import ./helpers { alphabet_of }

expect spell(Alphabet()) == ""
expect spell(read_alphabet("water.100.560.900.560")) == "water.100.560.900.560"

test "an alphabet reads back as it was written" (erased: List<Thing>) {
  var letters = alphabet_of(thing => thing.picture())
  for thing in erased { letters.erase(thing) }
  expect read_alphabet(spell(letters)) == letters
}

test "a sign that's garbled or breaks a rule is left out, and the others are kept" {
  bad = each(
    "water",
    "water.",
    "water.100.560.900",
    "water.100.560.1001.560",
    "water.-1.560.900.560",
    "water.100.560.x.560",
    "cat.100.560.900.560",
    "water.100.560.500.560",
    "water.100.560.900.560.100.560.900.560",
  )
  expect spell(read_alphabet("{bad}_ox.170.140.500.860.830.140")) == "ox.170.140.500.860.830.140"
}

test "any text can be read" (text: Text) { expect read_alphabet("ox.{text}").signs.size <= 1 }
