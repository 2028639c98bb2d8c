import ./stroke { stroke_of }

const first_three: List<Thing> = [:ox, :house, :water]

// The ox is a V, the house is a V upside down, and water is a flat line.
fn plain_alphabet() -> Alphabet {
  var alphabet = Alphabet()
  for thing in first_three { expect alphabet.set(thing, plain_sign(thing)) }
  alphabet
}

table plain_sign(thing: Thing) -> Stroke {
  :ox    => stroke_of([170, 140, 500, 860, 830, 140])
  :house => stroke_of([200, 850, 500, 150, 800, 850])
  else   => stroke_of([100, 560, 900, 560])
}

fn plain_lineages(habits: [Habit]) -> List<Lineage> {
  hand_down(plain_alphabet(), first_three, habits) else panic("a sign is missing")
}

test "with no scribes, every sign is read correctly" {
  expect score(plain_lineages([]), [:ox, :water, :ox, :house]) == 4
}

test "upside down, the ox and the house change places, and only water scores" {
  lineages = plain_lineages([:tilts(90), :tilts(90)])
  expect lineages.map(it => it.read_as) == [some(Thing.house), some(Thing.ox), some(Thing.water)]
  expect lineages.map(it => it.outcome()) == [:misread, :misread, :correct]
  expect score(lineages, [:water, :ox, :water, :house, :water]) == 3
  expect score(lineages, []) == 0
}

test "two signs of one shape are both unreadable, and score nothing" {
  var alphabet = plain_alphabet()
  expect alphabet.set(:water, stroke_of([100, 560, 900, 560, 870, 730, 130, 270]))
  expect alphabet.set(:snake, stroke_of([130, 270, 870, 730, 900, 560, 100, 560]))
  lineages = hand_down(alphabet, [:ox, :water, :snake], []) else panic("a sign is missing")
  expect lineages.map(it => it.outcome()) == [:correct, :unreadable, :unreadable]
  expect score(lineages, [:snake, :ox, :water]) == 1
}

test "nothing is sent while a sign is missing" {
  expect hand_down(plain_alphabet(), [:ox, :snake], []) is none
}

test "the order of the originals never changes what a sign is read as" (habits: List<Habit>) {
  forward = plain_lineages(habits)
  backward =
    hand_down(plain_alphabet(), first_three.reversed(), habits) else panic("a sign is missing")
  expect first_three.all(thing => read_as(forward, thing) == read_as(backward, thing))
}
