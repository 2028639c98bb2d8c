// The signs that the player has invented.
import ./stroke { Stroke }
import ./things { Thing }

// Every sign goes through its dots and is within its ink, wherever it came from.
pub type Alphabet { pub readonly signs: Map<Thing, Stroke> }
  claim every thing, stroke in @signs { thing.allows(stroke) }

pub fn Alphabet.new() -> Alphabet { Alphabet { signs: Map() } }

// Returns false, and keeps the earlier sign, if the stroke misses a dot or needs too much ink.
pub fn Alphabet.set(edit self, thing: Thing, take stroke: Stroke) -> Bool {
  claim result == thing.allows(stroke)
  claim if result { @signs.get(thing) == stroke } else { identical(self, old self) }
  claim every other: Thing {
    other == thing or @signs.get(other) == (old @signs).get(other)
  }

  if not thing.allows(stroke) { return false }
  @signs[thing] = stroke
  true
}

pub fn Alphabet.erase(edit self, thing: Thing) {
  claim not @signs.has(thing)
  claim every other: Thing {
    other == thing or @signs.get(other) == (old @signs).get(other)
  }

  @signs.swap_remove(thing)
}

// Takes each sign that's offered, and keeps its own for the other things.
pub fn Alphabet.adopt(edit self, offered: Alphabet) {
  claim every thing: Thing {
    @signs.get(thing)
      == if offered.signs.has(thing) { offered.signs.get(thing) } else { (old @signs).get(thing) }
  }

  for thing, stroke in offered.signs { @signs[thing] = stroke }
}

// The signs for which the other alphabet has a different one.
pub fn Alphabet.unlike(self, other: Alphabet) -> Alphabet {
  claim every thing: Thing {
    differs = other.signs.has(thing) and other.signs.get(thing) != @signs.get(thing)
    result.signs.get(thing) == if differs { @signs.get(thing) } else { none }
  }

  var signs = copy @signs
  signs.retain((thing, stroke) => other.signs.has(thing) and other.signs.get(thing) != stroke)
  Alphabet { signs }
}

pub fn Alphabet.missing(self, things: [Thing]) -> List<Thing> {
  things.filter(thing => not @signs.has(thing))
}
