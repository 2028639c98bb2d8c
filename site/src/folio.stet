// The player's alphabet, together with the signs that links have replaced in it. Those are the
// "kept" signs, and the code calls no other sign that.
import ./alphabet { Alphabet }
import ./stroke { Stroke }
import ./things { Thing }

pub type Folio { pub readonly alphabet: Alphabet, pub readonly kept: Alphabet }

pub fn Folio.new(alphabet: Alphabet, kept: Alphabet) -> Folio { Folio { alphabet, kept } }

// The sign that the player can always get back to.
spec fn Folio.own(self, thing: Thing) -> Stroke? {
  if @kept.signs.has(thing) { @kept.signs.get(thing) } else { @alphabet.signs.get(thing) }
}

spec fn Folio.differs_only_in(self, other: Folio, changed: Thing) -> Bool {
  every thing: Thing {
    thing == changed
      or (@alphabet.signs.get(thing) == other.alphabet.signs.get(thing)
        and @kept.signs.get(thing) == other.kept.signs.get(thing))
  }
}

// Returns false, and changes nothing, if the stroke isn't allowed.
pub fn Folio.set(edit self, thing: Thing, stroke: Stroke) -> Bool {
  claim result == thing.allows(stroke)
  claim if result {
    @alphabet.signs.get(thing) == stroke and not @kept.signs.has(thing)
  }

  claim if result { @differs_only_in(old self, thing) } else { identical(self, old self) }

  if not @alphabet.set(thing, stroke) { return false }
  @kept.erase(thing)
  true
}

pub fn Folio.erase(edit self, thing: Thing) {
  claim not @alphabet.signs.has(thing) and not @kept.signs.has(thing)
  claim @differs_only_in(old self, thing)

  @alphabet.erase(thing)
  @kept.erase(thing)
}

// Takes a link's signs. One that's replaced by a different sign is kept, unless one already is.
pub fn Folio.adopt(edit self, offered: Alphabet) {
  spec was = old @alphabet.signs
  claim every thing: Thing {
    @alphabet.signs.get(thing)
      == if offered.signs.has(thing) { offered.signs.get(thing) } else { was.get(thing) }
  }

  claim every thing: Thing {
    is_replaced = was.has(thing) and @alphabet.signs.get(thing) != was.get(thing)
    @kept.signs.has(thing) == ((old @kept).signs.has(thing) or is_replaced)
  }

  // No link ever costs the player a sign of their own.
  claim every thing: Thing {
    if (old self).own(thing) is some(sign) { @own(thing) == sign }
  }

  var replaced = @alphabet.unlike(offered)
  replaced.adopt(@kept)
  @kept = replaced
  @alphabet.adopt(offered)
}

pub fn Folio.bring_back(edit self) {
  claim every thing: Thing { @alphabet.signs.get(thing) == (old self).own(thing) }
  claim @kept.signs.is_empty()

  @alphabet.adopt(@kept)
  @kept = Alphabet()
}
