// An alphabet goes down a line of scribes, and then the reader tries a message in what's left.
import ./alphabet { Alphabet }
import ./reader { Reading, read_sign }
import ./scribes { Habit, descend }
import ./shape { Shape, likeness }
import ./stroke { Stroke }
import ./things { Thing }

// What became of one sign. `copies` begins with the original, and `reading` is of the last.
pub data Lineage { key thing: Thing, copies: List<Stroke>, reading: Reading, read_as: Thing? }

pub fn Lineage.original(self) -> Stroke { @copies[0] }
pub fn Lineage.worn(self) -> Stroke { @copies[@copies.size - 1] }

pub type Outcome = correct | misread | unreadable

pub fn Outcome.of(meant: Thing, taken_for: Thing?) -> Outcome {
  if taken_for is none { :unreadable } else if taken_for == meant { :correct } else { :misread }
}

pub fn Lineage.outcome(self) -> Outcome {
  claim (result == :correct) == (@read_as == @thing)
  claim (result == :unreadable) == (@read_as is none)

  Outcome.of(@thing, @read_as)
}

// Returns what became of each thing's sign, or none if one of them hasn't been drawn.
pub fn hand_down(alphabet: Alphabet, things: [Thing], habits: [Habit]) -> List<Lineage>? {
  claim (result is none) == any thing in things { not alphabet.signs.has(thing) }
  claim if result is some(lineages) {
    lineages.size == things.size and every i, lineage in lineages {
      lineage.thing == things[i]
        and alphabet.signs.get(things[i]) is some(original)
        and lineage.copies == descend(original, habits)
    }
  }

  claim if result is some(lineages) {
    every lineage in lineages { is_fairly_read(lineage, lineages) }
  }

  var originals = List<Stroke>()
  for thing in things { originals.push(try alphabet.signs.get(thing)) }
  read_all(
    things,
    originals.map(original => Shape.of(original)),
    originals.map(original => Descent.of(original, habits)),
  )
}

// A sign's copies, and what the reader sees of the last.
pub data Descent { copies: List<Stroke>, worn: Shape }

pub fn Descent.of(original: Stroke, habits: [Habit]) -> Descent {
  claim result.copies == descend(original, habits)
  claim result.worn == Shape.of(result.copies[result.copies.size - 1])

  copies = descend(original, habits)
  Descent { worn: Shape.of(copies[habits.size]), copies }
}

// The three lists are in the same order.
pub fn read_all(things: [Thing], originals: [Shape], descents: [Descent]) -> List<Lineage> {
  require originals.size == things.size and descents.size == things.size
  claim result.size == things.size and every i, lineage in result {
    lineage.thing == things[i]
      and lineage.copies == descents[i].copies
      and lineage.reading == read_sign(descents[i].worn, originals)
      and lineage.read_as == lineage.reading.choice.map(chosen => things[chosen])
  }

  List.filled_by(things.size, i => {
    reading = read_sign(descents[i].worn, originals)
    Lineage {
      thing: things[i],
      read_as: reading.choice.map(chosen => things[chosen]),
      copies: descents[i].copies,
      reading,
    }
  })
}

// Whether a shape and a descent are those of a thing's sign.
pub spec fn is_of(
  alphabet: Alphabet,
  thing: Thing,
  habits: [Habit],
  shape: Shape,
  descent: Descent,
) -> Bool {
  alphabet.signs.get(thing) is some(sign)
    and shape == Shape.of(sign)
    and descent.copies == descend(sign, habits)
    and descent.copies.last() is some(last)
    and descent.worn == Shape.of(last)
}

// Shapes and descents that were worked out earlier are read just as fresh ones would be.
pub proof fn reads_as_if_handed_down(
  alphabet: Alphabet,
  things: [Thing],
  habits: [Habit],
  shapes: [Shape],
  descents: [Descent],
) {
  require shapes.size == things.size and descents.size == things.size
  require every i in 0..things.size { is_of(alphabet, things[i], habits, shapes[i], descents[i]) }
  claim hand_down(alphabet, things, habits) == read_all(things, shapes, descents)

  lineages = read_all(things, shapes, descents)
  if hand_down(alphabet, things, habits) is some(sent) {
    prove every i, lineage in sent { lineage.copies == descents[i].copies }
    prove every i, lineage in sent { shapes[i] == Shape.of(lineage.original()) }
    prove every i, lineage in sent { descents[i].worn == Shape.of(lineage.worn()) }
    prove every i, lineage in lineages { lineage.reading.likenesses == sent[i].reading.likenesses }
    prove every i, lineage in lineages { lineage == sent[i] }
  }
}

// The last copy was compared with every original, and was read as the thing that the reader chose.
spec fn is_fairly_read(lineage: Lineage, all: [Lineage]) -> Bool {
  figures = lineage.reading.likenesses
  figures.size == all.size
    and every i, other in all {
      figures[i] == likeness(Shape.of(lineage.worn()), Shape.of(other.original()))
    }
    and if lineage.reading.choice is some(chosen) {
      lineage.read_as == all[chosen].thing
    } else {
      lineage.read_as is none
    }
}

// What the reader makes of the worn sign for a thing.
pub fn read_as(lineages: [Lineage], meant: Thing) -> Thing? {
  claim if lineages.any(it => it.thing == meant) {
    any lineage in lineages { lineage.thing == meant and lineage.read_as == result }
  } else {
    result is none
  }

  lineage = try lineages.first_where(it => it.thing == meant)
  lineage.read_as
}

// A sign counts each time that it's in the message, and an unreadable one earns nothing.
pub fn score(lineages: [Lineage], message: [Thing]) -> Int {
  claim result == message.count(meant => read_as(lineages, meant) == meant)
  claim (result == message.size) == every meant in message { read_as(lineages, meant) == meant }

  var correct = 0
  for meant in message {
    if read_as(lineages, meant) == meant { correct += 1 }
  }

  correct
}
