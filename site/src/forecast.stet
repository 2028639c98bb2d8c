// What the reader would say in each chapter, remembered so that one sign can change at little cost.
import ./alphabet { Alphabet }
import ./chapters { Chapter }
import ./shape { Shape }
import ./stroke { Stroke }
import ./things { Thing }
import ./trial { Descent, Lineage, hand_down, is_of, read_all, reads_as_if_handed_down }

// The slow part of a trial, which depends on one sign alone. `descents` has one for each chapter.
data Study { shape: Shape, descents: List<Descent> }

fn study_of(sign: Stroke, chapters: [Chapter]) -> Study {
  Study { shape: Shape.of(sign), descents: chapters.map(it => Descent.of(sign, it.habits())) }
}

pub type Forecast {
  pub readonly alphabet: Alphabet,
  pub readonly chapters: List<Chapter>,
  studies: Map<Thing, Study>,
}
  // No study is ever missing or out of date.
  claim every thing: Thing { @studies.has(thing) == @alphabet.signs.has(thing) }
  claim every thing, study in @studies {
    study.descents.size == @chapters.size and every stage, chapter in @chapters {
      is_of(@alphabet, thing, chapter.habits(), study.shape, study.descents[stage])
    }
  }

pub fn Forecast.new(chapters: [Chapter]) -> Forecast {
  claim result.chapters == chapters

  Forecast { alphabet: Alphabet(), chapters: chapters.list(), studies: Map() }
}

// The forecast for another alphabet. Only the signs that differ are studied again.
pub fn Forecast.updated(self, alphabet: Alphabet) -> Forecast {
  claim identical(result.alphabet, alphabet) and result.chapters == @chapters

  var studies = Map<Thing, Study>()
  for thing, sign in alphabet.signs {
    studies[thing] = if @alphabet.signs.get(thing) == sign {
      @studies[thing]
    } else {
      study_of(sign, @chapters)
    }
  }

  Forecast { alphabet, chapters: @chapters, studies }
}

// The forecast with one sign changed. A stroke that isn't allowed leaves it as it is.
pub fn Forecast.with_sign(self, thing: Thing, sign: Stroke) -> Forecast {
  claim result.chapters == @chapters
  claim every other: Thing {
    result.alphabet.signs.get(other)
      == if other == thing and thing.allows(sign) { some(sign) } else { @alphabet.signs.get(other) }
  }

  var alphabet = @alphabet
  _ = alphabet.set(thing, sign)
  @updated(alphabet)
}

pub fn Forecast.lineages(self, stage: Int) -> List<Lineage>? {
  require 0 <= stage < @chapters.size
  claim result == hand_down(@alphabet, @chapters[stage].things(), @chapters[stage].habits())

  things = @chapters[stage].things()
  spec habits = @chapters[stage].habits()
  var shapes = List<Shape>(), descents = List<Descent>()
  for i, thing in things {
    invariant shapes.size == i and descents.size == i
    invariant every j in 0..i { is_of(@alphabet, things[j], habits, shapes[j], descents[j]) }

    study = try @studies.get(thing)
    prove is_of(@alphabet, thing, habits, study.shape, study.descents[stage])
    shapes.push(study.shape)
    descents.push(study.descents[stage])
  }

  proof reads_as_if_handed_down(@alphabet, things, habits, shapes, descents)
  read_all(things, shapes, descents)
}
