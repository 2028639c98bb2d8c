// The best score in each chapter.
import json { Json }
import ./chapters { Chapter }

// This comes from the browser's storage, so may hold any number. A `where` would throw away every
// chapter's score for the sake of one.
pub data Bests { by_place: Map<Text, Int> = Map() }
Bests is Json

// A saved score that the chapter couldn't have given counts as no score at all.
pub fn Bests.best_in(self, chapter: Chapter) -> Int? {
  claim if result is some(best) { 0 <= best <= chapter.message.phrases.size }
  claim every score in 0..=chapter.message.phrases.size {
    (result == score) == (@by_place.get(chapter.place) == score)
  }

  saved = try @by_place.get(chapter.place)
  if 0 <= saved <= chapter.full_marks() { saved } else { none }
}

// The higher of the two bests, or none if neither has one.
pub fn Bests.higher_in(self, chapter: Chapter, other: Bests) -> Int? {
  claim result == @best_in(chapter) or result == other.best_in(chapter)
  claim every bests in [self, other] {
    if bests.best_in(chapter) is some(score) { result is some(best) and best >= score }
  }

  own = @best_in(chapter) else return other.best_in(chapter)
  max(own, other.best_in(chapter) else own)
}

pub fn Bests.record(edit self, chapter: Chapter, score: Int) {
  require 0 <= score <= chapter.full_marks()
  claim @best_in(chapter) == max(score, (old self).best_in(chapter) else 0)

  // No best is ever lost or lowered, and no other chapter's is touched.
  claim if (old self).best_in(chapter) is some(was) {
    @best_in(chapter) is some(now) and now >= was
  }

  claim every other: Chapter {
    other.place == chapter.place or @best_in(other) == (old self).best_in(other)
  }

  @by_place[chapter.place] = max(score, @best_in(chapter) else 0)
}
