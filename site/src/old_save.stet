// Best scores as earlier versions of the page saved them. Today's page only reads these.
import json { Json }
import ./bests { Bests }
import ./chapters { Chapter, chapters }

// This comes from the browser's storage, so may hold any number. A `where` would throw away every
// chapter's score for the sake of one.
pub data OldSave { by_place: Map<Text, Int> = Map() }
OldSave is Json

// A saved score that the chapter couldn't have given counts as no score at all.
fn OldSave.best_in(self, chapter: Chapter) -> Int? {
  claim if result is some(best) { 0 <= best <= chapter.message.phrases.size }
  claim every score in 0..=chapter.message.phrases.size {
    (result == score) == (@by_place.get(chapter.place) == score)
  }

  saved = try @by_place.get(chapter.place)
  if 0 <= saved <= chapter.full_marks() { saved } else { none }
}

// Each chapter gets the higher of its two bests, or none if it has neither.
pub fn OldSave.added_to(self, bests: Bests) -> Bests {
  claim every stage, chapter in chapters {
    is_higher_of(result.best_in(stage), @best_in(chapter), bests.best_in(stage))
  }

  var all = copy bests
  for stage, chapter in chapters {
    if @best_in(chapter) is some(score) { all.record(stage, score) }
  }

  all
}

spec fn is_higher_of(higher: Int?, first: Int?, second: Int?) -> Bool {
  (higher == first or higher == second) and every one in [first, second] {
    if one is some(score) { higher is some(best) and best >= score }
  }
}
