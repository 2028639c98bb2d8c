// The best score in each chapter, which the browser keeps.
import json { Json }
import storage
import ./chapters { Chapter, chapters }

data Bests { by_place: Map<Text, Int> = Map() }
Bests is Json

live bests = storage.slot("best-scores", Bests {})

pub fn best(chapter: Chapter) -> Int? { @bests.value.by_place.get(chapter.place) }
pub fn is_won(chapter: Chapter) -> Bool { best(chapter) == chapter.full_marks() }
pub fn first_to_win() -> Int? { chapters.find_where(chapter => not is_won(chapter)) }

pub fn record(chapter: Chapter, score: Int) {
  place = copy chapter.place
  @bests.change(it => it.by_place[place] = max(score, it.by_place.get(place) else 0))
}
