// The best score in each chapter, which the browser keeps.
import storage
import ./chapters { Chapter, chapters }

live bests = storage.slot("best-scores", Map<Text, Int>())

pub fn best(chapter: Chapter) -> Int? { @bests.value.get(chapter.place) }
pub fn is_won(chapter: Chapter) -> Bool { best(chapter) == chapter.full_marks() }
pub fn first_to_win() -> Int? { chapters.find_where(chapter => not is_won(chapter)) }

pub fn record(chapter: Chapter, score: Int) {
  place = copy chapter.place
  @bests.change(it => it[place] = max(score, it.get(place) else 0))
}
