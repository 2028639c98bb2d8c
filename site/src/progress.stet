// The best score in each chapter, which the browser keeps.
import storage
import ./bests { Bests }
import ./chapters { Chapter, chapters }

live saved = storage.slot("best-scores", Bests {})

pub fn best(chapter: Chapter) -> Int? { @saved.value.best_in(chapter) }
pub fn is_won(chapter: Chapter) -> Bool { best(chapter) == chapter.full_marks() }
pub fn first_to_win() -> Int? { chapters.find_where(chapter => not is_won(chapter)) }
pub fn record(chapter: Chapter, score: Int) { @saved.change(it => it.record(chapter, score)) }
