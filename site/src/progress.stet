// The best score in each chapter, which the browser keeps.
//
// A browser has no lock on its storage, and one change to a sign can score several tabs at once. So
// each best gets a key of its own, such as "score/Rome/8", which is never changed or removed.
import storage
import widgets/toasts
import ./bests { Bests }
import ./chapters { Chapter, chapters }

const prefix = "score/"

// Earlier versions of the page kept their scores here. It's only read.
live older = storage.slot("best-scores", Bests {})

var earned = with_saved(Bests {})
live other_tabs = storage.watch(prefix, on.outside_change: catch_up())

fn catch_up() { @earned = with_saved(@earned) }

fn key_for(chapter: Chapter, score: Int) -> Text { "{prefix}{chapter.place}/{score}" }

fn is_saved(chapter: Chapter, score: Int) -> Bool {
  Storage.get(:local, key_for(chapter, score)) is not none
}

fn with_saved(take bests: Bests) -> Bests {
  for chapter in chapters {
    for score in 0..=chapter.full_marks() {
      if is_saved(chapter, score) { bests.record(chapter, score) }
    }
  }

  bests
}

pub fn best(chapter: Chapter) -> Int? { @earned.higher_in(chapter, @older.value) }
pub fn is_won(chapter: Chapter) -> Bool { best(chapter) == chapter.full_marks() }
pub fn first_to_win() -> Int? { chapters.find_where(chapter => not is_won(chapter)) }

// Whether the last save failed. Its warning stays up, so another would only pile on top of it.
var has_warned = false

pub fn record(chapter: Chapter, score: Int) {
  @earned.record(chapter, score)

  // This also saves any best that there was no room for before.
  has_failed = not chapters.all(it => save_best(it))
  if has_failed and not @has_warned {
    toasts.show("Your best scores couldn't be saved on this device.", kind: :error, duration: 0s)
  }

  @has_warned = has_failed
}

fn save_best(chapter: Chapter) -> Bool {
  score = @earned.best_in(chapter) else return true
  is_saved(chapter, score) or Storage.set(:local, key_for(chapter, score), "earned")
}
