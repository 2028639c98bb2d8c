// The best score in each chapter, which the browser keeps.
//
// A browser has no lock on its storage, and one change to a sign can score several tabs at once. So
// each best gets a key of its own, such as "score/Rome/8", which is never changed or removed.
import storage
import widgets/toasts
import ./bests { Bests }
import ./chapters { chapters }
import ./old_save { OldSave }

const prefix = "score/"

// The scores that have a key, or will get one once there's room.
var earned = with_saved(Bests())
live other_tabs = storage.watch(prefix, on.outside_change: catch_up())

// An old save's scores count too. They're left out of `earned`, so that they're never saved again.
live old_slot = storage.slot("best-scores", OldSave {})
live bests = @old_slot.value.added_to(@earned)

pub fn best(stage: Int) -> Int? { @bests.best_in(stage) }
pub fn is_won(stage: Int) -> Bool { best(stage) == chapters[stage].full_marks() }
pub fn first_to_win() -> Int? { List.filled_by(chapters.size, is_won).find(false) }

// Whether the last save failed. Its warning stays up, so another would only pile on top of it.
var has_warned = false

pub fn record(stage: Int, score: Int) {
  @earned.record(stage, score)

  // This also saves any best that there was no room for before.
  has_failed = chapters.size.any_below(it => not save_best(it))
  if has_failed and not @has_warned {
    toasts.show("Your best scores couldn't be saved on this device.", kind: :error, duration: 0s)
  }

  @has_warned = has_failed
}

fn save_best(stage: Int) -> Bool {
  score = @earned.best_in(stage) else return true
  is_saved(stage, score) or Storage.set(:local, key_for(stage, score), "earned")
}

fn catch_up() { @earned = with_saved(@earned) }

fn with_saved(take known: Bests) -> Bests {
  for stage, chapter in chapters {
    for score in 0..=chapter.full_marks() {
      if is_saved(stage, score) { known.record(stage, score) }
    }
  }

  known
}

fn is_saved(stage: Int, score: Int) -> Bool {
  Storage.get(:local, key_for(stage, score)) is not none
}

fn key_for(stage: Int, score: Int) -> Text { "{prefix}{chapters[stage].place}/{score}" }
