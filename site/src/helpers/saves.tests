// What page tests put in the browser's storage, and read back from it.
import test_tabs { BrowserTab, open_blank_tab }
import ../alphabet { Alphabet }
import ../spelling { read_alphabet }

// An open page takes this for another tab's save. One that doesn't hear it is a tab that's asleep.
pub fn store_signs(tab: BrowserTab, spelling: Str, is_heard: Bool = true) {
  tab.store(:local, "alphabet", "\"{spelling}\"", is_heard: is_heard)
}

pub fn store_best(tab: BrowserTab, place: Str, score: Int, is_heard: Bool = true) {
  tab.store(:local, "score/{place}/{score}", "earned", is_heard: is_heard)
}

// Best scores as earlier versions of the page saved them, such as `"Sinai":4,"Rome":6`. This is
// only for tests of old saves.
pub fn store_old_bests(tab: BrowserTab, scores: Str) {
  tab.store(:local, "best-scores", `{"by_place":{` + scores + "}}")
}

// The alphabet that a reload would bring back.
pub fn saved_signs(tab: BrowserTab) -> Alphabet {
  read_alphabet((tab.stored(:local, "alphabet") else "").replace("\"", ""))
}

// Opens the page with an alphabet already saved.
pub fn open_with(spelling: Str) -> BrowserTab {
  tab = open_blank_tab()
  store_signs(tab, spelling)
  tab.visit("/")
  tab
}

// Opens the page as if the alphabet had won every chapter.
pub fn open_all_sent(spelling: Str) -> BrowserTab {
  tab = open_with(spelling)
  for (place, score) in [("Sinai", 5), ("Byblos", 6), ("Tyre", 7), ("Euboea", 7), ("Rome", 8)] {
    store_best(tab, place, score)
  }

  tab
}
