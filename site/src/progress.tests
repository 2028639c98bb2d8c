// Best scores: how they're earned, saved and read from old saves, in one tab or several.
import random
import test_tabs { BrowserTab, css, open_blank_tab, open_tab }
import ./chapters { chapters }
import ./helpers/alphabets { old_pictures, short_snake, simple_signs, sturdy_signs, weak_ox }
import ./helpers/gestures { choose_sign, send, visit_chapter }
import ./helpers/saves { open_with, store_best, store_old_bests, store_signs }
import ./helpers/screen { chapter_labels }
import ./spelling { spell }

with test_tabs

// The figure in "Best 4 of 6", for each chapter.
fn bests_on_show(tab: BrowserTab) -> List<Int?> {
  chapter_labels(tab)[..chapters.size]
    .map(label => { (try label.strip_prefix("Best ")).cut(' ').0.to_int() })
}

// Sends an alphabet in a chapter, and returns the score that the reader gives.
fn play(tab: BrowserTab, stage: Int, signs: Str) -> Int {
  store_signs(tab, signs)
  visit_chapter(tab, chapters[stage].place)
  tab.click("Send it to the reader")
  tab.click("Hurry them")
  tab.texts(css(".score b"))[0].cut(' ').0.to_int() else panic("there's no score")
}

test "a worse score doesn't replace the best" {
  tab = open_with(simple_signs)
  send(tab)
  for title in ["Ox", "House", "Water"] {
    choose_sign(tab, title)
    tab.click("Use the old picture")
  }

  expect tab.texts(css(".so-far")) == ["3 of 5 read correctly"]
  expect chapter_labels(tab)[0] == "Best 5 of 5" and tab.count(css(".seal.won")) == 1
}

test "a better score replaces the best, and one short of full marks wins nothing" {
  tab = open_with(weak_ox)
  send(tab)
  expect chapter_labels(tab)[0] == "Best 4 of 5" and tab.count(css(".seal.won")) == 0
  expect tab.count(css(".results button.primary")) == 0
  tab.reload()
  expect tab.texts(css(".scriptorium h2")) == ["Sinai, 1850 BC"]
  store_signs(tab, simple_signs)
  send(tab)
  expect chapter_labels(tab)[0] == "Best 5 of 5" and tab.count(css(".seal.won")) == 1
}

test "a best that there's no room for still shows, with a warning, and is saved with the next" {
  tab = open_with(short_snake)
  tab.set_storage_full(true)
  for place in ["Byblos", "Euboea"] {
    visit_chapter(tab, place)
    send(tab)
  }

  expect tab.texts(css("[data-kind=error]")).size == 1
  expect tab.is_visible("Your best scores couldn't be saved on this device.")
  expect bests_on_show(tab) == [none, some(4), none, some(5), none]
  tab.set_storage_full(false)
  expect play(tab, 4, short_snake) == 6
  tab.reload()
  expect bests_on_show(tab) == [none, some(4), none, some(5), some(6)]
}

test "an old version's save shows at once, and a lower score is saved beside it" {
  tab = open_with(weak_ox)
  store_old_bests(tab, `"Sinai":5,"Rome":3`)
  expect bests_on_show(tab) == [some(5), none, none, none, some(3)]
  expect tab.texts(css(".totals td"))[..2] == ["4 of 5", "Not sent yet"]
  old_save = tab.stored(:local, "best-scores")
  expect play(tab, 0, weak_ox) == 4
  tab.reload()
  expect bests_on_show(tab) == [some(5), none, none, none, some(3)]
  expect tab.stored_keys(:local) == ["alphabet", "best-scores", "score/Sinai/4"]
  expect tab.stored(:local, "best-scores") == old_save
}

test "a saved best that no game could give is ignored, and the next score replaces it" {
  tab = open_with(simple_signs)
  store_old_bests(tab, `"Sinai":` + each("99", "6", "-1", "-4") + `,"Byblos":6`)
  tab.reload()
  expect chapter_labels(tab)[..2] == ["1850 BC", "Best 6 of 6"]
  expect tab.texts(css(".scriptorium h2")) == ["Sinai, 1850 BC"]
  send(tab)
  tab.reload()
  expect chapter_labels(tab)[..2] == ["Best 5 of 5", "Best 6 of 6"]
}

test "each chapter shows its highest possible score, from an old save or a new one" {
  tab = open_blank_tab()
  store_old_bests(tab, `"Tyre":7,"Rome":3`)
  for (place, score) in [("Sinai", 6), ("Byblos", 0), ("Tyre", 2), ("Euboea", -1), ("Rome", 6)] {
    store_best(tab, place, score)
  }

  tab.visit("/")
  expect chapter_labels(tab)[..5]
    == ["1850 BC", "Best 0 of 6", "Best 7 of 7", "750 BC", "Best 6 of 8"]
}

test "two tabs that are scored at the same time each keep their chapter's best" {
  (first, second) = (open_with(sturdy_signs), open_tab("/"))
  visit_chapter(second, "Byblos")
  first.click("Send it to the reader")
  send(second)
  for tab in [first, second] {
    expect chapter_labels(tab)[..3] == ["Best 5 of 5", "Best 6 of 6", "900 BC"]
  }
}

test "a hidden tab's score counts, and a tab that was asleep lowers nothing" {
  (hidden, asleep) = (open_with(short_snake), open_tab("/"))
  expect play(hidden, 1, short_snake) == 4
  hidden.hide()
  store_signs(asleep, sturdy_signs)
  store_best(asleep, "Rome", 8, is_heard: false)
  expect play(asleep, 4, short_snake) == 6
  asleep.reload()
  expect bests_on_show(asleep) == [none, some(6), none, none, some(8)]
}

// A tab that starts with what another has saved, but then neither hears it nor is heard.
fn open_cut_off(from: BrowserTab, name: Str) -> BrowserTab {
  tab = open_blank_tab(browser: name)
  for key in from.stored_keys(:local) { tab.store(:local, key, from.stored(:local, key)) }
  tab.visit("/")
  tab
}

fn writes_of(tab: BrowserTab, since: BrowserTab) -> List<(Text, Text?)> {
  (tab.stored_keys(:local) + since.stored_keys(:local))
    .filter(key => tab.stored(:local, key) != since.stored(:local, key))
    .map(key => (key, tab.stored(:local, key)))
}

// Tabs that are scored at the same moment all save before any has heard of the others, and their
// writes then land in any order. This starts from an old save, and knows nothing of how new scores
// are stored.
test "a chapter's best is its highest score, in whatever order the tabs' saves land" {
  set_time_limit(2m)
  var rng = random.new(each(0..8))
  alphabets: List<Text> = [spell(old_pictures()), short_snake, sturdy_signs]
  home = open_blank_tab()
  store_old_bests(home, `"Sinai":4,"Rome":6`)
  home.visit("/")
  var highest = [some(4), none, none, none, some(6)]
  for round in 0..2 {
    // The tabs share two chapters, so that some are scored in the same one.
    stages = [rng.below(chapters.size), rng.below(chapters.size)]
    var writes = List<(Text, Text?)>()
    for i in 0..3 {
      tab = open_cut_off(home, "tab {round}.{i}")
      stage = stages[rng.below(2)]
      score = play(tab, stage, alphabets[rng.below(3)])
      highest[stage] = max(score, highest[stage] else 0)
      writes.append(writes_of(tab, home))
      tab.close()
    }

    rng.shuffle(edit writes)
    for (key, value) in writes { home.store(:local, key, value) }
    expect bests_on_show(home) == highest
    home.reload()
    expect bests_on_show(home) == highest
  }
}
