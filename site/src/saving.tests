// The saved alphabet: reloads, Undo and Redo, and other tabs.
import random
import test_tabs { BrowserTab, css, open_tab }
import ./alphabet { Alphabet }
import ./helpers/alphabets { simple_signs, vee_ox }
import ./helpers/gestures { choose_sign, draw, open_desk, tap_out, visit_chapter }
import ./helpers/saves { open_with, saved_signs, store_signs }
import ./helpers/screen { advice, on_sheet }
import ./spelling { spell }
import ./stroke { stroke_of }

with test_tabs

const ox_advice = "Your ox has 18 corners. Draw again to replace it."

test "signs are still there after a reload" {
  tab = open_desk()
  draw(tab, [170, 140, 500, 860, 830, 140])
  tab.reload()
  expect on_sheet(tab) == "170,140 500,860 830,140"
}

test "a line is lost if the page closes before the pen lifts, and the earlier sign is kept" {
  tab = open_desk()
  draw(tab, [170, 140, 500, 860, 830, 140])
  tap_out(tab, [170, 140, 830, 140, 500, 860])
  expect on_sheet(tab) == "170,140 830,140 500,860"
  tab.reload()
  expect on_sheet(tab) == "170,140 500,860 830,140"
}

test "Undo and Redo turn to the sign that they change" {
  tab = open_tab("/")
  expect tab.is_disabled("Undo") and tab.is_disabled("Erase")
  tab.click("Use the old picture")
  tab.click("Erase")
  expect on_sheet(tab) == ""
  choose_sign(tab, "Water")
  tab.click("Undo")
  expect advice(tab) == ox_advice
  tab.press("ctrl+shift+z")
  expect on_sheet(tab) == "" and tab.is_disabled("Redo")
  tab.click("Undo")
  tab.click("Undo")
  tab.click("Redo")
  expect advice(tab) == ox_advice
}

test "using the picture twice is one step to undo" {
  tab = open_tab("/")
  tab.click("Use the old picture")
  tab.click("Use the old picture")
  tab.press("ctrl+z")
  expect on_sheet(tab) == "" and tab.is_disabled("Undo")
}

test "Undo takes back an unfinished stroke, and leaves the sign" {
  tab = open_desk()
  tab.click("Use the old picture")
  tap_out(tab, [100, 100, 400, 400])
  tab.press("ctrl+z")
  expect advice(tab) == ox_advice
}

test "a sign that's replaced on the way to another chapter can be brought back" {
  tab = open_with(simple_signs)
  tap_out(tab, [170, 140, 830, 140, 500, 860])
  visit_chapter(tab, "Byblos")
  tab.press("ctrl+z")
  choose_sign(tab, "Ox")
  expect on_sheet(tab) == "170,140 500,860 830,140"
}

test "two tabs build one alphabet, and neither can undo the other's work" {
  (first, second) = (open_tab("/"), open_tab("/"))
  first.click("Use the old picture")
  choose_sign(second, "Water")
  second.click("Use the old picture")
  expect first.is_disabled("Undo")
  choose_sign(first, "Water")
  choose_sign(second, "Ox")
  expect advice(first) == "Your water has 7 corners. Draw again to replace it."
  expect advice(second) == ox_advice
}

test "a tab that was asleep keeps the sign that another tab drew meanwhile" {
  tab = open_tab("/")
  store_signs(tab, "water.100.560.900.560", is_heard: false)
  tab.click("Use the old picture")
  tab.reload()
  expect advice(tab) == ox_advice
  choose_sign(tab, "Water")
  expect on_sheet(tab) == "100,560 900,560"
}

table Edit | button: Str {
  trace    | "Use the old picture"
  erase    | "Erase"
  undo     | "Undo"
  redo     | "Redo"
}

fn try_edit(tab: BrowserTab, change: Edit) {
  if tab.is_enabled(change.button) { tab.click(change.button) }
}

test "nothing that's done to the ox costs another tab its water" {
  tab = open_with(vee_ox)

  // Either order leaves a step to undo and one to redo. One leaves an ox, and the other doesn't.
  for earlier in each([Edit.trace, :erase, :undo], [Edit.erase, :trace, :undo]) {
    try_edit(tab, earlier)
  }

  var theirs = saved_signs(tab)
  water = stroke_of([900, 560, 100, 560])
  expect theirs.set(:water, water)
  store_signs(tab, spell(theirs), is_heard: each(true, false))

  // The Undo that follows mustn't go back to an alphabet from before the water, either.
  for later in [each(Edit.all), Edit.undo, Edit.undo] {
    try_edit(tab, later)
    expect saved_signs(tab).signs.get(:water) == water
  }
}

const stops: List<Text> = ["Sinai", "Byblos", "Tyre", "Euboea", "Rome", "Workshop"]

test "Undo and Redo pass through every version of the alphabet, wherever the player goes" {
  var rng = random.new(each(0..6))
  tab = open_with(simple_signs)
  var versions: List<Alphabet> = [saved_signs(tab)]
  for _ in 0..6 {
    visit_chapter(tab, stops[rng.below(stops.size)])
    titles = tab.texts(css(".tile-title"))
    choose_sign(tab, titles[rng.below(titles.size)])
    try_edit(tab, if rng.below(2) == 0 { :erase } else { :trace })
    if versions.last() != saved_signs(tab) { versions.push(saved_signs(tab)) }
  }

  for version in reverse versions[..versions.size - 1] {
    visit_chapter(tab, stops[rng.below(stops.size)])
    try_edit(tab, :undo)
    expect saved_signs(tab) == version
  }

  for version in versions[1..] {
    visit_chapter(tab, stops[rng.below(stops.size)])
    try_edit(tab, :redo)
    expect saved_signs(tab) == version
  }
}

test "a sign can be made even if the browser can't save it" {
  tab = open_tab("/")
  tab.set_storage_full(true)
  tab.click("Use the old picture")
  expect advice(tab) == ox_advice

  // Making another doesn't go back to what was saved.
  choose_sign(tab, "Water")
  tab.click("Use the old picture")
  choose_sign(tab, "Ox")
  expect advice(tab) == ox_advice
  tab.click("Undo")
  expect advice(tab).starts_with("Draw a sign for “water”")
}

test "a saved sign that breaks a rule is left out, and the others are kept" {
  tab = open_with("ox.170.140.830.140_water.100.560.900.560")
  expect on_sheet(tab) == "" and advice(tab).starts_with("Draw a sign for “ox”")
  choose_sign(tab, "Water")
  expect on_sheet(tab) == "100,560 900,560"
}
