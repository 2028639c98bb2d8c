// The table of standings, and the margins in it.
import random
import test_tabs { BrowserTab, css, open_tab, wait }
import ./helpers/alphabets {
  alphabet_of, busiest_alphabet, sign_with_flourish, sturdy_signs, tied_house,
}
import ./helpers/gestures { choose_sign, draw, point, press_keys, send, sweep, visit_chapter }
import ./helpers/saves { open_all_sent, open_with, saved_signs }
import ./helpers/screen { chapter_labels, chosen_sign, compared_sign, figures_on_show, on_sheet }
import ./point as geometry { at }
import ./spelling { spell }

with test_tabs

// A chapter's column from the top, with a bar between its cells.
fn column(tab: BrowserTab, place: Str) -> Text {
  position = tab.texts(css(".standings thead th")).find(place) else panic("{place} has no column")
  tab.texts(css(".standings td:nth-child({position + 1})")).join("|")
}

fn remark_in(tab: BrowserTab) -> Text { tab.texts(css(".remark")).join("") }

const tied_column = "+14 correct|0 unreadable|+16 correct||||3 of 5"

test "a chapter has no figures until its first trip is over" {
  tab = open_tab("/?signs={tied_house}")
  tab.click("Use these signs")
  expect tab.texts(css(".standings tbody th")) == Thing.all.map(it => Text(it.title)) + ["Score"]
  for chapter in chapters { expect column(tab, chapter.place) == "||||||Not sent yet" }
  tab.click("Send it to the reader")
  expect column(tab, "Sinai") == "||||||Not sent yet"
  tab.click("Hurry them")
  expect column(tab, "Sinai") == tied_column
  for chapter in chapters[1..] { expect column(tab, chapter.place) == "||||||Not sent yet" }
}

test "the table follows a held point, and the results and the best wait until it's let go" {
  tab = open_with(tied_house)
  send(tab)
  choose_sign(tab, "House")
  tab.click("Reshape")
  sweep(tab, [800, 700, 900, 700])
  expect column(tab, "Sinai").contains("|−7 as ox|")
  point(tab, 800, 600)
  expect column(tab, "Sinai").contains("|+3 correct|") and column(tab, "Sinai").ends_with("|5 of 5")
  expect tab.texts(css(".score b")) == ["3 of 5"] and chapter_labels(tab)[0] == "Best 3 of 5"
  tab.press("escape")
  tab.pointer_up()
  expect column(tab, "Sinai") == tied_column and chapter_labels(tab)[0] == "Best 3 of 5"
  draw(tab, [800, 700, 800, 600])
  expect tab.texts(css(".score b")) == ["5 of 5"] and chapter_labels(tab)[0] == "Best 5 of 5"
  tab.click("Undo")
  expect spell(saved_signs(tab)) == tied_house and column(tab, "Sinai") == tied_column
  expect tab.count(css(".seal.won")) == 1
}

test "full marks in the table set no best score" {
  tab = open_with(tied_house)
  send(tab)
  tab.reload()
  choose_sign(tab, "House")
  tab.click("Reshape")
  press_keys(tab, "space space space up up enter")
  expect column(tab, "Sinai").ends_with("|5 of 5") and chapter_labels(tab)[0] == "Best 3 of 5"
}

test "a held shape that isn't allowed leaves the saved sign's figures, marked as such" {
  tab = open_all_sent(tied_house)
  tab.click("Reshape")
  press_keys(tab, "space space space up")
  expect column(tab, "Sinai") == tied_column and tab.count(css(".standings.saved")) == 1
  expect remark_in(tab) == "Not allowed, so these are the kept ox's figures."
  press_keys(tab, each("shift+down", "enter", "escape"))
  expect not remark_in(tab).contains("kept") and tab.count(css(".standings.saved")) == 0
}

test "one alphabet that's sent in all five chapters is said to survive them" {
  tab = open_with(sturdy_signs)
  for chapter in chapters {
    expect not remark_in(tab).contains("survives")
    visit_chapter(tab, chapter.place)
    send(tab)
  }

  expect chapters.map(it => column(tab, it.place).replace(" correct", "")) == [
    "+4|+16|+21||||5 of 5",
    "+6|+7|+27|+13|||6 of 6",
    "+15|+12|+25|+13|+38||7 of 7",
    "+3|+30|+62|+2|+31||7 of 7",
    "+6|+7|+15|+2|+20|+5|8 of 8",
  ]
  expect remark_in(tab) == "This one alphabet survives every chapter."
  tab.click("Reshape")
  press_keys(tab, "space up")
  expect remark_in(tab) == "Kept ox: this one alphabet survives every chapter."
}

fn open_in_rome(title: Str) -> BrowserTab {
  tab = open_all_sent(sturdy_signs)
  visit_chapter(tab, "Rome")
  choose_sign(tab, title)
  tab.click("Reshape")
  tab
}

fn cell(tab: BrowserTab, place: Str, thing: Thing) -> Text {
  column(tab, place).split('|').list()[Int(thing)]
}

fn scores(tab: BrowserTab) -> List<Text> { tab.texts(css(".totals td")) }

test "a change that keeps Rome can be seen to lose Euboea, which keeps its tick" {
  tab = open_in_rome("Eye")
  tab.resize(1280, 800)
  draw(tab, [500, 900, 500, 700])
  expect scores(tab)[3..] == ["5 of 7", "8 of 8"] and cell(tab, "Euboea", :snake) == "−2 as eye"
  expect tab.count(css(".seal.won")) == 5 and not remark_in(tab).contains("survives")
  tab.click("Snake in Euboea: −2, misread as eye")
  expect tab.texts(css(".scriptorium h2")) == ["Euboea, 750 BC"]
  expect tab.texts(css(".score b")) == ["5 of 7"] and tab.count(css(".seal.won")) == 5
  expect chosen_sign(tab) == "Snake" and compared_sign(tab) == "Worn snake"
  comparison = tab.bounding_box(css("#comparison"))
  expect 0.0 <= comparison.y and comparison.y + comparison.height <= 800.0
}

test "a sign can be misread in some chapters and unreadable in another, or be lacking" {
  tab = open_in_rome("Snake")
  draw(tab, [300, 800, 300, 600])
  expect scores(tab) == ["5 of 5", "4 of 6", "7 of 7", "5 of 7", "6 of 8"]
  for place in ["Byblos", "Rome"] { expect cell(tab, place, :snake) == "−4 as water" }
  expect cell(tab, "Euboea", :snake) == "−2 unreadable"
  before = (column(tab, "Sinai"), column(tab, "Byblos"))
  choose_sign(tab, "Eye")
  tab.click("Erase")
  expect not tab.is_visible("Done") and (column(tab, "Sinai"), column(tab, "Byblos")) == before
  for place in ["Tyre", "Euboea", "Rome"] { expect column(tab, place) == "||||||Lacks the eye" }
}

test "a margin in the open chapter cuts a trip short, and turns an open comparison to its sign" {
  tab = open_all_sent(tied_house)
  tab.click("Send it to the reader")
  tab.press_in("Water in Sinai: +16, read correctly", "enter")
  expect tab.texts(css(".score b")) == ["3 of 5"]
  expect chosen_sign(tab) == "Water" and compared_sign(tab) == "Worn water"
  expect tab.is_focused(css("#comparison"))
  tab.click("Worn house")
  tab.click("Water in Sinai: +16, read correctly")
  wait(10s)
  expect chosen_sign(tab) == "Water" and compared_sign(tab) == "Worn water"

  // The next trip starts from the first sign that went wrong, as it always has.
  send(tab)
  expect chosen_sign(tab) == "Water" and compared_sign(tab) == "Worn house"
}

test "choosing a margin puts a held point back, and sends the saved signs" {
  tab = open_with(tied_house)
  send(tab)
  choose_sign(tab, "House")
  tab.click("Reshape")
  press_keys(tab, "space space space up up")
  tab.click("House in Sinai: +3, read correctly")
  expect on_sheet(tab) == "200,850 800,700 800,850 500,150" and column(tab, "Sinai") == tied_column
  expect chapter_labels(tab)[0] == "Best 3 of 5"
}

// This takes the table's word while a point is held, and then asks the reader.
test "every cell says what the reader then shows" {
  set_time_limit(2m)
  var rng = random.new(each(1, 2, 3))
  places = List.filled_by(Thing.all.size, _ => at(rng.below(1001), rng.below(1001)))
  tab = open_all_sent(spell(alphabet_of(thing => sign_with_flourish(thing, [places[Int(thing)]]))))
  before = saved_signs(tab)
  tab.click("Reshape")
  press_keys(tab, "shift+space up up")
  foretold = chapters.map(chapter => column(tab, chapter.place))
  tab.press("enter")
  expect saved_signs(tab) != before
  for stage, chapter in chapters {
    visit_chapter(tab, chapter.place)
    send(tab)
    cells = Thing.all.map(it => if chapter.things().has(it) { as_compared(tab, it) } else { "" })
    expect foretold[stage] == (cells + tab.texts(css(".score b"))).join("|")
  }
}

// A cell as it follows from the percentages in the reader's comparison.
fn as_compared(tab: BrowserTab, thing: Thing) -> Text {
  tab.click("Worn {thing.name}")
  figures = figures_on_show(tab).map(it => it.percent)
  own = figures[Int(thing)]
  rivals = Thing.all[..figures.size].filter(it => it != thing)
  highest = rivals.map(it => figures[Int(it)]).max() else panic("there's no rival")
  if own > highest { return "+{own - highest} correct" }
  if own == highest { return "0 unreadable" }
  [winner] =
    rivals.filter(it => figures[Int(it)] == highest) else return "−{highest - own} unreadable"
  "−{highest - own} as {winner.name}"
}

test "signs with the most corners that their ink allows can be reshaped" {
  set_time_limit(2m)
  tab = open_all_sent(spell(busiest_alphabet()))
  visit_chapter(tab, "Rome")
  choose_sign(tab, "Hand")
  tab.click("Reshape")
  expect tab.count(css(".handle")) == 2457
  press_keys(tab, "shift+space shift+up")
  foretold = cell(tab, "Rome", :hand)
  tab.press("enter")
  expect on_sheet(tab).ends_with(" 420,870")
  send(tab)
  expect foretold == as_compared(tab, :hand)
}
