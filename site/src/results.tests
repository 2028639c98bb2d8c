// What the reader makes of the message. The percentages here come from a separate calculation in
// exact fractions.
import random
import test_tabs { BrowserTab, css, open_tab, wait }
import ./chapters { chapters }
import ./helpers/alphabets {
  alphabet_of, sign_with_flourish, simple_signs, tied_house, vee_ox, weak_ox,
}
import ./helpers/gestures { choose_sign, draw, send, take_link, visit_chapter }
import ./helpers/saves { open_with, store_best }
import ./helpers/screen { chapter_labels, figures_on_show, ink_in }
import ./point { at }
import ./spelling { spell }
import ./things { Thing }

with test_tabs

// The ox and the house are the same box, drawn in opposite directions.
const twins =
  "ox.170.140.830.140.830.860.170.860_house.170.860.830.860.830.140.170.140_water.100.560.900.560"

// The marks on the rack's signs, in order.
fn marks(tab: BrowserTab) -> List<Text> {
  List.filled_by(tab.count(css(".mark")), i => {
    tab.attribute(css(".rack [role=tab]:nth-child({i + 1}) .mark"), "aria-label") else ""
  })
}

test "a sign scores each time that it's in the message" {
  tab = open_with(simple_signs)
  send(tab)
  expect tab.texts(css(".word b")) == ["ox", "house", "water", "water", "house"]
  expect tab.texts(css(".score")) == ["5 of 5 signs read correctly"]
  expect tab.count(css(".hint")) == 0 and tab.count(css(".mark.correct")) == 3
}

test "the message is written in the last scribe's copies, and a misreading is explained" {
  tab = open_with(weak_ox)
  send(tab)
  expect tab.texts(css(".word b")) == ["house", "house", "water", "water", "house"]
  expect tab.texts(css(".words")).map(it => Text(it.trim()))
    == ["Lead the", "from the", "to the", ", then carry", "to the", "."]
  expect marks(tab) == ["misread", "correct", "correct"]
  expect tab.texts(css(".word small")) == ["meant ox"] and tab.count(css(".hint")) == 1
  expect tab.texts(css(".score")) == ["4 of 5 signs read correctly"]
  expect ink_in(tab, ".word.misread") == "251,106 823,436 177,894"
  expect tab.texts(css(".evidence li")) == ["Ox 41%", "House 42%", "Water 21%"]
  expect tab.texts(css(".reason")) == ["The worn ox is most like your house, so it's misread."]
  expect tab.attribute(css(".closest .original polyline"), "points") == "200,850 500,150 800,850"
  expect tab.attribute(css(".closest .worn polyline"), "points") == "251,106 823,436 177,894"

  // The roof is 700 high, and its middle is at 500, 500.
  expect tab.attribute(css(".closest .original polyline"), "transform")
    == "translate(50 50) scale({100.0 / 700.0}) translate(-500 -500)"

  tab.click("Worn water")
  expect tab.texts(css(".evidence li")) == ["Ox 16%", "House 29%", "Water 45%"]
  expect tab.texts(css(".closest")) == ["Water 45%"]

  // Water is 800 wide and has no height. Once it's tilted, it's 692 wide and 400 high.
  expect tab.attribute(css(".closest .original polyline"), "transform")
    == "translate(50 50) scale({100.0 / 800.0}) translate(-500 -560)"
  expect tab.attribute(css(".closest .worn polyline"), "transform")
    == "translate(50 50) scale({100.0 / 692.0}) translate(-500 -500)"
}

test "a tie is reported as unreadable, and scores nothing" {
  tab = open_with(twins)
  send(tab)
  expect tab.texts(css(".word b")) == ["unreadable", "unreadable", "water", "water", "unreadable"]
  expect tab.texts(css(".score")) == ["2 of 5 signs read correctly"]
  expect tab.count(css(".closest")) == 2 and tab.count(css(".mark.unreadable")) == 2
  expect tab.texts(css(".reason"))
    == ["The worn ox is equally like your ox and your house. That's a tie, so it's unreadable."]
}

// The house is the ox again, but its pen goes halfway back along the last side.
test "two signs with the same ink are a tie, though one pen went over a line twice" {
  ink = "170.140.830.140.200.850.800.850.1000.590"
  tab = open_with("ox.{ink}_house.{ink}.900.720_water.100.560.900.560")
  send(tab)
  expect tab.texts(css(".word b")) == ["unreadable", "unreadable", "water", "water", "unreadable"]
  expect tab.texts(css(".score")) == ["2 of 5 signs read correctly"]
}

// Two of this house's corners jut out equally.
test "a house scores the same from either end, and an old best that was higher stays" {
  (house, first_copy) = each(
    ("200.850.800.700.800.850.500.150", "200,850 800,850 500,150"),
    ("500.150.800.850.800.700.200.850", "500,150 800,850 200,850"),
  )
  tab = open_with("{vee_ox}_house.{house}_water.100.560.900.560")
  store_best(tab, "Sinai", 5)
  send(tab)
  expect ink_in(tab, "#copy-house-1") == first_copy
  tab.click("Worn house")
  expect tab.texts(css(".evidence li")) == ["Ox 38%", "House 38%", "Water 24%"]
  expect tab.texts(css(".word b")) == ["ox", "unreadable", "water", "water", "unreadable"]
  expect tab.texts(css(".score")) == ["3 of 5 signs read correctly"]
  tab.reload()
  expect chapter_labels(tab)[0] == "Best 5 of 5"
}

test "README.md's example scores 3 of 5, and then 5 of 5" {
  tab = open_tab("/")
  take_link(tab, tied_house)
  send(tab)
  expect tab.texts(css(".score b")) == ["3 of 5"]
  expect tab.texts(css(".evidence li"))[..2] == ["Ox 38%", "House 38%"]
  choose_sign(tab, "House")
  tab.click("Reshape")
  draw(tab, [800, 700, 800, 600])
  expect tab.texts(css(".score b")) == ["5 of 5"] and tab.count(css(".seal.won")) == 1
}

test "the reader waits for the last scribe, unless they're hurried" {
  tab = open_with(simple_signs)
  tab.click("Send it to the reader")
  wait(2s)
  expect tab.count(css(".score")) == 0 and tab.count(css(".mark")) == 0
  tab.click("Hurry them")
  expect tab.count(css(".score")) == 1 and tab.count(css(".chart .glyph")) == 12
}

test "someone who asks for less motion gets the result at once" {
  tab = open_with(simple_signs)
  tab.set_reduced_motion(true)
  tab.click("Send it to the reader")
  expect tab.texts(css(".score")) == ["5 of 5 signs read correctly"]
}

test "the results follow a sign that's redrawn or erased" {
  tab = open_with(weak_ox)
  choose_sign(tab, "Water")
  send(tab)
  tab.click("Redraw the ox")
  draw(tab, [170, 140, 500, 860, 830, 140])
  expect tab.texts(css(".score")) == ["5 of 5 signs read correctly"]
  tab.click("Erase")
  expect tab.count(css(".score")) == 0 and tab.is_disabled("Send it to the reader")
}

// This reads everything from the screen, as a player who checked the score would.
test "in every chapter, the score follows from the percentages on show" {
  set_time_limit(2m)
  chapter = each(chapters)
  var rng = random.new(each(1, 2, 3))
  places = List.filled_by(2 * Thing.all.size, _ => at(rng.below(1001), rng.below(1001)))
  tab = open_with(
    spell(alphabet_of(thing => sign_with_flourish(thing, places[2 * Int(thing)..][..2])))
  )
  visit_chapter(tab, chapter.place)
  send(tab)
  var readings = List<Text>(), correct = 0
  for i, meant in tab.texts(css("blockquote b")) {
    tab.click("Worn {meant}")
    reading = closest_on_show(tab) else "unreadable"
    if reading == meant { correct += 1 }
    readings.push(reading)

    last_copy = ink_in(tab, "#copy-{meant}-{chapter.scribes.size}")
    expect ink_in(tab, ".letter > :nth-child({2 * i + 2})") == last_copy
    expect tab.attribute(css(".evidence li:first-child .worn polyline"), "points") == last_copy
  }

  expect tab.texts(css(".word b")) == readings
  expect tab.texts(css(".score b")) == ["{correct} of {readings.size}"]
  expect chapter_labels(tab).has("Best {correct} of {readings.size}")
}

// The name beside the highest percentage, or none if two share it.
fn closest_on_show(tab: BrowserTab) -> Text? {
  figures = figures_on_show(tab).sorted_by(it => -it.percent)
  if figures[0].percent == figures[1].percent { none } else { figures[0].name }
}
