// The percentages here come from a separate calculation in exact fractions.
import test_tabs { css, wait }
import ./gestures { draw, ink_in, open_with, send, simple_signs, weak_ox }

with test_tabs

// The ox and the house are the same box, drawn in opposite directions.
const twins =
  "ox.170.140.830.140.830.860.170.860_house.170.860.830.860.830.140.170.140_water.100.560.900.560"

test "a sign scores each time that it's in the message" {
  tab = open_with(simple_signs)
  send(tab)
  expect tab.texts(css(".word b")) == ["ox", "house", "water", "water", "house"]
  expect tab.texts(css(".score")) == ["5 of 5 signs read correctly"]
  expect tab.count(css(".hint")) == 0 and tab.count(css(".mark.correct")) == 3
}

test "the message is written in the last scribe's copies, and a misreading is explained" {
  tab = open_with(weak_ox)
  send(tab)
  expect tab.texts(css(".word b")) == ["house", "house", "water", "water", "house"]
  expect tab.texts(css(".word small")) == ["meant ox"] and tab.count(css(".hint")) == 1
  expect tab.texts(css(".score")) == ["4 of 5 signs read correctly"]
  expect ink_in(tab, ".word.misread") == "251,106 823,436 177,894"
  expect tab.texts(css(".evidence li")) == ["Ox 40%", "House 43%", "Water 22%"]
  expect tab.texts(css(".reason")) == ["The worn ox is most like your house, so it's misread."]
  expect tab.attribute(css(".closest .original polyline"), "points") == "200,850 500,150 800,850"
  expect tab.attribute(css(".closest .worn polyline"), "points") == "251,106 823,436 177,894"

  // The roof is 700 high, and its middle is at 500, 500.
  expect tab.attribute(css(".closest .original polyline"), "transform")
    == "translate(50 50) scale({100.0 / 700.0}) translate(-500 -500)"

  tab.click("Worn water")
  expect tab.texts(css(".evidence li")) == ["Ox 16%", "House 29%", "Water 44%"]
  expect tab.texts(css(".closest")) == ["Water 44%"]
}

test "a tie is reported as unreadable, and scores nothing" {
  tab = open_with(twins)
  send(tab)
  expect tab.texts(css(".word b")) == ["unreadable", "unreadable", "water", "water", "unreadable"]
  expect tab.texts(css(".score")) == ["2 of 5 signs read correctly"]
  expect tab.count(css(".closest")) == 2 and tab.count(css(".mark.unreadable")) == 2
  expect tab.texts(css(".reason"))
    == ["The worn ox is equally like your ox and your house. That's a tie, so it's unreadable."]
}

test "the reader waits for the last scribe, unless they're hurried" {
  tab = open_with(simple_signs)
  tab.click("Send it to the reader")
  wait(2s)
  expect tab.count(css(".score")) == 0 and tab.count(css(".mark")) == 0
  tab.click("Hurry them")
  expect tab.count(css(".score")) == 1 and tab.count(css(".chart .glyph")) == 12
}

test "someone who asks for less motion gets the result at once" {
  tab = open_with(simple_signs)
  tab.set_reduced_motion(true)
  tab.click("Send it to the reader")
  expect tab.texts(css(".score")) == ["5 of 5 signs read correctly"]
}

test "the results follow a sign that's redrawn or erased" {
  tab = open_with(weak_ox)
  tab.click("Water")
  send(tab)
  tab.click("Redraw the ox")
  draw(tab, [170, 140, 500, 860, 830, 140])
  expect tab.texts(css(".score")) == ["5 of 5 signs read correctly"]
  tab.click("Erase")
  expect tab.count(css(".score")) == 0 and tab.is_disabled("Send it to the reader")
}
