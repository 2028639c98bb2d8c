import test_tabs { css, open_tab, wait }
import ./gestures { ink_in, open_with, send, simple_signs }

with test_tabs

test "nothing can be sent until every sign is drawn" {
  tab = open_tab("/")
  expect tab.is_disabled("Send it to the reader")
    and tab.is_visible("Still to draw: ox, house, water")
  tab.click("Use the old picture")
  tab.click("Draw the house next")
  tab.click("Use the old picture")
  expect tab.is_disabled("Send it to the reader")
  tab.click("Draw the water next")
  tab.click("Use the old picture")
  expect tab.is_enabled("Send it to the reader") and tab.count(css(".chart")) == 0
}

test "each scribe states a habit, beside their copy of the sign on the sheet" {
  tab = open_with(simple_signs)
  tab.click("House")
  expect tab.texts(css(".habit")) == [
    "Drops any corner with a side under 2 squares",
    "Straightens any bend gentler than 60°",
    "Tilts the sign 30° to the right",
  ]
  expect ink_in(tab, ".rack [aria-selected=true]") == "200,850 250,450 500,150 560,330 800,850"
  expect tab.texts(css(".tally")) == ["3 → 2 corners", "2 → 1 corner", "1 → 1 corner"]
  expect ink_in(tab, ".line-of-scribes li:nth-child(2)") == "200,850 500,150 800,850"
}

test "the chart shows what each scribe made of the copy before" {
  tab = open_with(simple_signs)
  send(tab)
  expect tab.texts(css(".chart th")).map(it => it.replace(" ", "")).join("|")
    == "Sign|Youdraw|Khebdeddropscorners|Shemastraightens|Abitilts30°"
  expect ink_in(tab, "#copy-house-0") == "200,850 250,450 500,150 560,330 800,850"
  expect ink_in(tab, "#copy-house-1") == "200,850 250,450 500,150 800,850"
  expect ink_in(tab, "#copy-house-2") == "200,850 500,150 800,850"
  expect tab.attribute(css("#copy-house-2 .ghost-line"), "points")
    == "200,850 250,450 500,150 800,850"

  // Half of the line's 800 is 400, and 400 cos 30° is 346.
  expect ink_in(tab, "#copy-water-3") == "154,300 846,700"
  expect tab.texts(css("[id^=copy-house] small"))
    == ["3 corners", "2 corners", "1 corner", "1 corner"]
}

test "the copies appear a scribe at a time, and sending again starts over" {
  tab = open_with(simple_signs)
  tab.click("Send it to the reader")
  expect tab.count(css(".chart .glyph")) == 3
  wait(1700ms)
  expect tab.count(css(".chart .glyph")) == 9
  tab.click("Send it to the reader")
  expect tab.count(css(".chart .glyph")) == 3
  wait(4s)
  expect tab.count(css(".chart .glyph")) == 12
}
