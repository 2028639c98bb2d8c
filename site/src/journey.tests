// What a chapter shows beside the sheet, before anything is sent.
import test_tabs { css, open_tab }
import ./helpers/alphabets { simple_signs }
import ./helpers/gestures { choose_sign, visit_chapter }
import ./helpers/saves { open_with }
import ./helpers/screen { ghost_in, ink_in }

with test_tabs

test "nothing can be sent until every sign is drawn" {
  tab = open_tab("/")
  expect tab.is_disabled("Send it to the reader")
    and tab.is_visible("Still to draw: ox, house, water")
  tab.click("Use the old picture")
  tab.click("Draw the house next")
  tab.click("Use the old picture")
  expect tab.is_disabled("Send it to the reader")
  tab.click("Draw the water next")
  tab.click("Use the old picture")
  expect tab.is_enabled("Send it to the reader") and tab.count(css(".chart")) == 0
}

test "each scribe states a habit, beside their copy of the sign on the sheet" {
  tab = open_with(simple_signs)
  choose_sign(tab, "House")
  expect tab.texts(css(".habit")) == [
    "Drops any corner with a side under 2 squares",
    "Straightens any bend gentler than 60°",
    "Tilts the sign 30° to the right",
  ]
  expect ink_in(tab, ".rack [aria-selected=true]") == "200,850 250,450 500,150 560,330 800,850"
  expect tab.texts(css(".tally")) == ["3 → 2 corners", "2 → 1 corner", "1 → 1 corner"]
  expect ink_in(tab, ".line-of-scribes li:nth-child(2)") == "200,850 500,150 800,850"
  expect ghost_in(tab, ".line-of-scribes li:nth-child(2)") == "200,850 250,450 500,150 800,850"
}

// Saved scores were earned against these, so changing one has to be meant.
table stated_terms(place: Str) -> (List<Text>, Text) {
  "Sinai"  => (
    [
      "Khebded: Drops any corner with a side under 2 squares",
      "Shema: Straightens any bend gentler than 60°",
      "Abi: Tilts the sign 30° to the right",
    ],
    "ox house water water house",
  )
  "Byblos" => (
    [
      "Ahiram: Straightens any bend gentler than 60°",
      "Batnoam: Drops any corner with a side under 3 squares",
      "Ittobaal: Tilts the sign 25° to the left",
    ],
    "snake house ox water snake ox",
  )
  "Tyre"   => (
    [
      "Hanno: Tilts the sign 25° to the right",
      "Elissa: Drops any corner with a side under 2.5 squares",
      "Mattan: Straightens any bend gentler than 90°",
      "Hiram: Tilts the sign 45° to the left",
    ],
    "eye ox eye house snake water ox",
  )
  "Euboea" => (
    [
      "Nestor: Drops any corner with a side under 2 squares",
      "Kadmos: Writes the other way, so flips the sign",
      "Tataie: Straightens any bend gentler than 60°",
      "Glaukos: Drops any corner with a side under 3 squares",
    ],
    "eye snake house water eye snake ox",
  )
  else     => (
    [
      "Larth: Drops any corner with a side under 1.5 squares",
      "Tanaquil: Writes the other way, so flips the sign",
      "Vel: Tilts the sign 25° to the right",
      "Livia: Straightens any bend gentler than 80°",
      "Marcus: Writes the other way, so flips the sign",
      "Felix: Drops any corner with a side under 3 squares",
    ],
    "hand house water ox snake eye hand snake",
  )
}

test "each chapter states its own scribes, their habits and its message" {
  tab = open_tab("/")
  for place in ["Sinai", "Byblos", "Tyre", "Euboea", "Rome"] {
    visit_chapter(tab, place)
    (names, habits) = (tab.texts(css(".line-of-scribes strong")), tab.texts(css(".habit")))
    scribes = List.filled_by(names.size, i => "{names[i]}: {habits[i]}")
    expect (scribes, tab.texts(css("blockquote b")).join(" ")) == stated_terms(place)
  }
}
