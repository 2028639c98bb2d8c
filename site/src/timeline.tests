// Going from chapter to chapter, and on to the end.
import test_tabs { BrowserTab, css, wait }
import ./helpers/alphabets { simple_signs, sturdy_alphabet, sturdy_signs }
import ./helpers/gestures { send, visit_chapter }
import ./helpers/saves { open_with }
import ./helpers/screen { advice, chapter_labels }
import ./spelling { spell }
import ./stroke { stroke_of }

with test_tabs

fn go_on(tab: BrowserTab) { tab.click(css(".results button.primary")) }

test "a win leads to the next chapter, which asks for its new sign" {
  tab = open_with(simple_signs)
  send(tab)
  go_on(tab)
  expect tab.texts(css(".tile-title")) == ["Ox", "House", "Water", "Snake"]
  expect advice(tab).starts_with("Draw a sign for “snake”") and tab.count(css(".score")) == 0
  expect chapter_labels(tab)
    == ["Best 5 of 5", "1000 BC", "900 BC", "750 BC", "AD 100", "Your own scribes"]
  tab.reload()
  expect tab.texts(css(".scriptorium h2")) == ["Byblos, 1000 BC"]
}

test "leaving a chapter while its scribes are copying scores nothing in either" {
  tab = open_with(sturdy_signs)
  tab.click("Send it to the reader")
  wait(1s)
  visit_chapter(tab, "Tyre")
  wait(10s)
  expect tab.count(css(".chart")) == 0
  expect chapter_labels(tab)
    == ["1850 BC", "1000 BC", "900 BC", "750 BC", "AD 100", "Your own scribes"]
}

test "going back a chapter puts away a sign that it doesn't use" {
  tab = open_with(simple_signs)
  visit_chapter(tab, "Byblos")
  tab.click("Use the old picture")
  visit_chapter(tab, "Sinai")
  expect advice(tab).starts_with("Your ox")

  // Undo can still reach that sign, and says so.
  tab.click("Undo")
  expect tab.is_visible("That changed your snake, which this chapter doesn't use.")
  expect advice(tab).starts_with("Your ox") and tab.is_disabled("Undo")
}

test "winning in Rome names the chapters that the same signs would fail" {
  var signs = sturdy_alphabet()
  expect signs.set(:snake, stroke_of([130, 270, 870, 730, 500, 520, 400, 900]))
  tab = open_with(spell(signs))
  visit_chapter(tab, "Rome")
  send(tab)
  expect tab.has_text(css(".finale"), "they'd still fail in Euboea. One alphabet")
}

test "one alphabet can be played through to the end" {
  tab = open_with(sturdy_signs)
  for _ in 0..4 {
    send(tab)
    go_on(tab)
  }

  send(tab)
  expect chapter_labels(tab) == [
    "Best 5 of 5", "Best 6 of 6", "Best 7 of 7", "Best 7 of 7", "Best 8 of 8", "Your own scribes",
  ]
  expect tab.texts(css(".finale b")) == ["This one alphabet survives all five chapters."]
  tab.reload()
  expect tab.texts(css(".scriptorium h2")) == ["Sinai, 1850 BC"]
    and tab.count(css(".seal.won")) == 5
}
