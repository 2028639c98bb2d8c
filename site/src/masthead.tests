// How it works, and what really became of each picture.
import test_tabs { css, open_tab }
import ./helpers/alphabets { simple_signs }
import ./helpers/gestures { choose_sign, send, visit_chapter }
import ./helpers/saves { open_with }

with test_tabs

test "the rules open and close" {
  tab = open_tab("/")
  tab.click(css(".masthead button", text: "How it works"))
  expect tab.count(css(".rules li")) == 4
  expect tab.has_text(css(".small-print"), "the highest goes, and of those the farthest left")
  expect tab.has_text(css(".small-print"), "at the very same place, and go together")
  expect not tab.has_text(css(".small-print"), "other end")
  expect tab.has_text(css(".small-print"), "Only a trimmer cuts off a stroke's ends.")
  expect tab.has_text(css(".about-trimming"), "keeps between two ruled lines")
  tab.click("Back to the drawing")
  expect tab.count(css(".rules li")) == 0
}

test "the real history follows the sign on the sheet, and a win shows it for every sign" {
  tab = open_with(simple_signs)
  choose_sign(tab, "Water")
  expect tab.texts(css("figcaption")) == ["Water, then Phoenician mem, then M"]
  send(tab)
  expect tab.texts(css(".history figcaption")) == [
    "Ox, then Phoenician alep, then A",
    "House, then Phoenician bet, then B",
    "Water, then Phoenician mem, then M",
  ]
}

test "the later signs have their own histories" {
  tab = open_tab("/")
  visit_chapter(tab, "Rome")
  for (title, caption) in [
    ("Snake", "Snake, then Phoenician nun, then N"),
    ("Eye", "Eye, then Phoenician ayin, then O"),
    ("Hand", "Hand, then Phoenician kap, then K"),
  ] {
    choose_sign(tab, title)
    expect tab.texts(css("figcaption")) == [caption]
  }
}

test "the rules explain reshaping and the standings, with their keys" {
  tab = open_tab("/")
  tab.click(css(".masthead button", text: "How it works"))
  for key in ["Space", "Shift+Space", "arrow keys", "Enter", "Escape", "Delete"] {
    expect tab.has_text(css(".about-reshaping"), key)
  }

  expect tab.has_text(css(".about-standings"), "less its highest against any other")
  expect tab.has_text(css(".about-standings"), "press Enter")
}
