// The trimmer, as a player meets one in the workshop.
import test_tabs { BrowserTab, css, open_tab }
import ./helpers/alphabets { blunt_signs, busiest_alphabet }
import ./helpers/gestures { dismiss_first_hires, press_keys, send, sweep, visit_chapter }
import ./helpers/saves { open_with }
import ./helpers/screen { ink_in }
import ./spelling { spell }

with test_tabs

// Opens the workshop with just these scribes, who are Ani, Baruch and so on.
fn open_with_hires(spelling: Str, labels: [Str]) -> BrowserTab {
  tab = open_with(spelling)
  visit_chapter(tab, "Workshop")
  dismiss_first_hires(tab)
  for label in labels { tab.click(label) }
  tab
}

test "the copies and the reading follow a trimmer's dial" {
  tab = open_with_hires(blunt_signs, ["Trimmer"])
  expect tab.texts(css(".habit")) == ["Trims the sign to lines 6 squares apart"]
  expect ink_in(tab, ".hire") == "189,200 381,800 619,800 811,200"
  send(tab)
  expect tab.texts(css(".chart th small")) == ["draw", "trims"]
  expect ink_in(tab, "#copy-house-1") == "214,800 386,200 614,200 786,800"
  expect ink_in(tab, "#copy-water-1") == "100,560 900,560"
  expect tab.texts(css(".so-far")) == ["3 of 3 read correctly"]
  tab.click("Worn ox")
  expect tab.texts(css(".evidence li")) == ["Ox 92%", "House 32%", "Water 23%"]

  tab.type("Ani's habit", "800")
  for thing in ["ox", "house", "water"] {
    expect ink_in(tab, "#copy-{thing}-1") == ink_in(tab, "#copy-{thing}-0")
  }

  tab.type("Ani's habit", "200")
  expect ink_in(tab, "#copy-ox-1") == "253,400 317,600 683,600 747,400"
  expect tab.texts(css(".evidence li")) == ["Ox 48%", "House 27%", "Water 44%"]
}

test "a trimmer works on the copy that the scribe before made" {
  (label, dial, given, made) = each(
    ("Straightener", "150", "170,140 830,140", "170,200 830,200"),
    ("Tilter", "90", "860,170 140,400 140,600 860,830", "766,200 140,400 140,600 766,800"),
  )
  tab = open_with_hires(blunt_signs, [label, "Trimmer"])
  tab.type("Ani's habit", dial)
  expect ink_in(tab, ".hires li:nth-child(1)") == given
  expect ink_in(tab, ".hires li:nth-child(2)") == made
}

test "the dial goes from 2 to 9 squares, by halves" {
  tab = open_with_hires(blunt_signs, ["Trimmer"])
  dial = "Ani's habit"
  expect ["min", "max", "step"].map(it => tab.attribute(dial, it) else "") == ["200", "900", "50"]
  for halves in 4..=18 {
    tab.type(dial, "{halves * 50}")
    squares = "{halves / 2}{if halves % 2 == 1 { ".5" } else { "" }}"
    expect tab.texts(css(".habit")) == ["Trims the sign to lines {squares} squares apart"]
  }
}

// The heights of the ruled lines on the copy inside an element.
fn lines_in(tab: BrowserTab, selector: Str) -> Text {
  List
    .filled_by(tab.count(css("{selector} .ruled-line")), i => {
      line = css("{selector} .ruled-line:nth-of-type({i + 1})")
      expect tab.attribute(line, "y1") == tab.attribute(line, "y2")
      tab.attribute(line, "y1") else panic("the line has no height")
    })
    .join(" ")
}

test "in the chart, each trimmer's copies have that trimmer's lines, and no others have any" {
  tab = open_with_hires(blunt_signs, ["Trimmer", "Flipper", "Trimmer"])
  send(tab)
  tab.type("Cassia's habit", "450")
  for thing in ["ox", "house", "water"] {
    expect [0, 1, 2, 3].map(it => lines_in(tab, "#copy-{thing}-{it}"))
      == ["", "200 800", "", "275 725"]
  }

  tab.click("Dismiss Ani")
  expect [0, 1, 2].map(it => lines_in(tab, "#copy-ox-{it}")) == ["", "", "275 725"]

  // There are three copies in the chart, and one beside the sheet.
  expect tab.count(css(".ruled-line")) == 2 * 4
}

test "a new player's trimmer outlasts a reload, and is the only one with lines" {
  tab = open_tab("/")
  visit_chapter(tab, "Workshop")
  tab.click("Trimmer")
  tab.type("Ezra's habit", "450")
  tab.reload()
  visit_chapter(tab, "Workshop")
  expect tab.texts(css(".terms strong")) == ["Ani", "Baruch", "Cassia", "Dudu", "Ezra"]
  expect tab.texts(css(".habit"))[4] == "Trims the sign to lines 4.5 squares apart"
  expect [1, 2, 3, 4, 5].map(it => lines_in(tab, ".hires li:nth-child({it})"))
    == ["", "", "", "", "275 725"]
}

test "a trimmer can be moved along the line, and dismissed" {
  tab = open_with_hires(blunt_signs, ["Flipper", "Trimmer"])
  tab.focus("Move Baruch")
  press_keys(tab, "space up space")
  expect ink_in(tab, ".hires li:nth-child(1)") == "189,200 381,800 619,800 811,200"
  tab.click("Dismiss Baruch")
  expect ink_in(tab, ".hire") == "830,140 600,860 400,860 170,140"
}

test "a saved spacing that the dial couldn't have given isn't read" {
  tab = open_with_hires(blunt_signs, ["Trimmer"])
  text = tab.stored(:local, "workshop") else panic("the line wasn't saved")
  tab.store(:local, "workshop", text.replace("600", each("150", "950", "601", "-600")))
  tab.reload()
  visit_chapter(tab, "Workshop")
  expect tab.texts(css(".terms strong")) == ["Ani", "Baruch", "Cassia", "Dudu"]
}

test "a trimmer's copy follows a held point" {
  tab = open_with_hires(blunt_signs, ["Trimmer"])
  tab.click("Reshape")
  sweep(tab, [600, 860, 600, 700])
  expect ink_in(tab, ".hire") == "189,200 400,800 600,700 805,200"
}

// The hand's corners are all between the lines, so every scribe is given all of them.
test "eight trimmers can copy the signs with the most corners that their ink allows" {
  set_time_limit(2m)
  tab = open_with_hires(spell(busiest_alphabet()), ["Trimmer"; 8])
  send(tab)
  expect tab.count(css(".chart .ruled-line")) == 2 * 8 * 6
  expect ink_in(tab, "#copy-ox-8") == "803,200 528,800"
  expect ink_in(tab, "#copy-hand-8") == ink_in(tab, "#copy-hand-0").replace("420,880", "471,800")
}
