// The workshop's scribes: hiring, adjusting, moving, dismissing and saving them.
import test_tabs { BrowserTab, css }
import ./helpers/alphabets { simple_signs }
import ./helpers/gestures { choose_sign, dismiss_first_hires, press_keys, send, visit_chapter }
import ./helpers/saves { open_with, store_old_bests }
import ./helpers/screen { chapter_labels, ghost_in, ink_in, on_sheet }

with test_tabs

fn open_workshop() -> BrowserTab {
  tab = open_with(simple_signs)
  visit_chapter(tab, "Workshop")
  tab
}

fn reading(tab: BrowserTab) -> Text { tab.texts(css(".word b")).join(" ") }

test "the reading follows the scribes as they're adjusted and dismissed" {
  tab = open_workshop()
  send(tab)
  expect reading(tab) == "house ox water"
  tab.type("Dudu's habit", "-90")
  expect tab.texts(css(".habit"))[3] == "Tilts the sign 90° to the left"
  expect reading(tab) == "ox house water"
  dismiss_first_hires(tab)
  expect tab.is_visible("With no scribes, the reader gets your originals.")
  expect tab.count(css(".chart .glyph")) == 3 and reading(tab) == "ox house water"
  expect tab.stored_keys(:local) == ["alphabet", "workshop"]
}

test "the player's own scribes are still there after a reload" {
  tab = open_workshop()
  tab.click("Dismiss Ani")
  tab.type("Dudu's habit", "-45")
  tab.reload()
  visit_chapter(tab, "Workshop")
  expect tab.texts(css(".terms strong")) == ["Baruch", "Cassia", "Dudu"]
  expect tab.texts(css(".habit"))[2] == "Tilts the sign 45° to the left"
}

fn terms(tab: BrowserTab) -> List<Text> { tab.texts(css(".terms")) }

test "whatever is done in the workshop shows in another tab, and outlasts a reload" {
  (tab, other) = (open_workshop(), open_workshop())
  before = terms(tab)
  match each("hire", "dismiss", "dismiss all", "adjust", "move") {
    "hire" => for label in ["Corner dropper", "Straightener", "Tilter", "Flipper"] {
      tab.click(label)
    }
    "dismiss" => tab.click("Dismiss Baruch")
    "dismiss all" => dismiss_first_hires(tab)
    "adjust" => for (name, value) in [("Ani", "50"), ("Baruch", "150"), ("Cassia", "-90")] {
      tab.type("{name}'s habit", value)
    }
    else => {
      tab.focus(css(".hires li:nth-child(1) button:first-of-type:not(.ghost)"))
      press_keys(tab, "space down space")
    }
  }

  after = terms(tab)
  expect after != before and terms(other) == after
  tab.reload()
  visit_chapter(tab, "Workshop")
  expect terms(tab) == after
}

test "a saved line that the workshop couldn't have made gives way to the first hires" {
  tab = open_workshop()
  first_terms = terms(tab)
  tab.type("Dudu's habit", "-45")
  text = tab.stored(:local, "workshop") else panic("the line wasn't saved")
  (good, bad) = each(("Dudu", "Ani"), ("Dudu", "Zeno"), ("-45", "-91"), ("200", "601"), ("[", ""))
  tab.store(:local, "workshop", text.replace(good, bad))

  // A page that's open keeps the last line that it could read.
  expect terms(tab) == first_terms[..3] + ["Dudu Tilts the sign 45° to the left"]
  tab.reload()
  visit_chapter(tab, "Workshop")
  expect terms(tab) == first_terms
  tab.click("Dismiss Ani")
  expect terms(tab) == first_terms[1..]
}

test "signs, scores and scribes that were saved before there were trimmers come back" {
  tab = open_with(simple_signs)
  store_old_bests(tab, `"Sinai":5,"Byblos":6,"Tyre":7,"Euboea":7,"Rome":8`)
  crew = `{"scribes":[{"name":"Huy","habit":{"drops_corners":70}},`
    + `{"name":"Baruch","habit":{"straightens":60}},{"name":"Dudu","habit":{"tilts":-45}},`
    + `{"name":"Ezra","habit":"mirrors"}]}`
  tab.store(:local, "workshop", crew)
  tab.reload()
  visit_chapter(tab, "Workshop")
  expect on_sheet(tab) == "170,140 500,860 830,140"
  expect chapter_labels(tab)[..5] == [5, 6, 7, 7, 8].map(it => "Best {it} of {it}")
  expect terms(tab) == [
    "Huy Drops any corner with a side under 0.7 squares",
    "Baruch Straightens any bend gentler than 60°",
    "Dudu Tilts the sign 45° to the left",
    "Ezra Writes the other way, so flips the sign",
  ]
}

test "a tab that was asleep keeps the scribe that another tab hired meanwhile" {
  tab = open_workshop()
  tab.click("Flipper")
  theirs = tab.stored(:local, "workshop")
  tab.click("Dismiss Ezra")
  tab.store(:local, "workshop", theirs, is_heard: false)
  tab.click("Tilter")
  expect tab.texts(css(".terms strong")).join(" ") == "Ani Baruch Cassia Dudu Ezra Fabia"
}

test "the workshop still works if the browser can't save it" {
  tab = open_workshop()
  tab.set_storage_full(true)
  for name in ["Ani", "Baruch"] { tab.click("Dismiss {name}") }
  expect tab.texts(css(".terms strong")) == ["Cassia", "Dudu"]
}

test "only the first hires are said to make an A" {
  tab = open_workshop()
  expect tab.has_text(css(".scriptorium hgroup"), "something like an A")
  tab.click("Dismiss Dudu")
  expect tab.texts(css(".scriptorium hgroup p")) == ["Hire any scribes you like."]
}

test "the line holds eight scribes" {
  tab = open_workshop()
  send(tab)
  for label in ["Corner dropper", "Straightener", "Tilter", "Flipper"] { tab.click(label) }
  expect tab.texts(css(".chart th small"))[5..]
    == ["drops corners", "straightens", "tilts 15°", "flips"]
  expect tab.is_disabled("Tilter")
  tab.click("Dismiss Ani")
  tab.click("Tilter")
  expect tab.texts(css(".terms strong")).join(" ") == "Baruch Cassia Dudu Ezra Fabia Gaius Huy Ani"
}

test "the message takes in each further sign that's drawn" {
  tab = open_workshop()
  expect tab.texts(css("blockquote")) == ["For sale: the ox, the house and the water."]
  choose_sign(tab, "Hand")
  tab.click("Use the old picture")
  expect tab.texts(css("blockquote")) == ["For sale: the ox, the house, the water and the hand."]
}

test "a scribe can be moved along the line, which changes the copies" {
  tab = open_workshop()
  choose_sign(tab, "House")
  tab.focus(css(".hires li:nth-child(1) button:first-of-type:not(.ghost)"))
  press_keys(tab, "space down down space")
  expect tab.texts(css(".terms strong")) == ["Baruch", "Cassia", "Ani", "Dudu"]
  expect ink_in(tab, ".hires li:nth-child(2)") == "150,200 850,500 150,800"
}

test "each hired scribe's copy is shown over the one that they were given" {
  tab = open_workshop()
  choose_sign(tab, "House")
  expect ghost_in(tab, ".hires li:nth-child(2)") == "200,850 250,450 500,150 800,850"
  expect ink_in(tab, ".hires li:nth-child(2)") == "200,850 500,150 800,850"
}

test "each trade starts with its own habit, and its dial changes only that scribe's limit" {
  tab = open_workshop()
  for label in ["Corner dropper", "Straightener", "Tilter", "Flipper"] { tab.click(label) }
  expect tab.texts(css(".habit"))[4..] == [
    "Drops any corner with a side under 1.5 squares",
    "Straightens any bend gentler than 45°",
    "Tilts the sign 15° to the right",
    "Writes the other way, so flips the sign",
  ]

  for (name, range, value) in [
    ("Ezra", "50 600 10", "600"), ("Fabia", "10 150 5", "10"), ("Gaius", "-90 90 5", "-5"),
  ] {
    dial = "{name}'s habit"
    expect ["min", "max", "step"].map(it => tab.attribute(dial, it) else "").join(" ") == range
    tab.type(dial, value)
    expect tab.value(dial) == value
  }

  expect tab.count(css(".hire input")) == 7
  expect tab.texts(css(".habit"))[..7] == [
    "Drops any corner with a side under 2 squares",
    "Straightens any bend gentler than 60°",
    "Tilts the sign 90° to the right",
    "Tilts the sign 90° to the right",
    "Drops any corner with a side under 6 squares",
    "Straightens any bend gentler than 10°",
    "Tilts the sign 5° to the left",
  ]
}

test "a sign that wears away to a blot is still shown, and read" {
  tab = open_with("{simple_signs}_water.500.560.100.560.900.560.500.560")
  visit_chapter(tab, "Workshop")
  tab.type("Ani's habit", "600")
  send(tab)
  expect ink_in(tab, "#copy-water-1") == "500,560 500,560"
  expect ink_in(tab, "#copy-water-4") == "500,500 500,500"
  tab.click("Worn water")
  expect tab.texts(css(".evidence li"))[2] == "Water 31%"
}
