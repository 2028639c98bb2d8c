// The chart of descent: what it shows, and that it fits any width.
import test_tabs { BrowserTab, css, wait }
import ./chapters { chapters }
import ./helpers/alphabets { old_pictures, simple_signs }
import ./helpers/gestures { dismiss_first_hires, send, visit_chapter }
import ./helpers/saves { open_with }
import ./helpers/screen { ink_in }
import ./spelling { spell }

with test_tabs

test "the chart shows what each scribe made of the copy before" {
  tab = open_with(simple_signs)
  send(tab)
  expect tab.texts(css(".chart th")).map(it => it.replace(" ", "")).join("|")
    == "Sign|Youdraw|Khebdeddropscorners|Shemastraightens|Abitilts30°"
  expect ink_in(tab, "#copy-house-0") == "200,850 250,450 500,150 560,330 800,850"
  expect ink_in(tab, "#copy-house-1") == "200,850 250,450 500,150 800,850"
  expect ink_in(tab, "#copy-house-2") == "200,850 500,150 800,850"
  expect tab.attribute(css("#copy-house-2 .ghost-line"), "points")
    == "200,850 250,450 500,150 800,850"

  // Half of the line's 800 is 400, and 400 cos 30° is 346.
  expect ink_in(tab, "#copy-water-3") == "154,300 846,700"
  expect tab.texts(css("[id^=copy-house] small"))
    == ["3 corners", "2 corners", "1 corner", "1 corner"]
}

test "the copies appear a scribe at a time, and sending again starts over" {
  tab = open_with(simple_signs)
  tab.click("Send it to the reader")
  expect tab.count(css(".chart .glyph")) == 3
  wait(1700ms)
  expect tab.count(css(".chart .glyph")) == 9
  tab.click("Send it to the reader")
  expect tab.count(css(".chart .glyph")) == 3
  wait(4s)
  expect tab.count(css(".chart .glyph")) == 12
}

fn open_chart(place: Str) -> BrowserTab {
  tab = open_with(spell(old_pictures()))
  visit_chapter(tab, place)
  send(tab)
  tab
}

// Nothing in the chart is cut off or has to be scrolled to, and every copy is inside its frame.
fn expect_whole_chart(tab: BrowserTab, copies: Int) {
  expect not tab.overflows_horizontally(css("html"))
  expect not tab.overflows_horizontally(css(".chart, .chart :is(div, th, td, small)"))
  frame = tab.bounding_box(css(".chart"))
  boxes = tab.bounding_boxes(css(".chart .glyph"))
  expect boxes.size == copies
  for box in boxes {
    expect frame.x <= box.x and box.x + box.width <= frame.x + frame.width and box.width >= 24.0
  }
}

// The first word of each column's heading.
fn names(tab: BrowserTab) -> Text {
  tab.texts(css(".chart th"))[1..].map(it => Text(it.words().list()[0])).join(" ")
}

test "the longest chapter fits a phone, with its last copies in view" {
  set_time_limit(2m)
  tab = open_with(spell(old_pictures()))
  visit_chapter(tab, "Rome")
  tab.resize(390, 800)
  send(tab)
  expect not tab.overflows_horizontally(css("html"))
  expect not tab.overflows_horizontally(css(".timeline"))
  last_copy = tab.bounding_box(css("#copy-hand-6"))
  expect last_copy.x + last_copy.width <= 390.0
}

test "Rome's seven columns show whole, under whole names" {
  set_time_limit(2m)
  tab = open_chart("Rome")
  for width in [360, 390, 768, 1024, 1280] {
    tab.resize(width, 800)
    expect_whole_chart(tab, 6 * 7)
    expect names(tab) == "You Larth Tanaquil Vel Livia Marcus Felix"
  }
}

test "the nine columns of a full workshop show whole" {
  set_time_limit(2m)
  tab = open_chart("Workshop")
  for label in ["Corner dropper", "Straightener", "Flipper", "Corner dropper"] { tab.click(label) }
  for width in [360, 390, 768, 1024, 1280] {
    tab.resize(width, 800)
    expect_whole_chart(tab, 6 * 9)
    expect names(tab) == "You Ani Baruch Cassia Dudu Ezra Fabia Gaius Huy"
  }
}

// These are on both sides of each width at which the page is laid out anew, and spread between
// them.
const widths = [360, 375, 414, 480, 560, 639, 640, 700, 860, 1023, 1024, 1100, 1190, 1280, 1920]

// Checks the chart at each width, against the scribes that the page lists beside the sheet.
fn expect_fit_at_any_width(tab: BrowserTab) {
  scribes = tab.texts(css(".scriptorium li strong"))
  copies = tab.count(css(".chart tbody tr")) * (scribes.size + 1)
  for width in widths {
    tab.resize(width, 800)
    expect_whole_chart(tab, copies)
    expect names(tab) == (["You"] + scribes).join(" ")
    if width >= 1024 {
      (chart, letter) = (tab.bounding_box(css(".chart")), tab.bounding_box(css(".letter")))
      expect chart.x + chart.width <= letter.x and letter.y < chart.y + chart.height
    }
  }
}

test "every chapter's chart shows whole at any width, and has all its captions at 1280" {
  set_time_limit(2m)
  chapter = each(chapters)
  tab = open_chart(chapter.place)
  expect_fit_at_any_width(tab)
  tab.resize(1280, 800)
  expect tab.texts(css(".chart th small")) == ["draw"] + chapter.habits().map(it => it.summary())
  expect tab.texts(css(".chart td small")).size
    == chapter.things().size * (chapter.scribes.size + 1)
}

test "the workshop's chart shows whole at any width, with any number of scribes" {
  set_time_limit(2m)
  tab = open_chart("Workshop")
  dismiss_first_hires(tab)

  // These two have the longest captions.
  for i in 0..each(0..=8) {
    tab.click(if i % 2 == 0 { "Straightener" } else { "Corner dropper" })
  }

  expect_fit_at_any_width(tab)
}
