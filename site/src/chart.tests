import test_tabs { BrowserTab, css }
import ./gestures { open_with, send, visit_chapter }
import ./helpers { alphabet_of }
import ./spelling { spell }

with test_tabs

fn open_chart(place: Str) -> BrowserTab {
  tab = open_with(spell(alphabet_of(thing => thing.picture())))
  visit_chapter(tab, place)
  send(tab)
  tab
}

// Nothing in the chart is cut off or has to be scrolled to, and every copy is inside its frame.
fn expect_whole_chart(tab: BrowserTab, copies: Int) {
  expect not tab.overflows_horizontally(css("html"))
  expect not tab.overflows_horizontally(css(".chart, .chart :is(div, th, td, small)"))
  frame = tab.bounding_box(css(".chart"))
  boxes = tab.bounding_boxes(css(".chart .glyph"))
  expect boxes.size == copies
  for box in boxes {
    expect frame.x <= box.x and box.x + box.width <= frame.x + frame.width and box.width >= 24.0
  }
}

// The first word of each column's heading.
fn names(tab: BrowserTab) -> Text {
  tab.texts(css(".chart th"))[1..].map(it => Text(it.words().list()[0])).join(" ")
}

test "Rome's seven columns show whole, under whole names" {
  set_time_limit(2m)
  tab = open_chart("Rome")
  for width in [360, 390, 768, 1024, 1280] {
    tab.resize(width, 800)
    expect_whole_chart(tab, 6 * 7)
    expect names(tab) == "You Larth Tanaquil Vel Livia Marcus Felix"
  }
}

test "the nine columns of a full workshop show whole" {
  set_time_limit(2m)
  tab = open_chart("Workshop")
  for label in ["Corner dropper", "Straightener", "Flipper", "Corner dropper"] { tab.click(label) }
  for width in [360, 390, 768, 1024, 1280] {
    tab.resize(width, 800)
    expect_whole_chart(tab, 6 * 9)
    expect names(tab) == "You Ani Baruch Cassia Dudu Ezra Fabia Gaius Huy"
  }
}
