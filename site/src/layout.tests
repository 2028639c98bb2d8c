// Where the sheet and the standings are, as Chromium lays them out.
import test_tabs { BrowserTab, css, open_blank_tab, open_tab, wait }
import ./chapters { chapters }
import ./helpers/alphabets { old_pictures, tied_house }
import ./helpers/gestures { choose_sign, point, slide, take_link, touch, visit_chapter }
import ./helpers/saves { open_all_sent, saved_signs, store_best, store_signs }
import ./helpers/screen { advice }
import ./spelling { spell }

with test_tabs

fn bottom_of(tab: BrowserTab, selector: Str) -> F64 {
  box = tab.bounding_box(css(selector))
  box.y + box.height
}

fn expect_nothing_sideways(tab: BrowserTab) {
  expect not tab.overflows_horizontally(css("html"))
  expect not tab.overflows_horizontally(
    css(".standings, .standings :is(header, div, th, td, button)")
  )
}

test "at 1280 by 800, the first screen has the sheet, the table and the chapter's copies" {
  set_time_limit(2m)
  tab = open_all_sent(each(spell(old_pictures()), tied_house))
  tab.resize(1280, 800)
  for place in chapters.map(it => it.place) + ["Workshop"] {
    visit_chapter(tab, place)
    expect tab.bounding_box(css(".masthead")).y > 0.0
    for part in ["#sheet", ".tools", ".standings", ".scriptorium li:last-child"] {
      expect bottom_of(tab, part) <= 800.0
    }

    expect_nothing_sideways(tab)
  }
}

test "at 360 by 740, the sheet and the last sign's row fit together" {
  set_time_limit(2m)
  tab = open_blank_tab()
  if each(true, false) { tab.add_touch_screen() }
  store_signs(tab, spell(old_pictures()))
  for place in ["Sinai", "Euboea", "Rome"] { store_best(tab, place, 0) }
  tab.visit("/")
  visit_chapter(tab, "Rome")
  tab.resize(360, 740)
  choose_sign(tab, "Hand")
  for label in ["Use the old picture", "Reshape", "Erase"] {
    tab.click(label)
    expect bottom_of(tab, ".standings tr.current") - tab.bounding_box(css("#sheet")).y <= 740.0
    expect_nothing_sideways(tab)
  }
}

test "Bring back my signs covers nothing, and pushes nothing off either screen" {
  set_time_limit(2m)
  (width, height) = each((1280, 800), (360, 740), (1024, 600), (740, 360))
  tab = open_blank_tab()
  if width < 1024 { tab.add_touch_screen() }
  store_signs(tab, spell(old_pictures()))
  take_link(tab, tied_house)
  visit_chapter(tab, "Rome")
  tab.resize(width, height)
  for label in ["Reshape", "Done"] {
    tab.click(label)
    button = tab.bounding_box("Bring back my signs")
    others = tab.bounding_boxes(css("#sheet, .rack [role=tab], .tools button:not(.bring-back)"))
    expect not others.any(it => it.overlaps(button))
    expect not tab.overflows_horizontally(css(".bring-back"))
    if height == 800 {
      expect bottom_of(tab, ".bring-back") - tab.bounding_box(css("#top")).y <= 800.0
    } else if height == 740 {
      expect tab.bounding_box(css(".totals")).y - tab.bounding_box(css("#sheet")).y <= 740.0
    }
  }
}

test "the table shows whole at any width" {
  set_time_limit(2m)
  tab = open_all_sent(each(spell(old_pictures()), tied_house))
  visit_chapter(tab, "Rome")
  for width in [360, 414, 480, 560, 640, 1023, 1024, 1199, 1200, 1920] {
    tab.resize(width, 800)
    expect_nothing_sideways(tab)
  }
}

// If the page's height changed while it was scrolled to its end, the sheet would shift too.
test "neither the sheet nor the page's height changes under a held point" {
  set_time_limit(2m)
  (width, height) = each((360, 740), (568, 320), (800, 900), (1024, 768), (1200, 600), (1280, 800))
  tab = open_all_sent(spell(old_pictures()))
  visit_chapter(tab, "Rome")
  tab.resize(width, height)
  choose_sign(tab, "Eye")
  tab.click("Reshape")
  point(tab, 900, 500)
  before = (tab.bounding_box(css("#sheet")), tab.bounding_box(css("#top")))
  tab.pointer_down()
  for (x, y) in [(920, 500), (700, 500), (990, 990), (990, 500), (900, 500)] {
    point(tab, x, y)
    expect advice(tab).starts_with("Held at") or advice(tab).starts_with("This has")
    expect (tab.bounding_box(css("#sheet")), tab.bounding_box(css("#top"))) == before
  }
}

fn scroll_to_sheet(tab: BrowserTab) {
  tab.scroll_by(css("h1"), 0.0, tab.bounding_box(css("#sheet")).y - 4.0)
  wait(1s)
}

test "a phone on its side shows the whole sheet, and a finger draws the ox with no more scrolling" {
  set_time_limit(2m)
  (width, height) = each((740, 360), (844, 390), (568, 320))
  tab = open_blank_tab()
  tab.add_touch_screen()
  tab.visit("/")
  tab.resize(width, height)
  scroll_to_sheet(tab)
  sheet = tab.bounding_box(css("#sheet"))
  expect sheet.y >= 0.0 and sheet.y + sheet.height <= F64(height)
  touch(tab, 170, 140, 1)
  for (x, y) in [(500, 860), (830, 140)] {
    slide(tab, x, y, 1)
    expect tab.bounding_box(css("#sheet")) == sheet
  }

  tab.finger_up()
  expect saved_signs(tab).signs.has(:ox)
}

fn expect_labels_apart(tab: BrowserTab) {
  labels = tab.bounding_boxes(css(".totals small"))
  expect labels.size == 5 and not tab.overflows_horizontally(css(".totals small"))
  for i in 1..5 {
    expect labels[i].x - (labels[i - 1].x + labels[i - 1].width) >= 6.0
  }
}

test "the sheet has its full size on an upright phone, where a new player's labels stand apart" {
  tab = open_tab("/")
  expect tab.bounding_box(css("#sheet")).width == 500.0
  tab.resize(360, 740)
  expect tab.bounding_box(css("#sheet")).width == 336.0
  expect_labels_apart(tab)
}

// The widths lie on both sides of each one at which the layout changes.
test "in any window, the sheet is a square that fits and is large enough, and the labels are apart" {
  set_time_limit(2m)
  height = each(320, 410, 499, 580, 900)
  tab = open_tab("/")
  for width in [360, 375, 414, 568, 639, 640, 1023, 1024, 1200, 2560] {
    tab.resize(width, height)
    sheet = tab.bounding_box(css("#sheet"))
    expect sheet.width == sheet.height and 300.0 <= sheet.height <= F64(height)
    expect not tab.overflows_horizontally(css("html"))
    expect_labels_apart(tab)
  }
}
