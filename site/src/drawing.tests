// Drawing a sign on the sheet, by dragging, by tapping and with the keys.
import random
import test_tabs { BrowserTab, css, open_tab }
import ./helpers/gestures {
  choose_sign, draw, open_desk, point, press_keys, send, slide, sweep, tap_out, touch,
  visit_chapter,
}
import ./helpers/screen { advice, ink_in, ink_left, on_sheet }

with test_tabs

test "a stroke through the dots becomes the sign, and uses up its length in ink" {
  tab = open_desk()
  choose_sign(tab, "Water")
  expect ink_left(tab) == "20.0 of 20 squares left"
  sweep(tab, [100, 560, 300, 565, 600, 560])
  expect tab.count(css(".dot.reached")) == 2
  point(tab, 900, 560)
  point(tab, 900, 210)
  tab.pointer_up()
  expect on_sheet(tab) == "100,560 900,560 900,210"
  expect ink_left(tab) == "8.5 of 20 squares left" and tab.count(css(".corner")) == 1
  expect tab.attribute(css(".corner"), "cx") == "900"
    and tab.attribute(css(".corner"), "cy") == "560"
  expect (tab.attribute(css(".gauge div"), "style") else "").contains("42.5%")
  expect advice(tab) == "Your water has 1 corner. Draw again to replace it."
}

// A saved or shared sign is thrown away if it no longer fits these, so changing one has to be
// meant.
test "each sign's sheet shows its own dots and ink" {
  tab = open_tab("/")
  visit_chapter(tab, "Rome")
  for (title, dots, ink) in [
    ("Ox", "170,140 830,140 500,860", 28),
    ("House", "200,850 500,150 800,850", 30),
    ("Water", "100,560 500,560 900,560", 20),
    ("Snake", "130,270 500,520 870,730", 22),
    ("Eye", "100,500 500,290 900,500", 30),
    ("Hand", "170,520 790,300 420,880", 38),
  ] {
    // This goes by the name that a screen reader would give the tab.
    tab.click(title)
    expect List.filled_by(tab.count(css(".dot")), i => dot_at(tab, i + 1)).join(" ") == dots
    expect ink_left(tab) == "{ink}.0 of {ink} squares left"
  }
}

fn dot_at(tab: BrowserTab, number: Int) -> Text {
  dot = css(".dot:nth-of-type({number})")
  expect tab.attribute(dot, "r") == "45"
  "{tab.attribute(dot, "cx") else ""},{tab.attribute(dot, "cy") else ""}"
}

test "a stroke that misses dots is refused, and the earlier sign is kept" {
  tab = open_desk()
  draw(tab, [170, 140, 170, 500])
  expect advice(tab) == "That missed 2 dots. Try again."
  draw(tab, [170, 140, 500, 860, 830, 140])
  draw(tab, [170, 140, 830, 140])
  expect advice(tab) == "That missed 1 dot. Your earlier sign is kept."
  choose_sign(tab, "House")
  choose_sign(tab, "Ox")
  expect on_sheet(tab) == "170,140 500,860 830,140"
}

test "the line stops where the ink runs out" {
  tab = open_desk()
  choose_sign(tab, "Water")
  sweep(tab, [100, 560, 100, 60, 900, 60, 900, 360, 100, 360, 900, 560])
  expect on_sheet(tab) == "100,560 100,60 900,60 900,360 500,360"
  expect advice(tab) == "The pen is dry." and ink_left(tab) == "0.0 of 20 squares left"
  tab.pointer_up()
  expect advice(tab) == "The ink ran out with 2 dots to go. Try again."
}

test "a second finger doesn't disturb the stroke" {
  tab = open_desk()
  touch(tab, 170, 140, 1)
  slide(tab, 500, 860, 1)
  touch(tab, 900, 900, 2)
  slide(tab, 100, 900, 2)
  tab.finger_up(finger: 2)
  slide(tab, 830, 140, 1)
  tab.finger_up(finger: 1)
  expect on_sheet(tab) == "170,140 500,860 830,140"
}

test "a stroke that the browser interrupts is forgotten" {
  tab = open_desk()
  draw(tab, [170, 140, 500, 860, 830, 140])
  touch(tab, 500, 860, 1)
  slide(tab, 170, 140, 1)
  slide(tab, 830, 140, 1)
  tab.cancel_touch()
  expect on_sheet(tab) == "170,140 500,860 830,140"
}

test "taps rule straight lines, and a second tap on the tip lifts the pen" {
  tab = open_desk()
  tap_out(tab, [170, 140, 500, 860])
  point(tab, 830, 140)
  expect tab.attribute(css(".next-line"), "points") == "500,860 830,140"

  // This tap slips, which mustn't throw away the line so far.
  draw(tab, [780, 140, 830, 140])
  expect tab.is_visible("Lift the pen")
  tap_out(tab, [834, 144])
  expect on_sheet(tab) == "170,140 500,860 830,140" and not tab.is_visible("Lift the pen")
}

// Both of the middle taps are 15 from the straight line, and steadying needs only one of them.
test "the same taps make the same sign from either end" {
  tab = open_desk()
  choose_sign(tab, "Water")
  tap_out(tab, [100, 560, 300, 575, 700, 575, 900, 560, 900, 560])
  expect on_sheet(tab) == "100,560 300,575 900,560"
  tap_out(tab, [900, 560, 700, 575, 300, 575, 100, 560, 100, 560])
  expect on_sheet(tab) == "900,560 300,575 100,560"
}

test "a ruled line can be finished or canceled by its buttons, and doesn't follow to another sign" {
  tab = open_desk()
  tap_out(tab, [170, 140, 500, 860, 830, 140])
  tab.click("Lift the pen")
  tap_out(tab, [170, 140, 830, 140, 500, 860])
  tab.click("Cancel")
  expect on_sheet(tab) == "170,140 500,860 830,140"
  tap_out(tab, [200, 850, 500, 150])
  choose_sign(tab, "House")
  expect on_sheet(tab) == "" and not tab.is_visible("Lift the pen")
}

test "a stray tap doesn't become the start of the next freehand stroke" {
  tab = open_desk()
  tap_out(tab, [900, 900])
  draw(tab, [170, 140, 500, 860, 830, 140])
  expect on_sheet(tab) == "170,140 500,860 830,140"
}

test "a sign can be drawn with the keyboard alone" {
  tab = open_desk()
  choose_sign(tab, "Water")
  tab.focus(css("#sheet"))
  tab.press("space")
  press_keys(tab, "right ".repeat(16))
  press_keys(tab, "shift+up space enter")
  expect on_sheet(tab) == "100,560 900,550"

  press_keys(tab, "down space down space escape")
  expect on_sheet(tab) == "100,560 900,550"
}

test "Space makes a corner one fine step from the last, and doesn't lift the pen" {
  tab = open_tab("/")
  choose_sign(tab, "Water")
  tab.focus(css("#sheet"))
  tab.press("space")

  // This corner stops just short of the last dot.
  press_keys(tab, "right ".repeat(15))
  press_keys(tab, "space shift+right space enter")
  expect advice(tab) == "Your water has 0 corners. Draw again to replace it."
  expect on_sheet(tab) == "100,560 860,560"
}

const aiming_keys: List<(Text, Int, Int)> = [
  ("left", -50, 0), ("right", 50, 0), ("up", 0, -50), ("down", 0, 50),
  ("shift+left", -10, 0), ("shift+right", 10, 0), ("shift+up", 0, -10), ("shift+down", 0, 10),
]

test "a line that's made by keys has a corner wherever Space was pressed, until it's ended" {
  var rng = random.new(each(0..4))
  tab = open_tab("/")
  choose_sign(tab, "Water")
  tab.focus(css("#sheet"))
  press_keys(tab, "right right right right right right space")
  var x = 400, y = 560, line = "400,560"
  for _ in 0..6 {
    (key, across, down) = aiming_keys[rng.below(aiming_keys.size)]
    (x, y) = (x + across, y + down)
    line.add(" {x},{y}")
    idle_key = ["ctrl+shift+z", "ctrl+right", "a"][rng.below(3)]
    press_keys(tab, "{key} {idle_key} space")
    expect on_sheet(tab) == line and tab.is_visible("Lift the pen")
  }

  // A second corner in just the same place lifts the pen, as a second tap does.
  tab.press("space")
  expect advice(tab).starts_with("That missed")
}

test "Redo leaves an unfinished stroke alone" {
  tab = open_desk()
  tab.click("Use the old picture")
  tab.click("Undo")
  tap_out(tab, [170, 140, 500, 860, 830, 140])
  tab.press("ctrl+shift+z")
  expect on_sheet(tab) == "170,140 500,860 830,140" and tab.is_visible("Lift the pen")
}

test "a ruled line that has reached its dots is kept when the player moves on" {
  tab = open_desk()
  tap_out(tab, [170, 140, 500, 860, 830, 140])
  choose_sign(tab, "House")
  choose_sign(tab, "Ox")
  expect on_sheet(tab) == "170,140 500,860 830,140"
}

test "a ruled line that has reached its dots is what gets sent" {
  tab = open_desk()
  for title in ["Ox", "House", "Water"] {
    choose_sign(tab, title)
    tab.click("Use the old picture")
  }

  tap_out(tab, [100, 560, 900, 560])
  send(tab)
  expect ink_in(tab, "#copy-water-0") == "100,560 900,560"
}

test "neither the ink that's left nor the next line promises too much" {
  tab = open_desk()
  choose_sign(tab, "Water")
  tap_out(tab, [100, 560, 900, 560, 900, 100, 306, 100])

  // That took 800, 460 and 594, which leaves 146.
  expect ink_left(tab) == "1.4 of 20 squares left"
  point(tab, 306, 900)
  expect tab.attribute(css(".next-line"), "points") == "306,100 306,246"
}

test "the guide is the old picture, until there's a sign to replace" {
  tab = open_desk()
  choose_sign(tab, "Water")
  expect (tab.attribute(css(".guide"), "points") else "").starts_with("100,560 200,420 300,560")
  draw(tab, [100, 560, 900, 560])
  expect tab.attribute(css(".guide"), "points") == "100,560 900,560"
}

test "each arrow aims its own way, and stops at the edge of the sheet" {
  tab = open_tab("/")
  tab.focus(css("#sheet"))
  for (key, place) in [
    ("left", "120 140"), ("down", "120 190"), ("shift+right", "130 190"), ("up", "130 140"),
    ("left", "80 140"), ("left", "30 140"), ("left", "0 140"),
  ] {
    tab.press(key)
    expect (tab.attribute(css(".aim"), "d") else "").starts_with("M {place} m")
  }
}

test "the right button doesn't put the pen down" {
  tab = open_desk()
  point(tab, 170, 140)
  tab.right_click(css("#sheet"))
  expect on_sheet(tab) == ""
  tap_out(tab, [170, 140])
  expect on_sheet(tab) == "170,140 170,140"
}

test "a press that the browser interrupts doesn't block the next stroke" {
  tab = open_desk()
  touch(tab, 900, 900, 1)
  tab.cancel_touch()
  draw(tab, [170, 140, 500, 860, 830, 140])
  expect on_sheet(tab) == "170,140 500,860 830,140"
}
