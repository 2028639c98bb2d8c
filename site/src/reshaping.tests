// Reshaping a sign. slipping.tests and putting_back.tests have the gestures that change nothing.
import test_tabs { css, open_tab }
import ./helpers/alphabets { blunt_signs, tied_house }
import ./helpers/gestures {
  choose_sign, draw, open_to_reshape, point, press_keys, slide, sweep, touch, visit_chapter,
}
import ./helpers/saves { open_with, saved_signs }
import ./helpers/screen { advice, ghost_in, ink_left, on_sheet }
import ./spelling { spell }

with test_tabs

const long_water = "water.100.0.100.560.1000.560.1000.100"

test "a corner is kept as far as its dot allows, as one step of Undo" {
  tab = open_to_reshape(tied_house, "Ox")
  draw(tab, [500, 860, 500, 814])
  expect on_sheet(tab) == "170,140 500,860 830,140" and tab.is_disabled("Undo")
  expect advice(tab) == "That missed 1 dot, so it went back."
  draw(tab, [500, 860, 600, 700, 500, 815])
  expect on_sheet(tab) == "170,140 500,815 830,140"
  draw(tab, [500, 815, 600, 700, 500, 814])
  expect spell(saved_signs(tab)) == tied_house.replace("500.860", "500.815")
  tab.click("Undo")
  expect spell(saved_signs(tab)) == tied_house and tab.is_disabled("Undo")
}

test "an end is kept as far as the ink allows" {
  tab = open_to_reshape(long_water, "Water")
  draw(tab, [1000, 100, 1000, 20])
  expect on_sheet(tab) == "100,0 100,560 1000,560 1000,20"
  expect ink_left(tab) == "0.0 of 20 squares left"
  sweep(tab, [1000, 20, 1000, 60, 1000, 19])
  expect ink_left(tab) == "0.1 squares too long"
  point(tab, 1000, 10)
  expect ink_left(tab) == "0.1 squares too long"
  expect advice(tab) == "This has used too much ink, so it would go back."
  tab.pointer_up()
  expect on_sheet(tab) == "100,0 100,560 1000,560 1000,20"
  expect advice(tab) == "That used too much ink, so it went back."
  draw(tab, [1000, 560, 1000, 990])
  expect advice(tab) == "That missed 2 dots and used too much ink, so it went back."
  tab.click("Undo")
  expect spell(saved_signs(tab)) == long_water and tab.is_disabled("Undo")
}

test "a side gives a new corner, which isn't steadied, and goes once it's in line" {
  tab = open_to_reshape(tied_house, "Water")
  draw(tab, [each(700, 400), 560, 700, 600, 700, 565])
  expect on_sheet(tab) == "100,560 700,565 900,560" and tab.count(css(".handle")) == 3
  expect advice(tab).starts_with("Your water has 1 corner.")
  draw(tab, [700, 565, 700, 600, 700, 560])
  expect spell(saved_signs(tab)) == tied_house and tab.count(css(".handle")) == 2
  expect advice(tab).starts_with("Your water has 0 corners.")
}

test "a drag takes only one of two ends at the same place" {
  tab = open_tab("/")
  choose_sign(tab, "House")
  tab.click("Use the old picture")
  tab.click("Reshape")
  draw(tab, [420, 850, 420, 950])
  expect on_sheet(tab)
    == "420,950 200,850 200,440 500,150 800,440 800,850 580,850 580,630 420,630 420,850"
}

test "the dots, the ink and the scribes follow a held point, and nothing is saved" {
  tab = open_to_reshape(tied_house, "Water")
  sweep(tab, [900, 560, 600, 560])
  expect on_sheet(tab) == "100,560 600,560" and tab.count(css(".dot.reached")) == 2
  expect ink_left(tab) == "15.0 of 20 squares left"
  expect ghost_in(tab, ".line-of-scribes li:first-child") == "100,560 600,560"
  expect spell(saved_signs(tab)) == tied_house

  // The point stops at the edge of the sheet.
  point(tab, 1100, 560)
  tab.pointer_up()
  expect on_sheet(tab) == "100,560 1000,560"
}

test "a press alone, a drag that comes back and a drag on the bare sheet change nothing" {
  tab = open_to_reshape(tied_house, "Ox")
  draw(tab, [520, 850])
  draw(tab, [340, 480])
  draw(tab, [500, 860, 600, 600, 500, 860])
  draw(tab, [500, 140, 170, 140, 500, 860, 830, 140])
  expect on_sheet(tab) == "170,140 500,860 830,140" and tab.is_disabled("Undo")
  expect not tab.is_visible("Lift the pen")
}

test "a mouse reaches a side from 0.4 of a square away, and a finger from 0.65" {
  (is_finger, y, sides) = each((false, 600, 1), (false, 602, 0), (true, 624, 1), (true, 626, 0))
  tab = open_to_reshape(blunt_signs, "Water")
  tab.resize(1280, 800)
  if is_finger {
    touch(tab, 300, y, 1)
    tab.finger_up(finger: 1)
  } else {
    draw(tab, [300, y])
  }

  expect tab.count(css(".chosen-side")) == sides and tab.count(css(".chosen")) == sides
  expect spell(saved_signs(tab)) == blunt_signs and tab.is_disabled("Undo")
}

test "a finger reaches farther, a second is ignored, and one that's interrupted moves nothing" {
  tab = open_to_reshape(tied_house, "Water")
  touch(tab, 900, 500, 1)
  touch(tab, 100, 560, 2)
  slide(tab, 100, 590, 2)
  tab.finger_up(finger: 2)
  slide(tab, 950, 500, 1)
  expect on_sheet(tab) == "100,560 950,560"
  tab.cancel_touch()
  expect on_sheet(tab) == "100,560 900,560" and tab.is_disabled("Undo")
}

test "reshaping lasts across signs and chapters, until Done or an undrawn sign" {
  tab = open_to_reshape(tied_house, "Ox")
  choose_sign(tab, "House")
  visit_chapter(tab, "Workshop")
  expect tab.count(css(".handle")) == 4
  match each("Done", "Erase", "Byblos") {
    "Done" => tab.click("Done")
    "Erase" => {
      tab.click("Erase")
      expect tab.is_disabled("Reshape")
      tab.click("Undo")
    }
    else => {
      visit_chapter(tab, "Byblos")
      choose_sign(tab, "House")
    }
  }

  expect tab.count(css(".handle")) == 0 and tab.is_enabled("Reshape")
  tab.press_in(css("#sheet"), "space")
  expect tab.is_visible("Lift the pen")
}

test "Remove point joins a corner's neighbors, or takes an end with its side" {
  tab = open_to_reshape(long_water, "Water")
  expect tab.is_disabled("Remove point")
  draw(tab, [500, 560])
  expect tab.is_disabled("Remove point")
  draw(tab, [100, 10])
  tab.click("Remove point")
  expect on_sheet(tab) == "100,560 1000,560 1000,100" and tab.is_disabled("Remove point")
  tab.click("Undo")
  expect spell(saved_signs(tab)) == long_water and tab.is_disabled("Undo")
  choose_sign(tab, "House")
  tab.click("Use the old picture")
  tab.click("Reshape")
  draw(tab, [200, 440])
  tab.click("Remove point")
  expect on_sheet(tab).starts_with("420,850 200,850 500,150 800,440")
}

test "a point that a dot needs can't be removed" {
  (title, keys, faults) =
    each(("Ox", "space space space", "missed 1 dot"), ("Water", "space", "missed 2 dots"))
  tab = open_to_reshape(tied_house, title)
  press_keys(tab, keys)
  if each(true, false) { tab.click("Remove point") } else { tab.press("delete") }
  expect advice(tab) == "That {faults}, so it went back."
  expect spell(saved_signs(tab)) == tied_house and tab.is_disabled("Undo")
}

test "the keys alone pull out a corner, and put it back in line" {
  tab = open_with(tied_house)
  choose_sign(tab, "Water")
  tab.press_in("Reshape", each("enter", "space"))
  press_keys(tab, "space space right right right right shift+up")
  expect on_sheet(tab) == "100,560 700,550 900,560" and spell(saved_signs(tab)) == tied_house
  tab.press("enter")
  expect spell(saved_signs(tab)).ends_with("water.100.560.700.550.900.560")
  expect advice(tab).starts_with("Your water has 1 corner. Arrows move the point at 700, 550")
  press_keys(tab, each("shift+down enter", "delete", "backspace"))
  expect spell(saved_signs(tab)) == tied_house and tab.count(css(".handle")) == 2
}

test "the keys reach either of two ends at the same place" {
  (key, first, last) = each(("space", "420,950", "420,850"), ("shift+space", "420,850", "420,950"))
  tab = open_tab("/")
  choose_sign(tab, "House")
  tab.click("Use the old picture")
  tab.click("Reshape")
  press_keys(tab, "{key} down down enter")
  expect on_sheet(tab)
    == "{first} 200,850 200,440 500,150 800,440 800,850 580,850 580,630 420,630 {last}"
}

test "Space visits every point and side in turn, but not while one is held" {
  tab = open_to_reshape(tied_house, "Ox")
  round = [
    "point at 170, 140", "side at 335, 500", "point at 500, 860", "side at 665, 500",
    "point at 830, 140",
  ]
  (key, order) = each(("space", round.list()), ("shift+space", round.reversed()))
  for part in order + order {
    tab.press(key)
    expect advice(tab).contains(part)
    expect tab.count(css(".chosen-side")) == if part.starts_with("side") { 1 } else { 0 }
    press_keys(tab, "left {key} right enter")
  }

  expect spell(saved_signs(tab)) == tied_house and tab.is_disabled("Undo")
}

test "a pointer takes over the point that the keys hold, and the keys leave the pointer's alone" {
  tab = open_to_reshape(tied_house, "Water")
  press_keys(tab, "space space up up")
  sweep(tab, [500, 460, 500, 540])
  press_keys(tab, "up space")
  tab.pointer_up()
  expect spell(saved_signs(tab)).ends_with("water.100.560.500.540.900.560")
}

test "once a point is removed, the keys carry on from the side that's left there" {
  tab = open_to_reshape("water.50.400.100.560.500.540.900.560.950.400", "Water")
  (keys, line, side) = each(
    ("space", "100,560 500,540 900,560 950,400", "300, 550"),
    ("space space space space space", "50,400 100,560 900,560 950,400", "500, 560"),
    ("shift+space", "50,400 100,560 500,540 900,560", "700, 550"),
  )
  press_keys(tab, "{keys} delete delete")
  expect on_sheet(tab) == line and advice(tab).contains("the side at {side}")
}

// The mark that the finger lands on is gone as soon as the side is pulled.
test "a finger can pull a side that's already chosen" {
  tab = open_to_reshape(tied_house, "Water")
  press_keys(tab, "space space")
  touch(tab, 700, 560, 1)
  slide(tab, 700, 500, 1)
  slide(tab, 700, 540, 1)
  tab.finger_up(finger: 1)
  expect spell(saved_signs(tab)).ends_with("water.100.560.700.540.900.560")
}
