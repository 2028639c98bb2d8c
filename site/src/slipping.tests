// A press that slips while reshaping. At 1280 by 800, a pixel is 2 units.
import test_tabs { css }
import ./gestures { advice, blunt_signs, draw, open_to_reshape, saved_signs, slide, touch }
import ./spelling { spell }

with test_tabs

test "a press on a side that slips a little only chooses it, and one that goes farther pulls it" {
  tab = open_to_reshape(blunt_signs, "Water")
  if each(true, false) {
    draw(tab, [300, 596, 306, 596])
  } else {
    touch(tab, 300, 596, 1)
    slide(tab, 318, 596, 1)
    tab.finger_up()
  }

  expect spell(saved_signs(tab)) == blunt_signs and tab.is_disabled("Undo")
  expect tab.count(css(".chosen-side")) == 1
  draw(tab, [300, 596, 310, 596])
  expect spell(saved_signs(tab)).ends_with("water.100.560.310.596.900.560")
}

test "a slip on a handle moves nothing, but a drag that comes back as near does" {
  tab = open_to_reshape(blunt_signs, "Water")
  draw(tab, [900, 560, 900, 562])
  expect spell(saved_signs(tab)) == blunt_signs and tab.is_disabled("Undo")
  expect advice(tab).contains("the point at 900, 560")
  draw(tab, [900, 560, 900, 600, 900, 562])
  expect spell(saved_signs(tab)).ends_with("water.100.560.900.562")
}
