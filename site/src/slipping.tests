// A press that slips while reshaping. At 1280 by 800, a pixel is 2 units.
import random
import test_tabs { css }
import ./helpers/alphabets { blunt_signs }
import ./helpers/gestures { draw, open_to_reshape, slide, touch }
import ./helpers/saves { saved_signs }
import ./helpers/screen { advice, on_sheet }
import ./spelling { spell }

with test_tabs

test "a press on a side that slips a little only chooses it, and one that goes farther pulls it" {
  tab = open_to_reshape(blunt_signs, "Water")
  if each(true, false) {
    draw(tab, [300, 596, 306, 596])
  } else {
    touch(tab, 300, 596, 1)
    slide(tab, 318, 596, 1)
    tab.finger_up()
  }

  expect spell(saved_signs(tab)) == blunt_signs and tab.is_disabled("Undo")
  expect tab.count(css(".chosen-side")) == 1
  draw(tab, [300, 596, 310, 596])
  expect spell(saved_signs(tab)).ends_with("water.100.560.310.596.900.560")
}

test "a slip on a handle moves nothing, but a drag that comes back as near does" {
  tab = open_to_reshape(blunt_signs, "Water")
  draw(tab, [900, 560, 900, 562])
  expect spell(saved_signs(tab)) == blunt_signs and tab.is_disabled("Undo")
  expect advice(tab).contains("the point at 900, 560")
  draw(tab, [900, 560, 900, 600, 900, 562])
  expect spell(saved_signs(tab)).ends_with("water.100.560.900.562")
}

// The sheet is 500 pixels wide in one window and 336 in the other, and the limits are in pixels.
test "a point follows the pointer from the time that it's been far enough away, and not before" {
  set_time_limit(2m)
  (is_finger, limit) = each((false, 4), (true, 10))
  (width, height) = each((1280, 800), (360, 740))
  var rng = random.new(width + limit)
  tab = open_to_reshape(blunt_signs, "Water")
  tab.resize(width, height)
  sheet = css("#sheet")
  unit = 1000.0 / tab.bounding_box(sheet).width

  // The first paths end just on the limit or just within it. The rest wander around it.
  edges: List<List<(Int, Int)>> = [[(limit, 0)], [(limit - 1, 0)], [(1, -limit), (1, 1)], [(3, 3)]]
  wandering = List.filled_by(6, _ => {
    List.filled_by(3, _ => (rng.below(2 * limit) - limit, rng.below(2 * limit) - limit + 1))
  })

  for path in edges + wandering {
    is_end = rng.below(2) == 0
    (x, y) = (if is_end { 875.0 } else { 250.0 }, 562.5)
    if is_finger { tab.finger_down(sheet, x, y) } else { tab.point_at(sheet, x, y) }
    if not is_finger { tab.pointer_down() }
    var has_left = false
    for (across, down) in path {
      (to_x, to_y) = (x + F64(across) * unit, y + F64(down) * unit)
      if is_finger { tab.finger_move(sheet, to_x, to_y) } else { tab.point_at(sheet, to_x, to_y) }
      has_left = has_left or across * across + down * down >= limit * limit
      expect (on_sheet(tab) != "100,560 900,560") == (has_left and (across, down) != (0, 0))
    }

    held = on_sheet(tab)
    if is_finger { tab.finger_up() } else { tab.pointer_up() }
    expect on_sheet(tab) == held and tab.is_enabled("Undo") == (held != "100,560 900,560")
    if tab.is_enabled("Undo") { tab.click("Undo") }
  }
}
