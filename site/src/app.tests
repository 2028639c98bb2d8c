import test_tabs { css }
import ./helpers/alphabets { old_pictures, simple_signs }
import ./helpers/gestures { send, visit_chapter }
import ./helpers/saves { open_with }
import ./spelling { spell }

with test_tabs

test "the longest chapter fits a phone, with its last copies in view" {
  set_time_limit(2m)
  tab = open_with(spell(old_pictures()))
  visit_chapter(tab, "Rome")
  tab.resize(390, 800)
  send(tab)
  expect not tab.overflows_horizontally(css("html"))
  expect not tab.overflows_horizontally(css(".timeline"))
  last_copy = tab.bounding_box(css("#copy-hand-6"))
  expect last_copy.x + last_copy.width <= 390.0
}

test "no run of clicks breaks the page" {
  set_time_limit(2m)
  open_with(simple_signs).run_random_steps(120)
}
