// The signs that a link replaces, and the button that brings them back.
import test_tabs { BrowserTab, css, open_tab }
import ./gestures { blunt_signs, choose_sign, draw, open_with, saved_signs, short_snake }
import ./spelling { spell }

with test_tabs

const bring_back = "Bring back my signs"
const other_ox = "ox.170.140.830.140.500.860"
const mixed = "{blunt_signs}_snake{short_snake.cut_text("_snake").1 else ""}"

fn signs(tab: BrowserTab) -> Text { spell(saved_signs(tab)) }

fn take_link(tab: BrowserTab, spelling: Str) {
  tab.visit("/?signs={spelling}")
  tab.click("Use these signs")
}

test "signs that a link replaced in a tab that's gone come back, as one step of Undo" {
  (tab, other) = (open_with(short_snake), open_tab("/"))
  take_link(other, blunt_signs)
  other.close()
  if each(false, true) { tab.reload() }
  expect signs(tab) == mixed and tab.is_visible(bring_back)
  tab.click(bring_back)
  expect signs(tab) == short_snake and not tab.is_visible(bring_back)
  tab.click("Undo")
  expect signs(tab) == mixed and tab.is_visible(bring_back) and tab.is_disabled("Undo")
}

test "a new player has nothing to bring back" {
  tab = open_tab("/")
  take_link(tab, blunt_signs)
  expect signs(tab) == blunt_signs and not tab.is_visible(bring_back)
}

test "a further link leaves the kept signs alone, and a reshaped sign stays" {
  tab = open_with(short_snake)
  for link in [blunt_signs, other_ox] { take_link(tab, link) }
  choose_sign(tab, "Water")
  tab.click("Reshape")
  draw(tab, [900, 560, 900, 540])
  tab.reload()
  tab.click(bring_back)
  expect signs(tab) == short_snake.replace("water.900.560.100.560", "water.100.560.900.540")
}
