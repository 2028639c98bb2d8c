// The buttons that lead back to the sheet.
import test_tabs { BrowserTab, css, wait }
import ./alphabet { Alphabet }
import ./helpers/alphabets { blunt_signs, old_pictures, vee_ox, weak_ox }
import ./helpers/gestures { choose_sign, open_to_reshape, press_keys, send, visit_chapter }
import ./helpers/saves { open_with, saved_signs }
import ./helpers/screen { chosen_sign, on_sheet }
import ./spelling { spell }
import ./things { Thing }

with test_tabs

test "Enter on Redraw leaves a keyboard player on the sheet, with the pen up" {
  tab = open_with(weak_ox)
  send(tab)
  tab.press_in("Redraw the ox", "enter")
  expect tab.is_focused(css("#sheet")) and chosen_sign(tab) == "Ox"
  expect on_sheet(tab) == "170,140 830,140 500,860" and not tab.is_visible("Lift the pen")
  tab.press("space")
  expect on_sheet(tab) == "170,140 170,140" and tab.is_visible("Lift the pen")
}

test "Redraw doesn't end reshaping" {
  tab = open_to_reshape(blunt_signs, "Water")
  send(tab)
  tab.click("Worn house")
  tab.click("Redraw the house")
  expect chosen_sign(tab) == "House" and tab.count(css(".handle")) == 4
  expect tab.is_visible("Done") and tab.is_focused(css("#sheet"))
}

test "Space on Draw next leaves a keyboard player on the sheet, with the pen up" {
  tab = open_with(vee_ox)
  tab.press_in("Draw the house next", "space")
  expect tab.is_focused(css("#sheet")) and chosen_sign(tab) == "House"
  expect on_sheet(tab) == "" and not tab.is_visible("Lift the pen")
}

// A key is held until it repeats, since the sheet may hear the rest of the press.
fn work_button(tab: BrowserTab, label: Str, way: Str) {
  if way == "click" { return tab.click(label) }
  tab.focus(label)
  tab.key_down(way)
  tab.key_repeat(way)
  tab.key_up(way)
}

fn expect_ready_to_draw(tab: BrowserTab, thing: Thing, signs: Alphabet) {
  expect tab.is_focused(css("#sheet")) and chosen_sign(tab) == thing.title
  expect not tab.is_visible("Lift the pen") and saved_signs(tab) == signs

  // The keys draw at once, starting from the first dot.
  press_keys(tab, "space right space")
  dot = thing.dots()[0]
  expect on_sheet(tab) == "{dot.x},{dot.y} {dot.x + 50},{dot.y}"
}

test "however Redraw is worked, for any sign, the keys then draw that sign" {
  (thing, way) = (each(Thing.all), each("enter", "space", "click"))
  signs = old_pictures()
  tab = open_with(spell(signs))
  visit_chapter(tab, "Rome")
  send(tab)
  tab.click("Worn {thing.name}")
  work_button(tab, "Redraw the {thing.name}", way)
  expect_ready_to_draw(tab, thing, signs)
}

test "however Draw next is worked, for any sign, the keys then draw that sign" {
  (thing, way) = (each(Thing.all), each("enter", "space", "click"))
  var signs = old_pictures()
  signs.erase(thing)
  tab = open_with(spell(signs))
  visit_chapter(tab, "Rome")
  choose_sign(tab, if thing == :ox { "House" } else { "Ox" })
  work_button(tab, "Draw the {thing.name} next", way)
  expect_ready_to_draw(tab, thing, signs)
}

test "on a phone, both buttons bring the whole sheet into view, and a tap doesn't draw" {
  set_time_limit(2m)
  (signs, label) = each((weak_ox, "Redraw the ox"), (vee_ox, "Draw the house next"))
  tab = open_with(signs)
  tab.resize(360, 640)
  if signs == weak_ox { send(tab) }
  tab.tap(label)
  wait(1s)
  sheet = tab.bounding_box(css("#sheet"))
  expect -1.0 < sheet.y and sheet.y + sheet.height < 641.0
  expect tab.is_focused(css("#sheet")) and not tab.is_visible("Lift the pen")
}
