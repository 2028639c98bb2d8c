// Links: copying one, and opening one. bringing_back.tests has the signs that they replace.
import random
import test_tabs { css, open_tab, role }
import ./helpers/alphabets {
  blunt_signs, busiest_alphabet, old_pictures, other_ox, simple_signs, sturdy_alphabet,
  sturdy_signs,
}
import ./helpers/gestures { choose_sign, send, take_link, visit_chapter }
import ./helpers/saves { open_with, saved_signs }
import ./helpers/screen { ink_in, on_sheet }
import ./spelling { spell }
import ./things { Thing }

with test_tabs

test "a friend who opens the link gets the same signs" {
  tab = open_with(simple_signs)
  tab.click("Share")
  link = tab.copied() else panic("nothing was copied")
  expect link.starts_with("http") and link.ends_with("/?signs={simple_signs}")

  friend = open_tab("/?signs={simple_signs}", browser: "friend")
  expect friend.texts(css(".specimen li")) == ["Ox", "House", "Water"]
  expect ink_in(friend, ".specimen li:nth-child(3)") == "100,560 900,560"
  friend.click("Use these signs")
  friend.reload()
  expect on_sheet(friend) == "170,140 500,860 830,140" and friend.count(css(".specimen")) == 0
}

test "a link leaves the player's signs alone unless it's accepted, and that can be undone" {
  tab = open_with(simple_signs)
  tab.visit("/?signs={other_ox}")
  expect tab.is_visible("It would replace your ox.")
  tab.click("No thanks")
  expect on_sheet(tab) == "170,140 500,860 830,140"
  take_link(tab, other_ox)
  expect on_sheet(tab) == "170,140 830,140 500,860"
  tab.click("Undo")
  expect on_sheet(tab) == "170,140 500,860 830,140" and tab.is_enabled("Send it to the reader")
}

test "Escape turns a link down, and takes its signs out of the address" {
  tab = open_with(sturdy_signs)
  tab.visit("/?signs={blunt_signs}")
  expect tab.count(role(:dialog)) == 1 and tab.address().contains("signs")
  tab.press("escape")
  expect tab.count(role(:dialog)) == 0 and not tab.address().contains("signs")
  expect spell(saved_signs(tab)) == sturdy_signs and not tab.is_visible("Bring back my signs")
}

test "a link that's been cut short doesn't erase the signs that it has lost" {
  tab = open_with(simple_signs)
  take_link(tab, "{other_ox}_house.200.850.5")
  tab.reload()
  choose_sign(tab, "Water")
  expect on_sheet(tab) == "100,560 900,560"
}

test "a link that's cut inside its last sign shows the shorter sign, and asks first" {
  tab = open_with(simple_signs)
  whole = "/?signs=water.100.560.900.560.900.200"
  tab.visit(whole.first_bytes(whole.size - 1))
  expect ink_in(tab, ".specimen li") == "100,560 900,560 900,20"
  expect tab.is_visible("It would replace your water.") and spell(saved_signs(tab)) == simple_signs
}

test "a link that's accepted changes the signs that it carries, and no others" {
  var rng = random.new(each(0..6))
  var own = sturdy_alphabet()
  var offered = old_pictures()
  for thing in Thing.all {
    if rng.below(3) == 0 { own.erase(thing) }
    if rng.below(2) == 0 and offered.signs.size > 1 { offered.erase(thing) }
  }

  tab = open_with(spell(own))
  take_link(tab, spell(offered))
  for thing in Thing.all {
    source = if offered.signs.has(thing) { offered } else { own }
    expect saved_signs(tab).signs.get(thing) == source.signs.get(thing)
  }
}

test "a link can't bring in a sign that skips its dots" {
  tab = open_tab("/?signs=ox.0.0.1000.0")
  expect tab.is_visible("But none of its signs can be read. The link may have been cut short.")
  tab.click("Close")
  expect on_sheet(tab) == "" and tab.is_disabled("Share")
}

test "undoing a link doesn't turn to a sign that the chapter lacks" {
  tab = open_with(simple_signs)
  tab.visit("/?signs={simple_signs}_snake.130.270.500.520.870.730")
  expect tab.is_visible("It would replace your ox, house and water.")
  tab.click("Use these signs")
  tab.click("Undo")
  expect on_sheet(tab) == "170,140 500,860 830,140"
}

test "a link with the most corners that its ink allows can be played" {
  set_time_limit(2m)
  tab = open_tab("/?signs={spell(busiest_alphabet())}")
  tab.click("Use these signs")
  visit_chapter(tab, "Rome")
  send(tab)
  expect tab.texts(css("[id^=copy-hand] small"))[..2] == ["2,455 corners", "1 corner"]
  expect tab.count(css(".word")) == 8
}
