// The signs that a link replaces, and the button that brings them back.
import random
import test_tabs { BrowserTab, css, open_tab, role }
import ./alphabet { Alphabet }
import ./helpers/alphabets {
  blunt_signs, busiest_alphabet, old_pictures, other_ox, short_snake, sturdy_signs,
}
import ./helpers/gestures { choose_sign, draw, press_keys, send, take_link, visit_chapter }
import ./helpers/saves { open_with, saved_signs, store_signs }
import ./helpers/screen { advice, chapter_labels, on_sheet }
import ./spelling { read_alphabet, spell }
import ./things { Thing }

with test_tabs

const bring_back = "Bring back my signs"
const mixed = "{blunt_signs}_snake{short_snake.cut_text("_snake").1 else ""}"

fn signs(tab: BrowserTab) -> Text { spell(saved_signs(tab)) }

test "signs that a link replaced in a tab that's gone come back, as one step of Undo" {
  (tab, other) = (open_with(short_snake), open_tab("/"))
  take_link(other, blunt_signs)
  other.close()
  if each(false, true) { tab.reload() }
  expect signs(tab) == mixed and tab.is_visible(bring_back)
  tab.click(bring_back)
  expect signs(tab) == short_snake and not tab.is_visible(bring_back)
  tab.click("Undo")
  expect signs(tab) == mixed and tab.is_visible(bring_back) and tab.is_disabled("Undo")
}

test "a new player has nothing to bring back" {
  tab = open_tab("/")
  take_link(tab, blunt_signs)
  expect signs(tab) == blunt_signs and not tab.is_visible(bring_back)
}

test "a further link leaves the kept signs alone, and a reshaped sign stays" {
  tab = open_with(short_snake)
  for link in [blunt_signs, other_ox] { take_link(tab, link) }
  choose_sign(tab, "Water")
  tab.click("Reshape")
  draw(tab, [900, 560, 900, 540])
  tab.reload()
  tab.click(bring_back)
  expect signs(tab) == short_snake.replace("water.900.560.100.560", "water.100.560.900.540")
}

test "the link's dialog says that the signs can be brought back, to a player who has some" {
  tab = open_tab("/?signs={blunt_signs}")
  expect not tab.has_text(role(:dialog), "brought back")
  tab.click("Use these signs")
  tab.visit("/?signs={other_ox}")
  expect tab.has_text(role(:dialog), "Your own signs can be brought back")
}

test "a link's sign isn't made the player's own by an attempt that changes nothing" {
  tab = open_with(short_snake)
  take_link(tab, blunt_signs)
  choose_sign(tab, "Water")
  tab.press_in(css("#sheet"), "space")
  press_keys(tab, "right space enter")
  expect advice(tab).ends_with("Your earlier sign is kept.")
  tab.click("Reshape")
  press_keys(tab, "space delete up enter up escape space right enter")
  expect advice(tab).contains("the side at")
  tab.click(bring_back)
  expect signs(tab) == short_snake
}

test "the button drops a held point or an unfinished line, and leaves the keys able to undo" {
  tab = open_with(short_snake)
  take_link(tab, other_ox)
  choose_sign(tab, "Water")
  if each(true, false) { tab.click("Reshape") } else { tab.focus(css("#sheet")) }
  press_keys(tab, "space right")
  tab.press_in(bring_back, "enter")
  expect tab.is_focused(css("#sheet")) and on_sheet(tab) == "900,560 100,560"
  tab.press("enter")
  expect signs(tab) == short_snake
  tab.press("ctrl+z")
  expect signs(tab).starts_with(other_ox) and tab.is_visible(bring_back)
}

test "a tab that was asleep doesn't bring a sign back over newer work" {
  tab = open_with(short_snake)
  take_link(tab, blunt_signs)
  newer = "{other_ox}_water.100.560.900.560_kept-water.900.560.100.560"
  store_signs(tab, newer, is_heard: false)
  tab.click(bring_back)
  expect signs(tab) == "{other_ox}_water.900.560.100.560"
}

test "a link that can't be saved loses nothing, before a reload or after" {
  tab = open_with(short_snake)
  tab.visit("/?signs={blunt_signs}")
  tab.set_storage_full(true)
  tab.click("Use these signs")
  expect on_sheet(tab) == "170,140 400,860 600,860 830,140"
  if each(true, false) { tab.click(bring_back) } else { tab.reload() }
  expect on_sheet(tab) == "500,860 170,140 830,140" and signs(tab) == short_snake
}

test "a kept sign that misses a dot isn't offered, and doesn't spoil another" {
  bad_save = "{blunt_signs}_kept-ox.170.140.830.140"
  tab = open_with(bad_save)
  expect not tab.is_visible(bring_back)
  store_signs(tab, "{bad_save}_kept-water.900.560.100.560")
  tab.reload()
  tab.click(bring_back)
  expect signs(tab) == blunt_signs.replace("water.100.560.900.560", "water.900.560.100.560")
}

test "a link can't carry a kept sign" {
  tab = open_tab("/?signs=kept-water.900.560.100.560")
  expect tab.is_visible("But none of its signs can be read. The link may have been cut short.")
}

test "the results and the best follow a sign that's brought back, and Undo names it from afar" {
  tab = open_with(sturdy_signs)
  take_link(tab, "snake.300.200.130.270.870.730.500.520.600.400.300.600")
  visit_chapter(tab, "Rome")
  send(tab)
  expect tab.texts(css(".score b")) == ["6 of 8"]
  tab.click(bring_back)
  expect tab.texts(css(".score b")) == ["8 of 8"] and chapter_labels(tab)[4] == "Best 8 of 8"
  visit_chapter(tab, "Sinai")
  expect not tab.is_visible(bring_back)
  tab.click("Undo")
  expect tab.is_visible("That changed your snake, which this chapter doesn't use.")
  expect tab.is_visible(bring_back)
}

test "Share leaves out the kept signs" {
  tab = open_with(short_snake)
  take_link(tab, blunt_signs)
  tab.click("Share")
  expect (tab.copied() else "").ends_with("?signs={mixed}")
}

test "signs with the most corners that their ink allows come back" {
  set_time_limit(2m)
  own = spell(busiest_alphabet())
  tab = open_with(own)
  take_link(tab, short_snake)
  tab.reload()
  tab.click(bring_back)
  expect signs(tab) == own
}

// What the player would say: what's on show, which signs are theirs, and which of those are away.
data Memory { shown: Alphabet, mine: Alphabet, away: Set<Thing> }

fn Memory.take_link(edit self, link: Alphabet) {
  for thing, sign in link.signs {
    if not @mine.signs.has(thing) { expect @mine.set(thing, sign) }
    if @mine.signs.get(thing) != sign { @away.add(thing) }
    expect @shown.set(thing, sign)
  }
}

fn Memory.make_own(edit self, thing: Thing, from: Alphabet) {
  @away.swap_remove(thing)
  if from.signs.get(thing) is some(sign) {
    expect @shown.set(thing, sign) and @mine.set(thing, sign)
  } else {
    @shown.erase(thing)
    @mine.erase(thing)
  }
}

type Step = link | redraw | reshape | erase | bring_back

// Links come up most, and often carry a sign that the player already has, or once had.
const steps: List<Step> = [:link, :link, :link, :redraw, :reshape, :erase, :bring_back]

test "whatever is done in whichever tab, the button gives back just the player's own signs" {
  set_time_limit(2m)
  var rng = random.new(each(0..8))
  sources = [read_alphabet(short_snake), read_alphabet(blunt_signs), old_pictures()]
  things = [Thing.ox, :house, :water]
  tabs = [open_with(short_snake), open_tab("/")]
  var memory = Memory { shown: sources[0], mine: sources[0], away: Set() }
  for _ in 0..12 {
    (tab, thing, before) = (tabs[rng.below(2)], things[rng.below(3)], copy memory)
    choose_sign(tab, thing.title)
    match steps[rng.below(steps.size)] {
      :link => {
        var link = copy sources[rng.below(3)]
        link.erase(thing)
        take_link(tab, spell(link))
        memory.take_link(link)
      }
      :redraw => {
        tab.click("Use the old picture")
        memory.make_own(thing, sources[2])
      }
      :reshape if tab.is_enabled("Reshape") => {
        tab.click("Reshape")
        press_keys(tab, "space shift+up enter")
        tab.click("Done")
        if saved_signs(tab) != memory.shown { memory.make_own(thing, saved_signs(tab)) }
      }
      :erase if tab.is_enabled("Erase") => {
        tab.click("Erase")
        memory.make_own(thing, Alphabet())
      }
      :bring_back if not memory.away.is_empty() => {
        tab.click(bring_back)
        memory = Memory { shown: memory.mine, mine: memory.mine, away: Set() }
      }
      else => tab.reload()
    }

    if memory != before {
      tab.click("Undo")
      expect_as_remembered(tabs, before)
      tab.click("Redo")
    }

    expect_as_remembered(tabs, memory)
  }

  for tab in tabs { tab.close() }
  last = open_tab("/")
  if not memory.away.is_empty() { last.click(bring_back) }
  expect saved_signs(last) == memory.mine
}

fn expect_as_remembered(tabs: [BrowserTab], memory: Memory) {
  for tab in tabs {
    expect saved_signs(tab) == memory.shown
    expect tab.is_visible(bring_back) == not memory.away.is_empty()
  }
}
