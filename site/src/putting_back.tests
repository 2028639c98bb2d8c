// All that can come between taking a point and letting it go.
import test_tabs { BrowserTab, css, open_tab }
import ./helpers/alphabets { tied_house, vee_ox }
import ./helpers/gestures {
  choose_sign, open_to_reshape, point, press_keys, send, sweep, visit_chapter,
}
import ./helpers/saves { saved_signs, store_signs }
import ./helpers/screen { on_sheet }
import ./spelling { spell }

with test_tabs

// The water's first end has been moved once, so there's a step to undo.
const moved_once = tied_house.replace("water.100", "water.50")

fn open_holding(by_pointer: Bool = false) -> BrowserTab {
  tab = open_to_reshape(tied_house, "Water")
  press_keys(tab, "space left enter")
  if by_pointer { sweep(tab, [900, 560, 950, 560]) } else { press_keys(tab, "space space right") }
  expect on_sheet(tab) == "50,560 950,560" and spell(saved_signs(tab)) == moved_once
  tab
}

fn let_go(tab: BrowserTab) { tab.press_in(css("#sheet"), "enter") }

type Interruption = escape | escape_elsewhere | undo_keys | undo | sign | chapter | sending | done

test "a held point that's put back is never saved, and costs no step of Undo" {
  tab = open_holding()
  match each(Interruption.all) {
    :escape => tab.press("escape")
    :escape_elsewhere => tab.press_in("Erase", "escape")
    :undo_keys => tab.press("ctrl+z")
    :undo => tab.click("Undo")
    :sign => for title in ["Ox", "Water"] { choose_sign(tab, title) }
    :chapter => visit_chapter(tab, "Workshop")
    :sending => send(tab)
    :done => for label in ["Done", "Reshape"] { tab.click(label) }
  }

  let_go(tab)
  expect on_sheet(tab) == "50,560 900,560" and spell(saved_signs(tab)) == moved_once
  expect tab.is_visible("Done") and tab.is_disabled("Redo")
  tab.click("Undo")
  expect spell(saved_signs(tab)) == tied_house and tab.is_disabled("Undo")
}

test "the rest of a drag does nothing once its point has been put back" {
  tab = open_holding(by_pointer: true)
  tab.press(each("escape", "ctrl+z"))
  point(tab, 980, 560)
  tab.pointer_up()
  expect on_sheet(tab) == "50,560 900,560" and spell(saved_signs(tab)) == moved_once
}

test "Undo can put a point back with no step to undo, and Redo waits for it" {
  tab = open_holding()
  press_keys(tab, "ctrl+z ctrl+z space right ctrl+shift+z")
  expect on_sheet(tab) == "150,560 900,560" and spell(saved_signs(tab)) == tied_house
  tab.click("Undo")
  expect on_sheet(tab) == "100,560 900,560" and tab.is_disabled("Undo")
  tab.click("Redo")
  expect spell(saved_signs(tab)) == moved_once
}

test "another tab's change to the sign puts the point back, even if this tab was asleep" {
  tab = open_holding()
  theirs = each(tied_house + ".900.100", vee_ox)
  is_heard = each(true, false)
  store_signs(tab, theirs, is_heard: is_heard)
  if is_heard { expect not on_sheet(tab).contains("950") }
  tab.press(each("enter", "delete"))
  expect spell(saved_signs(tab)) == theirs
  expect on_sheet(tab) == if theirs.contains("water") { "100,560 900,560 900,100" } else { "" }
  expect tab.is_visible("Done") == theirs.contains("water")
}

test "two tabs can hold points of different signs at once, and both are kept" {
  (first, second) = (open_holding(), open_tab("/"))
  second.click("Reshape")
  press_keys(second, "space shift+left")
  for tab in each([first, second], [second, first]) { let_go(tab) }
  expect spell(saved_signs(first))
    == moved_once.replace("ox.170", "ox.160").replace("900.560", "950.560")
}

test "a link that another tab takes puts the point back" {
  tab = open_holding()
  open_tab("/?signs=water.900.560.100.560").click("Use these signs")
  let_go(tab)
  expect on_sheet(tab) == "900,560 100,560"
}
