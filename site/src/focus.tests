// The buttons that lead back to the sheet.
import test_tabs { BrowserTab, css }
import ./gestures { on_sheet, open_with, send, weak_ox }

with test_tabs

fn chosen(tab: BrowserTab) -> List<Text> {
  tab.texts(css(".rack [aria-selected=true] .tile-title"))
}

test "Enter on Redraw leaves a keyboard player on the sheet, with the pen up" {
  tab = open_with(weak_ox)
  send(tab)
  tab.press_in("Redraw the ox", "enter")
  expect tab.is_focused(css("#sheet")) and chosen(tab) == ["Ox"]
  expect on_sheet(tab) == "170,140 830,140 500,860" and not tab.is_visible("Lift the pen")
  tab.press("space")
  expect on_sheet(tab) == "170,140 170,140" and tab.is_visible("Lift the pen")
}

test "Space on Draw next leaves a keyboard player on the sheet, with the pen up" {
  tab = open_with("ox.170.140.500.860.830.140")
  tab.press_in("Draw the house next", "space")
  expect tab.is_focused(css("#sheet")) and chosen(tab) == ["House"]
  expect on_sheet(tab) == "" and not tab.is_visible("Lift the pen")
}
