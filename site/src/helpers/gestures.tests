// What page tests do as a player would. Places are x, y, x, y and so on, in the sheet's units.
import test_tabs { BrowserTab, css, open_tab, wait }
import ./saves { open_with }

pub fn point(tab: BrowserTab, x: Int, y: Int) { tab.point_at(css("#sheet"), F64(x), F64(y)) }

pub fn touch(tab: BrowserTab, x: Int, y: Int, finger: Int) {
  tab.finger_down(css("#sheet"), F64(x), F64(y), finger: finger)
}

pub fn slide(tab: BrowserTab, x: Int, y: Int, finger: Int) {
  tab.finger_move(css("#sheet"), F64(x), F64(y), finger: finger)
}

// Presses and drags, but doesn't let go.
pub fn sweep(tab: BrowserTab, places: [Int]) {
  point(tab, places[0], places[1])
  tab.pointer_down()
  for i in 2..places.size by 2 { point(tab, places[i], places[i + 1]) }
}

pub fn draw(tab: BrowserTab, places: [Int]) {
  sweep(tab, places)
  tab.pointer_up()
}

// Presses each of these keys, which have spaces between them.
pub fn press_keys(tab: BrowserTab, keys: Str) {
  for key in keys.words() { tab.press(key) }
}

pub fn tap_out(tab: BrowserTab, places: [Int]) {
  for place in places.chunks(2) { draw(tab, place) }
}

pub fn choose_sign(tab: BrowserTab, title: Str) { tab.click(css(".tile-title", text: title)) }

// Opens the page with an alphabet, and begins to reshape one of its signs.
pub fn open_to_reshape(spelling: Str, title: Str) -> BrowserTab {
  tab = open_with(spelling)
  choose_sign(tab, title)
  tab.click("Reshape")
  tab
}

pub fn visit_chapter(tab: BrowserTab, place: Str) { tab.click(css(".stop b", text: place)) }

pub fn send(tab: BrowserTab) {
  tab.click("Send it to the reader")
  wait(10s)
}

pub fn open_desk() -> BrowserTab {
  tab = open_tab("/")
  tab.resize(1280, 1000)
  tab
}

pub fn take_link(tab: BrowserTab, spelling: Str) {
  tab.visit("/?signs={spelling}")
  tab.click("Use these signs")
}

pub fn dismiss_first_hires(tab: BrowserTab) {
  for name in ["Ani", "Baruch", "Cassia", "Dudu"] { tab.click("Dismiss {name}") }
}
