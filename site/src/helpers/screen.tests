// What page tests read from the screen.
import test_tabs { BrowserTab, css }

// The points of the first line of ink inside an element.
pub fn ink_in(tab: BrowserTab, selector: Str) -> Text {
  tab.attribute(css("{selector} .line"), "points") else panic("there's no ink in {selector}")
}

// The points of the faint line behind it, which is the copy that the scribe was given.
pub fn ghost_in(tab: BrowserTab, selector: Str) -> Text {
  tab.attribute(css("{selector} .ghost-line"), "points")
    else panic("there's no ghost in {selector}")
}

pub fn on_sheet(tab: BrowserTab) -> Text { ink_in(tab, "#sheet .stroke") }
pub fn advice(tab: BrowserTab) -> Text { tab.texts(css(".advice")).join("") }
pub fn ink_left(tab: BrowserTab) -> Text { tab.texts(css(".ink-well span")).join("") }

// The titles of the chosen tabs on the rack, and in the reader's comparison.
pub fn chosen_sign(tab: BrowserTab) -> Text { chosen_in(tab, ".rack") }
pub fn compared_sign(tab: BrowserTab) -> Text { chosen_in(tab, ".comparison") }

fn chosen_in(tab: BrowserTab, selector: Str) -> Text {
  tab.texts(css("{selector} [aria-selected=true]")).join(" and ")
}

// What's under each name in the timeline, which is a chapter's date until it has a best score.
pub fn chapter_labels(tab: BrowserTab) -> List<Text> { tab.texts(css(".stop small")) }

// The percentage that the reader's comparison gives to one original, whose name is in lower case.
pub data Figure { name: Text, percent: Int }

pub fn figures_on_show(tab: BrowserTab) -> List<Figure> {
  tab.texts(css(".evidence li")).map(line => {
    [title, figure] = line.words().list() else panic("“{line}” isn't a name and a figure")
    percent = figure.replace("%", "").to_int() else panic("“{figure}” isn't a percentage")
    Figure { name: title.lower_ascii(), percent }
  })
}
