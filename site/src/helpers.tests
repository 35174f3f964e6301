// The steps and questions that several files' page tests share.
import test_tabs { BoundingBox, BrowserTab, css, open_tab, wait }
import ./model { Choices }

const storage_key = "plan"

// The width and the height of two usual windows.
pub const laptop = (1280, 720)
pub const phone = (390, 800)

// Opens the page with these choices saved. The selected folder is never saved, so `path` is
// ignored.
pub fn open_with(choices: Choices) -> BrowserTab {
  tab = open_tab("/")
  set_saved_text(tab, choices.saved())
  tab
}

// The page hears this as another tab's save. A tab that the browser has frozen doesn't hear it.
pub fn set_saved_text(tab: BrowserTab, text: Str, is_heard: Bool = true) {
  tab.store(:local, storage_key, text, is_heard: is_heard)
}

pub fn saved_text(tab: BrowserTab) -> Text {
  tab.stored(:local, storage_key) else panic("nothing has been saved")
}

// Another tab clicks the button and saves, and this tab doesn't hear of it.
pub fn miss_a_click(tab: BrowserTab, label: Str) {
  other = open_tab("/", browser: "other")
  other.store(:local, storage_key, tab.stored(:local, storage_key))
  other.click(label)
  set_saved_text(tab, saved_text(other), is_heard: false)
}

// A folder's tile, or a parent's heading.
pub fn on_map(path: Str) -> Text { css(".treemap [aria-label='{path}']") }

pub fn click_on_map(tab: BrowserTab, path: Str) { tab.click(on_map(path)) }

// Opens Scoring, moves the sliders that are named, and closes it again.
pub fn set_scoring(tab: BrowserTab, half_life: Int? = none, bar: Int? = none) {
  tab.click("Scoring")
  if half_life is some(days) { tab.type("Half-life", "{days}") }
  if bar is some(needed) { tab.type("Familiarity needed", "{needed}") }
  tab.press("escape")
}

// The map takes a moment to hear of the new size.
pub fn resize(tab: BrowserTab, width: Int, height: Int) {
  tab.resize(width, height)
  wait(100ms)
}

pub fn shown_team(tab: BrowserTab) -> List<Text> { tab.texts(css(".pairs thead th")) }

// Those who are ticked as away, of a first visit's team.
pub fn ticked(tab: BrowserTab) -> List<Text> {
  model.sample().team.filter(person => tab.is_checked("{person} is away"))
}

// Each week's count of uncovered folders, from the bars above the calendar.
pub fn bars(tab: BrowserTab) -> Text { tab.texts(css(".week b")).join(" ") }

pub fn absence_count(tab: BrowserTab) -> Int { tab.count(css(".slot[aria-pressed=true]")) }

pub fn entry_count(tab: BrowserTab) -> Int { tab.count(css(".entry")) }

// The legend's counts, from "Uncovered" to "Three or more".
pub fn legend(tab: BrowserTab) -> Text { tab.texts(css(".legend b")).join(" ") }

// The words of each notice that offers Undo.
pub fn undo_notices(tab: BrowserTab) -> List<Text> {
  tab.texts(css(".toast")).filter_map(text => Text(try text.strip_suffix(" Undo ×")))
}

pub fn is_within(inner: BoundingBox, outer: BoundingBox) -> Bool {
  outer.x <= inner.x
    and inner.x + inner.width <= outer.x + outer.width
    and outer.y <= inner.y
    and inner.y + inner.height <= outer.y + outer.height
}
