// What has to be in sight, as Chromium lays the page out.
import test_tabs { BoundingBox, BrowserTab, css, open_tab, wait }
import ./helpers { click_on_map, entry_count, is_within, on_map, open_with, resize }
import ./model
import ./rules/season { Absence }
import ./sample/invent

with test_tabs

// Both ends of each layout: the phone's, the cards', one column or two, and the loads alone or
// beside the grid.
const edge_widths = [320, 700, 701, 768, 769, 863, 864, 1050, 1051, 1271, 1272, 1920]

// Opens a team with the easiest scoring and a limit of 0, which give the longest sentences and
// figures, and mark everyone as over. All but `present` people are away.
fn open_crowded(seed: Int, present: Int) -> BrowserTab {
  away = invent.history(seed).team[present..]
  absences = away.map(person => Absence { person, week: :jul_26 })
  tab = open_with(model.Choices { seed, absences, half_life: 360, bar: 1, limit: 0 })
  expect tab.count(css(".planner input:checked")) == away.size
  tab
}

// Clicks a folder where it is, without the scrolling that `click` may do first.
fn expect_click_is_answered(tab: BrowserTab, path: Str, width: Int, height: Int) {
  tile = on_map(path)
  tab.hover(tile)
  before = tab.bounding_box(tile)
  tab.pointer_down()
  tab.pointer_up()
  wait(500ms)
  expect tab.bounding_box(tile) == before
  expect tab.texts(css(".selection button")).join("/") == "lantern/{path}"

  window = BoundingBox { x: 0.0, y: 0.0, width: F64(width), height: F64(height) }
  any_popup = css(".toast, [role=tooltip]")
  popups: List<BoundingBox> = if tab.is_visible(any_popup) {
    tab.bounding_boxes(any_popup)
  } else {
    []
  }

  for part in tab.bounding_boxes(css(".selection :is(button, p)")) {
    expect is_within(part, window) and not popups.any(popup => popup.overlaps(part))
  }

  // This step fails if a tile is drawn over the sentence.
  tab.point_at(css(".selection p"), 5.0, 5.0)
}

test "a click's answer is in the window, and the tile stays where it was" {
  set_time_limit(120s)
  (tab, (width, height)) = (open_tab("/"), each((1280, 720), (390, 800)))
  resize(tab, width, height)
  for path in ["server/api/billing", "infra/alerts"] {
    expect_click_is_answered(tab, path, width, height)
    expect tab.texts(css(".selection p")) == ["Idris can review it."]
  }
}

// The page is scrolled to one end before each click, so the folder comes in at the window's edge.
// In the tall window, a folder with few changes could shorten the page and pull the map down.
test "every folder's answer is in sight and the map stays still, however long the answer is" {
  set_time_limit(480s)
  (width, height) = each((320, 568), (800, 390), (1051, 720), (1920, 1400))
  tab = open_crowded(4, 6)
  resize(tab, width, height)
  for index, path in model.parent_paths() + model.paths() {
    tab.scroll_by(css(".masthead h1"), 0.0, if index % 2 == 0 { 10_000.0 } else { -10_000.0 })
    expect_click_is_answered(tab, path, width, height)
  }
}

test "the offer of Undo doesn't cover a click's answer" {
  set_time_limit(120s)
  (tab, (width, height)) = (open_tab("/"), each((1280, 720), (390, 800)))
  resize(tab, width, height)
  for label in each("Clear all", "Fill, Invent another team").split_text(", ") { tab.click(label) }
  for path in ["server/api", "web/kit/theme", "infra/alerts"] {
    expect_click_is_answered(tab, path, width, height)
  }

  expect tab.is_visible("Undo")
}

test "the answer doesn't hide a folder that the keyboard comes to" {
  set_time_limit(120s)
  (tab, (width, height)) = (open_tab("/"), each((1280, 720), (390, 800)))
  resize(tab, width, height)
  tab.focus("Count the plan")
  for _ in 0..37 {
    tab.press("tab")
    expect not tab.bounding_box(css(".treemap :focus > b"))
      .overlaps(tab.bounding_box(css(".selection")))
  }
}

// Here six lessons are usual, so entries are long, and an offer may be for several weeks.
test "the learning plan fits at every layout's ends, with long entries, holds and offers" {
  set_time_limit(240s)
  var choices = model.Choices { bar: 6, limit: 40 }
  choices.fill()
  choices.entries.retain(entry => not entry.path.starts_with("mobile"))
  choices.limit = 18
  tab = open_with(choices)
  expect tab.count(css(".on-hold")) > 0 and tab.count(css(".offer")) > 0
  for width in edge_widths {
    resize(tab, width, 800)
    expect not tab.overflows_horizontally(css("html, #learning-plan :is(li, div, p, h3, small)"))
  }
}

// Each entry also shortens Left uncovered, which is further up the page.
test "the link leads to the learning plan, where a folder stays put as it's edited" {
  set_time_limit(120s)
  (tab, (width, height)) = (open_tab("/"), each((1280, 720), (390, 800)))
  resize(tab, width, height)
  tab.click("Plan the learning")
  wait(1s)
  window = BoundingBox { x: 0.0, y: 0.0, width: F64(width), height: F64(height) }
  heading = css("[aria-label='Plan for data/reports'] h3")
  before = tab.bounding_box(heading)
  expect is_within(before, window)
  for label in ["Add Uma to data/reports", "Remove Uma from data/reports"] {
    tab.click(label)
    wait(500ms)
    expect (tab.bounding_box(heading).y - before.y).abs() < 1.0
  }
}

// The table is just above the plan, and "Several people" takes two lines where "Nobody" took one.
test "the learning plan stays put when an entry makes a row of the changes taller" {
  set_time_limit(120s)
  tab = open_tab("/")
  resize(tab, 1051, 720)
  tab.click("Add Wren to mobile/android")
  tab.hover("Add Uma to mobile/sync")
  (heading, changes) = (css("[aria-label='Plan for mobile/sync'] h3"), css(".changes"))
  (y, height) = (tab.bounding_box(heading).y, tab.bounding_box(changes).height)
  tab.pointer_down()
  tab.pointer_up()
  wait(500ms)
  expect tab.bounding_box(changes).height > height
  expect (tab.bounding_box(heading).y - y).abs() < 1.0
}

test "a double click on Remove takes out just one entry" {
  set_time_limit(120s)
  tab = open_tab("/")
  resize(tab, 1280, 720)
  tab.click("Fill")
  tab.double_click("Remove Oskar from mobile/ios")
  expect entry_count(tab) == 13
}
