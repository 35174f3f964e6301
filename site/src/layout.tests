// What has to be in sight or stay still as the page is used, with the usual font. A check that
// something fits at every width belongs in test/fit-*.mjs, which can also change the font.
import test_tabs { BoundingBox, BrowserTab, css, open_tab, wait }
import ./helpers { entry_count, is_within, laptop, on_map, open_with, phone, resize, ticked }
import ./model
import ./rules/season { Absence }

with test_tabs

// Clicks a folder where it is, without the scrolling that `click` may do first.
fn expect_click_is_answered(tab: BrowserTab, path: Str, width: Int, height: Int) {
  tile = on_map(path)
  tab.hover(tile)
  before = tab.bounding_box(tile)
  tab.pointer_down()
  tab.pointer_up()
  wait(500ms)
  expect tab.bounding_box(tile) == before
  expect tab.texts(css(".selection button")).join("/") == "lantern/{path}"

  window = BoundingBox { x: 0.0, y: 0.0, width: F64(width), height: F64(height) }
  any_popup = css(".toast, [role=tooltip]")
  popups: List<BoundingBox> = if tab.is_visible(any_popup) {
    tab.bounding_boxes(any_popup)
  } else {
    []
  }

  for part in tab.bounding_boxes(css(".selection :is(button, p)")) {
    expect is_within(part, window) and not popups.any(popup => popup.overlaps(part))
  }

  // This step fails if a tile is drawn over the sentence.
  tab.point_at(css(".selection p"), 5.0, 5.0)
}

test "a click's answer is in the window, and the tile stays where it was" {
  set_time_limit(120s)
  (tab, (width, height)) = (open_tab("/"), each(laptop, phone))
  resize(tab, width, height)
  for path in ["server/api/billing", "infra/alerts"] {
    expect_click_is_answered(tab, path, width, height)
    expect tab.texts(css(".selection p")) == ["Idris can review it."]
  }
}

// The page is scrolled to one end before each click, so the folder comes in at the window's edge.
// In the tall window, a folder with few changes could shorten the page and pull the map down.
test "every folder's answer is in sight and the map stays still, however long the answer is" {
  set_time_limit(480s)
  (width, height) = each((320, 568), (800, 390), (1051, 720), (1920, 1400))

  // With the easiest scoring and half of the team away, an answer has two long lists of names.
  absences = model.sample().team[6..].map(person => Absence { person, week: :jul_26 })
  tab = open_with(model.Choices { absences, half_life: 360, bar: 1, limit: 0 })
  expect ticked(tab).size == 6
  resize(tab, width, height)
  for index, path in model.parent_paths() + model.paths() {
    tab.scroll_by(css(".masthead h1"), 0.0, if index % 2 == 0 { 10_000.0 } else { -10_000.0 })
    expect_click_is_answered(tab, path, width, height)
  }
}

test "the offer of Undo doesn't cover a click's answer" {
  set_time_limit(120s)
  (tab, (width, height)) = (open_tab("/"), each(laptop, phone))
  resize(tab, width, height)
  button = each("Clear all", "Invent another team")

  // The notice is longest when it also counts the entries that were emptied.
  if button == "Invent another team" { tab.click("Fill") }
  tab.click(button)
  for path in ["server/api", "web/kit/theme", "infra/alerts"] {
    expect_click_is_answered(tab, path, width, height)
  }

  expect tab.is_visible("Undo")
}

test "the answer doesn't hide a folder that the keyboard comes to" {
  set_time_limit(120s)
  (tab, (width, height)) = (open_tab("/"), each(laptop, phone))
  resize(tab, width, height)
  tab.focus("Count the plan")
  for _ in model.parent_paths() + model.paths() {
    tab.press("tab")
    expect not tab.bounding_box(css(".treemap :focus > b"))
      .overlaps(tab.bounding_box(css(".selection")))
  }
}

// Each entry also shortens Left uncovered, which is further up the page.
test "the link leads to the learning plan, where a folder stays put as it's edited" {
  set_time_limit(120s)
  (tab, (width, height)) = (open_tab("/"), each(laptop, phone))
  resize(tab, width, height)
  tab.click("Plan the learning")
  wait(1s)
  window = BoundingBox { x: 0.0, y: 0.0, width: F64(width), height: F64(height) }
  heading = css("[aria-label='Plan for data/reports'] h3")
  before = tab.bounding_box(heading)
  expect is_within(before, window)
  for label in ["Add Uma to data/reports", "Remove Uma from data/reports"] {
    tab.click(label)
    wait(500ms)
    expect (tab.bounding_box(heading).y - before.y).abs() < 1.0
  }
}

// The table is just above the plan, and "Several people" takes two lines where "Nobody" took one.
test "the learning plan stays put when an entry makes a row of the changes taller" {
  set_time_limit(120s)
  tab = open_tab("/")
  resize(tab, 1051, 720)
  tab.click("Add Wren to mobile/android")
  tab.hover("Add Uma to mobile/sync")
  (heading, changes) = (css("[aria-label='Plan for mobile/sync'] h3"), css(".changes"))
  (y, height) = (tab.bounding_box(heading).y, tab.bounding_box(changes).height)
  tab.pointer_down()
  tab.pointer_up()
  wait(500ms)
  expect tab.bounding_box(changes).height > height
  expect (tab.bounding_box(heading).y - y).abs() < 1.0
}

test "a double click on Remove takes out just one entry" {
  set_time_limit(120s)
  tab = open_tab("/")
  resize(tab, 1280, 720)
  tab.click("Fill")
  tab.double_click("Remove Oskar from mobile/ios")
  expect entry_count(tab) == 13
}
