import random
import test_tabs { BrowserTab, css, open_tab, wait }
import ../helpers { click_on_map, laptop, open_with, phone }
import ../model

with test_tabs

test "a file's match says who can review it, and picking it selects its folder" {
  tab = open_tab("/")

  // Unlike a click on the map, a second pick doesn't undo the first.
  for _ in 0..2 {
    tab.type("Find a file", " TAX.go")
    expect tab.texts(css(".match small")) == ["Idris can review it."]
    tab.press("enter")
    expect tab.texts(css(".selection button")) == ["lantern", "server", "api", "billing"]
  }
}

test "a match says who's away" {
  tab = open_tab("/")
  tab.type("Find a file", "cohorts")
  expect tab.texts(css(".match small")) == ["Nobody can review it. Rosa and Kenji are away."]
}

test "a search that finds nothing says so, and leaves the selection alone" {
  tab = open_tab("/")
  click_on_map(tab, "mobile/ios")
  tab.type("Find a file", "zebra")
  expect tab.is_visible("No file has that in its path.")
  tab.press("enter")
  expect tab.texts(css(".selection button")) == ["lantern", "mobile", "ios"]
}

test "the file that the field suggests is found, even if no change touched it" {
  tab = open_with(model.Choices { seed: 10, absences: [] })
  tab.type("Find a file", "tax.go")
  expect tab.texts(css(".match small")) == ["Nobody knows it well enough, even with everyone in."]
}

fn offered(tab: BrowserTab) -> List<Text> {
  tab.texts(css(".match")).map(text => Text(text.cut(' ').0))
}

fn is_in_sight(tab: BrowserTab, path: Str, window_height: Int) -> Bool {
  found = tab.bounding_box(css(".match", showing: path))
  list = tab.bounding_box(css("[role=listbox]"))
  0.0 <= list.y <= found.y and found.y + found.height <= list.y + list.height <= F64(window_height)
}

test "every match is offered, and a file's own name comes before its folder's" {
  tab = open_tab("/")
  tab.type("Find a file", "orders")
  stems = ["cart", "history", "pricing", "returns", "shipping", "status", "stock"]
  expect offered(tab)
    == ["server/store/schema/orders.sql", "web/app/profile/orders.tsx"]
      + stems.map(stem => "server/api/orders/{stem}.go")
}

test "the arrow keys reach the last of a long list, and bring it into sight" {
  set_time_limit(120s)
  (tab, (width, height)) = (open_tab("/"), each(laptop, phone))
  tab.resize(width, height)
  tab.type("Find a file", ".go")
  expect offered(tab).size == 49
  for _ in 0..48 { tab.press("down") }
  wait(1s)

  last = "server/store/db/transactions.go"
  expect tab.has_text(css("[role=option][aria-selected=true]"), last)
  expect is_in_sight(tab, last, height)
  tab.press("enter")
  expect tab.texts(css(".selection button")) == ["lantern", "server", "store", "db"]
}

// The short pieces match dozens of files, and some of the long ones run from a folder into a name.
test "any piece of a path offers just the files that have it, in the model's order" {
  set_time_limit(120s)
  (tab, paths) = (open_tab("/"), model.search(""))
  var rng = random.new(1), searches: List<Text> = [" ", "/", ".", "Sessions", "profile", "orders/s"]
  for _ in 0..30 {
    (path, size) = (paths[rng.below(paths.size)], rng.between(1, 8))
    start = rng.between(0, path.size - size)
    searches.push(path[start..start + size])
  }

  for typed in searches {
    tab.type("Find a file", typed)
    expect offered(tab) == model.search(typed)
  }
}

test "the wheel scrolls the list, and typing more goes back to its first match" {
  tab = open_tab("/")
  tab.resize(1280, 720)
  tab.type("Find a file", ".g")
  tab.scroll_by(css("[role=listbox]"), 0.0, 5000.0)
  wait(1s)
  expect is_in_sight(tab, "server/store/db/transactions.go", 720)
  tab.press("o")
  wait(1s)
  expect is_in_sight(tab, "server/api/auth/oauth.go", 720)
}
