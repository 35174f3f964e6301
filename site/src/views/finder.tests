import test_tabs { css, open_tab }

with test_tabs

test "a file's match says who can review it, and picking it selects its folder" {
  tab = open_tab("/")

  // Unlike a click on the map, a second pick doesn't undo the first.
  for _ in 0..2 {
    tab.type("Find a file", " TAX.go")
    expect tab.texts(css(".match small")) == ["Idris can review it."]
    tab.press("enter")
    expect tab.texts(css(".selection button")) == ["lantern", "server", "api", "billing"]
  }
}

test "a match says who's away" {
  tab = open_tab("/")
  tab.type("Find a file", "cohorts")
  expect tab.texts(css(".match small")) == ["Nobody can review it. Rosa and Kenji are away."]
}

test "a search that finds nothing says so, and leaves the selection alone" {
  tab = open_tab("/")
  tab.click("mobile/ios")
  tab.type("Find a file", "zebra")
  expect tab.is_visible("No file has that in its path.")
  tab.press("enter")
  expect tab.texts(css(".selection button")) == ["lantern", "mobile", "ios"]
}

test "the file that the field suggests is found, even if no change touched it" {
  tab = open_tab("/")
  tab.store(:local, "plan", `{"seed":10,"schedule":{}}`)
  tab.type("Find a file", "tax.go")
  expect tab.texts(css(".match small")) == ["Nobody knows it well enough, even with everyone in."]
}
