import test_tabs { css, open_tab }

with test_tabs

test "the page opens on the whole repository" {
  tab = open_tab("/")
  expect tab.texts(css("h1")) == ["Who Can Review This"]
  expect tab.texts(css(".selection button")) == ["lantern"]
}
