import test_tabs { css, open_tab }

with test_tabs

test "the page opens on the whole repository" {
  tab = open_tab("/")
  expect tab.texts(css("h1")) == ["Who Can Review This"]
  expect tab.texts(css(".selection button")) == ["lantern"]
}

test "clicking and typing at random breaks nothing" {
  set_time_limit(120s)
  open_tab("/").run_random_steps(60)
}
