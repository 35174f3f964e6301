import test_tabs { css, open_tab, wait }

with test_tabs

test "the page opens on the whole repository" {
  tab = open_tab("/")
  expect tab.texts(css("h1")) == ["Who Can Review This"]
  expect tab.texts(css(".selection button")) == ["lantern"]
}

test "nothing is cut off at the side, on a phone or a laptop" {
  tab = open_tab("/")
  for width in [375, 1280] {
    tab.resize(width, 800)
    wait(1s)
    expect not tab.overflows_horizontally(css("html"))
    expect tab.bounding_box(css(".loads table")).width < tab.bounding_box(css(".loads")).width
  }
}

test "clicking and typing at random breaks nothing" {
  set_time_limit(120s)
  open_tab("/").run_random_steps(60)
}
