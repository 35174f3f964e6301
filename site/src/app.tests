import test_tabs { css, open_tab }
import ./helpers { click_on_map }

with test_tabs

test "the page opens on the whole repository" {
  tab = open_tab("/")
  expect tab.texts(css("h1")) == ["Who Can Review This"]
  expect tab.texts(css(".selection button")) == ["lantern"]
}

test "README.md's example works as shown" {
  (tab, answer) = (open_tab("/"), css(".selection p"))
  expect tab.is_visible("Coverage in the week of Jul 26") and tab.is_visible("6 Uncovered")
  tab.click("Idris is away")
  expect tab.is_visible("10 Uncovered") and tab.count(css(".gaps li")) == 10

  click_on_map(tab, "server/api/billing")
  expect tab.texts(answer) == ["Nobody can review it. Idris is away."]
  expect tab.texts(css(".gaps .selected .learner b")) == ["Emeka"]

  tab.click("Plan the learning")
  tab.click("Add Emeka to server/api/billing")
  expect tab.texts(css(".entry p")) == ["Emeka: Jul 5 with Idris, Jul 19 with Idris. Ready Jul 26."]
  expect tab.is_visible("9 Uncovered")
  expect tab.texts(answer) == ["Emeka can review it. Idris is away."]
}

test "clicking and typing at random breaks nothing" {
  set_time_limit(120s)
  open_tab("/").run_random_steps(60)
}
