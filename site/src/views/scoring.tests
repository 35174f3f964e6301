import test_tabs { css, open_tab }
import ../model { Choices }
import ./map { expect_map }

with test_tabs

test "the map follows the scoring, which is kept after a reload" {
  set_time_limit(120s)
  tab = open_tab("/")
  tab.click("Scoring")
  tab.type("Half-life", "180")
  expect tab.attribute(css(".fade rect[x='180']"), "height") == "50"
  expect_map(tab, Choices { half_life: 180 })
  tab.type("Familiarity needed", "5")
  expect_map(tab, Choices { half_life: 180, bar: 5 })
  tab.reload()
  expect_map(tab, Choices { half_life: 180, bar: 5 })
}
