import test_tabs { css, open_tab }
import ../helpers { legend }
import ../model { Choices }
import ./map { expect_map }

with test_tabs

test "the map follows the scoring, which is kept after a reload" {
  set_time_limit(120s)
  tab = open_tab("/")
  tab.click("Scoring")
  tab.type("Half-life", "180")
  expect tab.attribute(css(".fade rect[x='180']"), "height") == "50"
  expect_map(tab, Choices { half_life: 180 })
  tab.type("Familiarity needed", "5")
  expect_map(tab, Choices { half_life: 180, bar: 5 })
  tab.reload()
  expect_map(tab, Choices { half_life: 180, bar: 5 })
}

test "the half-life runs from 30 days to 360 in steps of 30, and the familiarity needed up to 8" {
  set_time_limit(120s)
  (tab, settings) = (open_tab("/"), css(".stack .slider b"))
  tab.click("Scoring")
  tab.press_in("Half-life", "end")
  expect tab.texts(settings) == ["360 days", "2"] and legend(tab) == "4 8 10 5"
  tab.press("home")
  expect tab.texts(settings) == ["30 days", "2"] and legend(tab) == "11 13 2 1"
  tab.press("right")
  expect tab.texts(settings) == ["60 days", "2"]
  tab.press_in("Familiarity needed", "end")
  expect tab.texts(settings) == ["60 days", "8"] and legend(tab) == "25 1 1 0"
}
