import test_tabs { BrowserTab, css, open_tab, wait }
import ./model
import ./sample/invent

with test_tabs

fn absence_count(tab: BrowserTab) -> Int { tab.count(css(".slot[aria-pressed=true]")) }

test "clearing empties every week, and Undo brings back just the schedule" {
  tab = open_tab("/")
  tab.click("Clear all")
  expect absence_count(tab) == 0 and tab.is_disabled("Clear all")
  tab.type("Workload limit", "9")
  tab.click("Undo")
  expect absence_count(tab) == 21
  expect tab.value("Workload limit") == "9"
}

test "Undo is withdrawn once someone is marked away, in this tab or another" {
  tabs = [open_tab("/"), open_tab("/")]
  tabs[0].click("Clear all")
  wait(1s)
  expect tabs[0].is_visible("Undo")
  tabs[each(0, 1)].click("Uma is away")
  wait(1s)
  expect not tabs[0].is_visible("Undo") and absence_count(tabs[0]) == 1
}

test "another team has its own people and vacations, and Undo goes back by one" {
  tab = open_tab("/")
  tab.click("Invent another team")
  tab.click("Invent another team")
  expect tab.texts(css(".pairs thead th")) == invent.history(model.seed + 2).team
  tab.click("Undo")
  tab.reload()
  expect tab.texts(css(".pairs thead th")) == invent.history(model.seed + 1).team
  expect absence_count(tab) == invent.schedule(model.seed + 1).absences.size
}
