import test_tabs { BrowserTab, css, open_tab, wait }
import ./helpers {
  absence_count, entry_count, miss_a_click, open_with, saved_text, set_saved_text, shown_team,
  undo_notices,
}
import ./model
import ./sample/invent

with test_tabs

test "clearing empties every week, and Undo brings back just the schedule" {
  tab = open_tab("/")
  tab.click("Clear all")
  expect absence_count(tab) == 0 and tab.is_disabled("Clear all")
  tab.type("Workload limit", "9")
  tab.click("Undo")
  expect absence_count(tab) == 21
  expect tab.value("Workload limit") == "9"
}

test "Undo is withdrawn once someone is marked away, in this tab or another" {
  tabs = [open_tab("/"), open_tab("/")]
  tabs[0].click("Clear all")
  wait(1s)
  expect tabs[0].is_visible("Undo")
  tabs[each(0, 1)].click("Uma is away")
  wait(1s)
  expect not tabs[0].is_visible("Undo") and absence_count(tabs[0]) == 1
}

test "Undo outlasts a look at another week in another tab" {
  (tab, other) = (open_tab("/"), open_tab("/"))
  tab.click("Clear all")
  other.click("Week of Jul 5")
  wait(1s)
  tab.click("Undo")
  expect absence_count(tab) == 21
}

test "Clear all can be undone in a tab that missed an edit" {
  tab = open_tab("/")
  miss_a_click(tab, "Uma is away")
  tab.click("Clear all")
  wait(1s)
  tab.click("Undo")
  expect absence_count(tab) == 22 and tab.is_checked("Uma is away")
}

test "Undo doesn't erase an edit that its tab missed" {
  tab = open_tab("/")
  tab.click("Clear all")
  miss_a_click(tab, "Uma is away")
  tab.click("Undo")
  expect absence_count(tab) == 1 and tab.is_checked("Uma is away")
  expect tab.is_visible("Nothing was undone, since another tab has changed the calendar.")
}

test "Undo is offered for ten seconds" {
  tab = open_tab("/")
  tab.click("Clear all")
  wait(9s)
  expect tab.is_visible("Undo")
  wait(2s)
  expect not tab.is_visible("Undo") and absence_count(tab) == 0
}

test "a saved setting that's out of range gives way to the first plan" {
  (good, bad) = each(
    (`"half_life":90`, `"half_life":0`),
    (`"bar":2`, `"bar":0`),
    (`"max_workload":9`, `"max_workload":41`),
  )
  tab = open_tab("/")
  tab.type("Workload limit", "9")
  set_saved_text(tab, saved_text(tab).replace(good, bad))
  tab.reload()
  expect tab.value("Workload limit") == "15"
}

test "two tabs that take turns without a pause keep each other's changes" {
  tabs = [open_tab("/"), open_tab("/")]
  tabs[0].click("Uma is away")
  tabs[1].type("Workload limit", "9")
  tabs[1].click("Idris is away")
  tabs[0].click("Dalia is away")
  wait(1s)
  for tab in tabs {
    expect absence_count(tab) == 24 and tab.value("Workload limit") == "9"
  }
}

test "another team has its own people and vacations, and Undo goes back by one" {
  set_time_limit(120s)
  tab = open_tab("/")
  tab.click("Invent another team")
  tab.click("Invent another team")
  expect shown_team(tab) == invent.history(model.seed + 2).team
  tab.click("Undo")
  tab.reload()
  expect shown_team(tab) == invent.history(model.seed + 1).team
  expect absence_count(tab) == invent.schedule(model.seed + 1).absences.size
}

test "a double click on Invent another team doesn't lose the calendar" {
  set_time_limit(120s)
  tab = open_tab("/")
  tab.click("Uma is away")
  tab.double_click("Invent another team")
  for _ in 0..2 {
    wait(1s)
    tab.click("Undo")
  }

  expect shown_team(tab) == model.sample().team
  expect absence_count(tab) == 22 and tab.is_checked("Uma is away")
}

test "there's another team after any saved seed" {
  saved_seed = each(Int.max_value(), -1)
  tab = open_with(model.Choices { seed: saved_seed, absences: [] })
  expect shown_team(tab) == invent.history(saved_seed).team
  tab.click("Invent another team")
  expect shown_team(tab) != invent.history(saved_seed).team
}

test "a save from before the learning plan loads with its choices, and no entries" {
  tab = open_tab("/")
  tab.click("Add Wren to mobile/android")
  calendar = `"schedule":{"absences":[{"person":"Uma","week":"aug_2"}]}`
  settings = `"week":"aug_2","scoring":{"half_life":90,"bar":2},"max_workload":9`
  set_saved_text(tab, "\{\"seed\":4,{calendar},{settings}}")
  tab.reload()
  expect absence_count(tab) == 1 and tab.is_checked("Uma is away")
  expect tab.value("Workload limit") == "9" and entry_count(tab) == 0
  expect tab.is_checked("Count the plan")
}

test "adding or removing an entry ends an offer of Undo, in this tab or another" {
  set_time_limit(120s)
  tabs = [open_tab("/"), open_tab("/")]
  tabs[0].click("Add Wren to mobile/android")
  tabs[0].click("Clear all")
  wait(1s)
  expect tabs[0].is_visible("Undo") and entry_count(tabs[0]) == 1
  tabs[each(0, 1)].click(each("Add Oskar to mobile/ios", "Remove Wren from mobile/android"))
  wait(1s)
  expect not tabs[0].is_visible("Undo")
}

test "Undo doesn't erase an entry that its tab missed" {
  tab = open_tab("/")
  tab.click("Clear all")
  miss_a_click(tab, "Add Oskar to mobile/ios")
  tab.click("Undo")
  expect absence_count(tab) == 0 and entry_count(tab) == 1
  expect tab.is_visible("Nothing was undone, since another tab has changed the learning plan.")
}

test "two tabs that add an entry at once keep both, or one if it's the same" {
  (label, count) = each(("Add Oskar to mobile/ios", 2), ("Add Wren to mobile/android", 1))
  tab = open_tab("/")
  miss_a_click(tab, label)
  tab.click("Add Wren to mobile/android")
  expect entry_count(tab) == count
  expect saved_text(tab).split_text("android").list().size == 2
}

test "an entry isn't added to a team that its tab missed" {
  tab = open_tab("/")
  miss_a_click(tab, "Invent another team")
  tab.click("Add Wren to mobile/android")
  expect shown_team(tab) == invent.history(model.seed + 1).team
  expect saved_text(tab).contains(`"entries":[]`)
}

test "Fill works from an edit that its tab missed" {
  tab = open_tab("/")
  miss_a_click(tab, "Clear all")
  tab.click("Fill")
  expect tab.texts(css(".entry p")) == ["Oskar: Jul 5 alone. Ready Jul 12."]
}

test "Undo goes back through Empty and Clear all, and only a Fill that adds something ends it" {
  set_time_limit(120s)
  tab = open_tab("/")
  for label in ["Fill", "Clear all", "Fill", "Empty", "Undo", "Undo", "Empty"] {
    tab.click(label)
    wait(1s)
  }

  expect absence_count(tab) == 21 and entry_count(tab) == 0
  expect tab.is_visible("The learning plan is empty.") and tab.is_visible("Undo")
  tab.click("Fill")
  wait(1s)
  expect entry_count(tab) == 14 and not tab.is_visible("Undo")
}

fn notice_after(tab: BrowserTab, label: Str) -> List<Text> {
  tab.click(label)
  wait(1s)
  undo_notices(tab)
}

test "Invent another team says that it emptied the plan, and says so again after an Undo" {
  set_time_limit(120s)
  tab = open_tab("/")
  tab.click("Fill")
  emptied = "Here's another team. The learning plan of 14 entries was emptied."
  expect notice_after(tab, "Invent another team") == [emptied]
  expect notice_after(tab, "Invent another team") == ["Here's another team."]
  expect notice_after(tab, "Undo") == [emptied]
  expect notice_after(tab, "Undo").is_empty()
  expect shown_team(tab) == model.sample().team and entry_count(tab) == 14
}

test "Invent another team counts an entry that's on hold, even if storage is full" {
  set_time_limit(120s)
  tab = open_tab("/")
  tab.click("Add Wren to mobile/android")
  tab.type("Workload limit", "0")
  expect tab.count(css(".on-hold")) == 1
  tab.set_storage_full(each(false, true))
  expect notice_after(tab, "Invent another team")
    == ["Here's another team. The learning plan of 1 entry was emptied."]
}

test "Invent another team doesn't mention a plan that had no entries" {
  expect notice_after(open_tab("/"), "Invent another team") == ["Here's another team."]
}

test "a save with just a seed and an empty calendar has a first visit's other choices" {
  tab = open_tab("/")
  set_saved_text(tab, `{"seed":6,"schedule":{}}`)
  expect shown_team(tab) == invent.history(6).team
  expect tab.is_visible("Coverage in the week of Jul 26")
  tab.type("Workload limit", "9")
  expect saved_text(tab) == model.Choices { seed: 6, absences: [], limit: 9 }.saved()
}
