// What's saved, how a save opens, and two tabs that save at once.
import test_tabs { css, open_blank_tab, open_tab, wait }
import ./helpers {
  absence_count, entry_count, legend, miss_a_click, open_with, saved_text, set_saved_text,
  shown_team, ticked,
}
import ./model
import ./sample/invent

with test_tabs

// This is written out, so that renaming a field in the code can't change what people have saved.
const full_save = `{"seed":4,"schedule":{"absences":[{"person":"Kenji","week":"aug_2"}]},`
  + `"week":"aug_2","scoring":{"half_life":120,"bar":3},"max_workload":12,`
  + `"entries":[{"person":"Wren","folder":{"names":["mobile","android"]}}],"counts_entries":false}`

test "a save with every choice opens, and is written back in the same words" {
  tab = open_blank_tab()
  set_saved_text(tab, full_save)
  tab.visit("/")
  expect tab.is_visible("Coverage in the week of Aug 2") and legend(tab) == "4 9 5 9"
  expect tab.texts(css(".entry p")) == ["Wren: Jul 5 with Kenji, Jul 12 with Kenji. Ready Jul 19."]
  tab.click("Count the plan")
  expect legend(tab) == "3 10 5 9"
  expect saved_text(tab) == full_save.replace(`"counts_entries":false`, `"counts_entries":true`)
}

test "a save from before the learning plan loads with its choices, and no entries" {
  tab = open_tab("/")
  tab.click("Add Wren to mobile/android")
  absences = `"schedule":{"absences":[{"person":"Uma","week":"aug_2"}]}`
  settings = `"week":"aug_2","scoring":{"half_life":90,"bar":2},"max_workload":9`
  set_saved_text(tab, "\{\"seed\":4,{absences},{settings}}")
  tab.reload()
  expect absence_count(tab) == 1 and tab.is_checked("Uma is away")
  expect tab.value("Workload limit") == "9" and entry_count(tab) == 0
  expect tab.is_checked("Count the plan")
}

test "a save with just a seed and an empty calendar has a first visit's other choices" {
  tab = open_tab("/")
  set_saved_text(tab, `{"seed":6,"schedule":{}}`)
  expect shown_team(tab) == invent.history(6).team
  expect tab.is_visible("Coverage in the week of Jul 26")
  tab.type("Workload limit", "9")
  expect saved_text(tab) == model.Choices { seed: 6, absences: [], limit: 9 }.saved()
}

test "there's another team after any saved seed" {
  saved_seed = each(Int.max_value(), -1)
  tab = open_with(model.Choices { seed: saved_seed, absences: [] })
  expect shown_team(tab) == invent.history(saved_seed).team
  tab.click("Invent another team")
  expect shown_team(tab) != invent.history(saved_seed).team
}

test "a save that can't be read gives way to a first visit" {
  tab = open_tab("/")
  set_saved_text(tab, `{"seed": "soon"}`)
  tab.reload()
  expect ticked(tab) == model.first_away
}

test "a saved setting that's out of range gives way to a first visit" {
  (good, bad) = each(
    (`"half_life":90`, `"half_life":0`),
    (`"bar":2`, `"bar":0`),
    (`"max_workload":9`, `"max_workload":41`),
  )
  tab = open_tab("/")
  tab.type("Workload limit", "9")
  set_saved_text(tab, saved_text(tab).replace(good, bad))
  tab.reload()
  expect tab.value("Workload limit") == "15"
}

test "a square marks its week and turns to it, in other tabs and after a reload too" {
  (tab, other) = (open_tab("/"), open_tab("/"))
  tab.click("Goran is away in the week of Aug 23")
  wait(1s)
  other.click("Kenji is away")
  tab.reload()
  expect tab.attribute("Week of Aug 23", "aria-pressed") == "true"
  expect ticked(tab) == ["Goran", "Kenji"]
}

test "two tabs that take turns without a pause keep each other's changes" {
  tabs = [open_tab("/"), open_tab("/")]
  tabs[0].click("Uma is away")
  tabs[1].type("Workload limit", "9")
  tabs[1].click("Idris is away")
  tabs[0].click("Dalia is away")
  wait(1s)
  for tab in tabs {
    expect absence_count(tab) == 24 and tab.value("Workload limit") == "9"
  }
}

test "two tabs that add an entry at once keep both, or one if it's the same" {
  (label, count) = each(("Add Oskar to mobile/ios", 2), ("Add Wren to mobile/android", 1))
  tab = open_tab("/")
  miss_a_click(tab, label)
  tab.click("Add Wren to mobile/android")
  expect entry_count(tab) == count
  expect saved_text(tab).split_text("android").list().size == 2
}

test "an entry isn't added to a team that its tab missed" {
  tab = open_tab("/")
  miss_a_click(tab, "Invent another team")
  tab.click("Add Wren to mobile/android")
  expect shown_team(tab) == invent.history(model.seed + 1).team
  expect saved_text(tab).contains(`"entries":[]`)
}

test "Fill works from an edit that its tab missed" {
  tab = open_tab("/")
  miss_a_click(tab, "Clear all")
  tab.click("Fill")
  expect tab.texts(css(".entry p")) == ["Oskar: Jul 5 alone. Ready Jul 12."]
}
