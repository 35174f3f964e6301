import test_tabs { BrowserTab, css, open_tab }
import ../helpers { bars, click_on_map, entry_count, legend, open_with, set_scoring }
import ../model { Choices }

with test_tabs

const no_offer = "Nobody else can cover it in time and within the limit."

fn row_texts(tab: BrowserTab, path: Str, part: Str) -> List<Text> {
  tab.texts(css("[aria-label='Plan for {path}'] {part}"))
}

fn entries_in(tab: BrowserTab, path: Str) -> List<Text> { row_texts(tab, path, ".entry p") }

fn offered(tab: BrowserTab, path: Str) -> List<Text> { row_texts(tab, path, ".offer b") }

fn answer(tab: BrowserTab) -> Text { tab.texts(css(".selection p")).join("") }

fn wrens_load(tab: BrowserTab) -> List<Text> {
  names = tab.texts(css(".loads tbody .name"))
  row = 1 + (names.find("Wren") else panic("Wren has a row"))
  tab.texts(css(".loads tbody tr:nth-child({row}) td"))
}

// Compares every row of the panel, and its tally, with the model's.
pub fn expect_learning_plan(tab: BrowserTab, chosen: Choices) {
  listed = chosen.learning_plan()
  expect tab.texts(css(".agendas h3")) == listed.map(row => row.path)
  for row in listed {
    weeks = if row.open.is_empty() { "No open week" } else { "Open {model.names(row.open)}" }
    expect row_texts(tab, row.path, ".open") == [weeks]
    expect entries_in(tab, row.path) == row.entries
    expect row_texts(tab, row.path, ".on-hold:has(.badge) p")
      == row.entries.filter(text => not text.contains(". Ready "))
    expect offered(tab, row.path) == row.offers.map(it => it.person)
    expect row_texts(tab, row.path, ".offer p")
      == row.offers.map(it => "Covers {model.names(it.weeks)}")
    expect row_texts(tab, row.path, ".offer small") == row.offers.map(
      it => "{it.lessons.with_noun("lesson", "lessons")}, planned workload {it.workload}"
    )
    expect row_texts(tab, row.path, ".no-offer").has(no_offer)
      == (row.offers.is_empty() and not row.open.is_empty())
  }

  held = listed.sum(row => row.entries.count(text => not text.contains(". Ready ")))
  open = listed.count(row => not row.open.is_empty())
  var tally = chosen.entries.size.with_noun("entry", "entries")
  if held > 0 { tally.add(", {held} on hold") }
  tally.add(match open {
    0 => ". Every folder has a reviewer all season."
    1 => ". 1 folder has open weeks."
    else => ". {open} folders have open weeks."
  })

  expect tab.texts(css(".tally")) == [tally]
}

test "a first visit lists the folders with open weeks, and their offers, whichever week is showing" {
  tab = open_tab("/")
  tab.click(each("Week of Jul 26", "Week of Aug 23"))
  paths = tab.texts(css(".agendas h3"))
  expect paths.size == 14 and paths[0] == "data/reports" and paths[13] == "web/app/catalog"
  expect row_texts(tab, "mobile/android", ".open") == ["Open Jul 26 and Aug 2"]
  expect offered(tab, "mobile/android") == ["Wren", "Zofia", "Mateo", "Uma", "Oskar"]
  expect row_texts(tab, "mobile/android", ".offer p")
    == ["Jul 26 and Aug 2", "Aug 2", "Jul 26", "Jul 26", "Jul 26"].map(weeks => "Covers {weeks}")
  expect row_texts(tab, "mobile/android", ".offer small")[0] == "2 lessons, planned workload 11"
  expect offered(tab, "server/api/billing") == ["Priya", "Emeka", "Mateo", "Uma"]
  expect row_texts(tab, "server/api/billing", ".offer small")[0].starts_with("1 lesson,")
  expect row_texts(tab, "server/store/cache", "p") == ["Open Jul 12", no_offer]
}

test "entries name their teachers, or are learned alone, until they aren't needed" {
  tab = open_tab("/")
  tab.click("Add Emeka to data/reports")
  expect entries_in(tab, "data/reports")
    == ["Emeka: Jul 5 with Rosa, Jul 19 with Kenji. Ready Jul 26."]
  tab.click("Add Oskar to mobile/ios")
  expect entries_in(tab, "mobile/ios") == ["Oskar: Jul 5 alone. Ready Jul 12."]
  expect row_texts(tab, "mobile/ios", ".open") == ["Open Jul 5, Aug 2 and Aug 9"]
  expect offered(tab, "mobile/ios") == ["Zofia", "Wren", "Goran"]
  set_scoring(tab, bar: 1)
  expect entries_in(tab, "mobile/ios") == ["Oskar: Can already review it."]
}

test "the panel agrees with the model, for any team, calendar and entries" {
  set_time_limit(120s)
  chosen = model.drawn_choices(each(1..=4))
  expect_learning_plan(open_with(chosen), chosen)
}

test "with nothing open and no entries, the panel says so" {
  chosen = Choices { absences: [], bar: 1 }
  tab = open_with(chosen)
  expect tab.texts(css(".tally")) == ["0 entries. Every folder has a reviewer all season."]
  expect_learning_plan(tab, chosen)
}

test "the keyboard keeps its place when its button goes" {
  tab = open_tab("/")
  for label in ["Add Wren to mobile/android", "Remove Wren from mobile/android"] {
    tab.press_in(label, "enter")
    expect not tab.is_visible(label)
    expect tab.is_focused(css("[aria-label='Plan for mobile/android']"))
  }
}

fn copied_lines(tab: BrowserTab) -> List<Text> {
  tab.click("Copy plan")
  (tab.copied() else panic("nothing was copied")).split('\n').list().map(line => Text(line))
}

test "Fill takes each folder's first offers, a second adds nothing, and the plan can be copied" {
  tab = open_tab("/")
  expect tab.is_disabled("Empty") and tab.is_disabled("Copy plan")
  for _ in 0..2 {
    tab.click("Fill")
    expect entry_count(tab) == 14 and tab.count(css(".offer")) == 0
  }

  expect entries_in(tab, "mobile/ios").map(text => Text(text.cut(':').0)) == ["Oskar", "Zofia"]
  expect entries_in(tab, "server/store/cache").is_empty()
  expect bars(tab) == "1 1 0 0 0 0 0 0" and legend(tab) == "0 13 9 5"
  lines = copied_lines(tab)
  expect lines.size == 14
  expect lines[0] == "- [ ] `data/reports`: Uma: Jul 5 with Rosa, Jul 12 with Rosa. Ready Jul 19."
  expect lines[13]
    == "- [ ] `web/app/catalog`: Dalia: Jul 5 with Mateo, Jul 26 with Mateo. Ready Aug 2."
}

test "Fill keeps the entries that were there, and the copy has the oldest first, held or not" {
  set_time_limit(120s)
  var chosen = model.drawn_choices(each(5, 6))
  tab = open_with(chosen)
  expect tab.count(css(".on-hold")) > 0
  tab.click("Fill")
  chosen.fill()
  expect_learning_plan(tab, chosen)
  expect copied_lines(tab)
    == chosen.studies(chosen.history()).map(it => "- [ ] `{it.path}`: {it.text}")
}

const first_bars = "1 2 2 6 6 6 4 1"
const wrens_entry = "Wren: Jul 5 with Kenji, Jul 12 with Kenji. Ready Jul 19."

test "a learner counts on the map from the week when they're ready, while the switch is on" {
  set_time_limit(120s)
  tab = open_tab("/")
  expect bars(tab) == first_bars
  tab.click("Add Wren to mobile/android")
  expect entries_in(tab, "mobile/android") == [wrens_entry] and bars(tab) == "1 2 2 5 5 6 4 1"
  click_on_map(tab, "mobile/android")
  expect answer(tab) == "Wren can review it. Kenji is away."
  expect tab.texts(css(".tile .mark-ready")) == ["Wren"]
  for (week, expected) in [
    ("Jul 12", "Kenji can review it."),
    ("Jul 19", "Kenji and Wren can review it."),
    ("Aug 9", "Kenji can review it. Wren is away."),
  ] {
    tab.click("Week of {week}")
    expect answer(tab) == expected
    tab.type("Find a file", "widgets.kt")
    expect tab.texts(css(".match small")) == [expected]
    tab.press("enter")
  }

  expect wrens_load(tab)[1] == "0.9" and wrens_load(tab)[4] == "9"
  expect tab.count(css(".loads .can-review")) == 1

  tab.click("Count the plan")
  expect bars(tab) == first_bars and answer(tab) == "Kenji can review it."
  tab.reload()
  expect bars(tab) == first_bars and not tab.is_checked("Count the plan")
  expect row_texts(tab, "mobile/android", "p") == ["No open week", wrens_entry]
}

test "an entry follows the calendar, goes on hold, and comes back" {
  tab = open_tab("/")
  tab.click("Add Wren to mobile/android")
  tab.click("Kenji is away in the week of Jul 12")
  expect entries_in(tab, "mobile/android")
    == ["Wren: Jul 5 with Kenji, Jul 19 with Kenji. Ready Jul 26."]
  expect not tab.is_visible("On hold")
  tab.click("Kenji is away in the week of Jul 19")
  expect entries_in(tab, "mobile/android") == ["Wren: Can't be ready by Aug 23."]
  expect tab.is_visible("On hold") and bars(tab) == "1 5 6 6 6 6 4 1"
  for week in ["Jul 12", "Jul 19"] { tab.click("Kenji is away in the week of {week}") }
  expect entries_in(tab, "mobile/android") == [wrens_entry]
}

test "a lower limit holds the newer entry, until the older one is removed" {
  tab = open_tab("/")
  for path in ["mobile/android", "mobile/sync"] { tab.click("Add Wren to {path}") }
  tab.type("Workload limit", "13")
  expect bars(tab) == "1 2 2 4 4 6 4 1" and offered(tab, "data/reports") == ["Uma", "Emeka"]
  tab.type("Workload limit", "12")
  expect entries_in(tab, "mobile/sync") == ["Wren: Over the workload limit."]
  expect bars(tab) == "1 2 2 5 5 6 4 1"
  tab.click("Remove Wren from mobile/android")
  expect entries_in(tab, "mobile/sync") == [wrens_entry]
}

test "a learner of every folder in a parent is named for it, but not counted in its loads" {
  tab = open_tab("/")
  for name in ["android", "sync", "ios"] { tab.click("Add Wren to mobile/{name}") }
  click_on_map(tab, "mobile")
  expect answer(tab) == "Wren can review all of it. Uncovered inside: 0 of 3 folders."
  expect wrens_load(tab)[2] == "0 of 3"
  tab.click("Week of Jul 12")
  expect answer(tab) == "No one person can review all of it. Uncovered inside: 1 of 3 folders."
}

test "pointing at a learner picks out the folders that they're ready for" {
  tab = open_tab("/")
  tab.click("Add Wren to mobile/android")
  for (week, faded) in [("Jul 12", 1), ("Jul 19", 0)] {
    tab.click("Week of {week}")
    tab.hover(css(".calendar label", showing: "Wren"))
    expect tab.count(css(".faded[aria-label='mobile/android']")) == faded
  }
}
