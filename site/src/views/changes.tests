import test_tabs { BrowserTab, css, open_tab }
import ../helpers { click_on_map, set_scoring }
import ../model { Choices }
import ../rules/examples
import ../rules/season { Week }

with test_tabs

fn sentence(tab: BrowserTab) -> Text { tab.texts(css(".stuck-count")).join("") }

// Compares the first page of the list with the model's.
pub fn expect_changes(tab: BrowserTab, chosen: Choices) {
  changes = model.changes_in(chosen.history(), chosen.path)
  place = if chosen.path == "" { "the whole repository" } else { chosen.path }
  expect tab.texts(css(".changes hgroup p"))[0]
    .starts_with("{changes.size.with_noun("change", "changes")} in {place}.")

  could_review = chosen.could_review()
  stuck = could_review.count(text => text == "Nobody")
  number = if stuck == 0 { "none" } else { stuck.with_commas() }
  expect sentence(tab) == "In the week of {chosen.week.label()}, {number} of these would be stuck."
  expect tab.texts(css(".changes .stuck.level-uncovered"))
    == could_review.first_items(10).filter(text => text == "Nobody")

  for index, change in changes.first_items(10) {
    reviewed_by = change.approvers.filter(person => person != change.author).join(" and ")
    badge = if change.approvers.has(change.author) { "own approval ignored" } else { "" }
    expect tab.texts(css(".changes tbody tr:nth-child({index + 1}) td")) == [
      "{change.title} #{change.number}",
      change.author,
      "{reviewed_by} {badge}".trim(),
      could_review[index],
      "{change.files.count(file => model.is_in(file, chosen.path))}",
      "{change.days_ago}",
    ]
  }
}

test "the list has the selected folder's newest changes, and marks the self-approvals" {
  tab = open_tab("/")
  tab.click("Next page")
  click_on_map(tab, "data/reports")
  expect_changes(tab, Choices { path: "data/reports" })
  expect tab.count(css(".changes .badge", text: "own approval ignored")) > 0
}

test "someone who approved a change twice is named once" {
  row = Row(examples.change("Ana", "Cy Ana Ben Cy", "web/a.ts"), Folder("web"), :nobody)
  expect row.reviewed_by == "Cy and Ben"
}

// Shows 100 rows at a time, to reach the older changes.
fn open_folder(tab: BrowserTab, path: Str) {
  click_on_map(tab, path)
  tab.type("Rows per page", "100")
}

fn column_texts(tab: BrowserTab, position: Int) -> List<Text> {
  tab.texts(css(".changes tbody td:nth-child({position})"))
}

fn row_of(tab: BrowserTab, number: Int) -> Int {
  row = column_texts(tab, 1).find_where(title => title.ends_with("#{number}"))
  row else panic("#{number} isn't on this page")
}

fn cell_of(tab: BrowserTab, number: Int, position: Int) -> Text {
  column_texts(tab, position)[row_of(tab, number)]
}

fn could_review(tab: BrowserTab, number: Int) -> Text { cell_of(tab, number, 4) }

fn files_tip(tab: BrowserTab, number: Int) -> Text? {
  tab.attribute(css(".changes tbody tr:nth-child({row_of(tab, number) + 1}) .files"), "data-tip")
}

test "Files here and its tip have just the change's files in the selected folder" {
  tab = open_tab("/")
  android = "mobile/android/login.kt, mobile/android/profile.kt"
  sync = "mobile/sync/offline.kt, mobile/sync/conflicts.kt, mobile/sync/journal.kt"
  expect cell_of(tab, 1398, 5) == "5" and files_tip(tab, 1398) == "{android}, {sync}"
  click_on_map(tab, "mobile/android")
  expect cell_of(tab, 1398, 5) == "2" and files_tip(tab, 1398) == android
}

test "Could review comes after Reviewed by, and follows the week" {
  (tab, numbers) = (open_tab("/"), [1400, 1399, 1398, 1394, 1392])
  expect tab.texts(css(".changes th"))
    == ["Change", "Author", "Reviewed by", "Could review", "Files here", "Days ago"]
  expect numbers.map(number => could_review(tab, number))
    == ["Idris and Uma", "Nobody", "Nobody", "Idris", "Emeka and Idris"]
  tab.click("Week of Aug 9")
  expect numbers.map(number => could_review(tab, number))
    == ["Nobody", "Priya", "Kenji", "Nobody", "Emeka, Priya and Rosa"]
}

test "Could review follows the calendar and the scoring, but not the workload limit" {
  set_time_limit(120s)
  tab = open_tab("/")
  tab.click("Idris is away")
  expect could_review(tab, 1400) == "Uma" and could_review(tab, 1394) == "Nobody"
  tab.click("Idris is away")
  tab.type("Workload limit", "0")
  expect could_review(tab, 1400) == "Idris and Uma" and could_review(tab, 1394) == "Idris"
  set_scoring(tab, bar: 1)
  expect could_review(tab, 1399) == "Oskar"
}

test "a covered folder's changes can be stuck on another folder that they touch" {
  set_time_limit(120s)
  tab = open_tab("/")
  open_folder(tab, "data/pipelines")
  expect sentence(tab) == "In the week of Jul 26, 9 of these would be stuck."
  expect tab.count(css(".level-uncovered[aria-label='data/pipelines']")) == 0
  expect tab.count(css(".level-uncovered[aria-label='data/reports']")) == 1
  expect could_review(tab, 1202) == "Nobody"
  tab.click("Week of Aug 2")
  expect could_review(tab, 1202) == "Several people"
  tab.click("Week of Jul 5")
  expect could_review(tab, 1202) == "Kenji"
  expect sentence(tab) == "In the week of Jul 5, none of these would be stuck."
}

test "an uncovered folder's changes are all stuck, and some still are once it's covered" {
  set_time_limit(120s)
  tab = open_tab("/")
  click_on_map(tab, "mobile/android")
  expect sentence(tab) == "In the week of Jul 26, 47 of these would be stuck."
  tab.click("Week of Jul 5")
  expect could_review(tab, 1382) == "Kenji" and could_review(tab, 1364) == "Nobody"
}

test "a learner could review once they're ready, but didn't review it" {
  set_time_limit(120s)
  tab = open_tab("/")
  tab.click("Add Wren to mobile/android")
  click_on_map(tab, "mobile/android")
  expect could_review(tab, 1382) == "Wren" and could_review(tab, 1398) == "Nobody"
  tab.click("Week of Jul 12")
  expect could_review(tab, 1382) == "Kenji"
  tab.click("Week of Jul 19")
  expect could_review(tab, 1382) == "Kenji and Wren" and cell_of(tab, 1382, 3) == "Kenji"
}

test "two learners could review a change between them, while the plan is counted" {
  set_time_limit(120s)
  tab = open_tab("/")
  tab.click("Add Wren to mobile/android")
  tab.click("Add Uma to mobile/sync")
  expect could_review(tab, 1398) == "Several people"
  tab.click("Count the plan")
  expect could_review(tab, 1398) == "Nobody"
}

test "the table stays on its page, and the sentence counts every page" {
  set_time_limit(120s)
  tab = open_tab("/")
  tab.click("Next page")
  titles = column_texts(tab, 1)
  expect could_review(tab, 1389) == "Nobody"
  tab.click("Week of Jul 19")
  expect column_texts(tab, 1) == titles and could_review(tab, 1389) == "Kenji"
  tab.click("Week of Jul 26")
  for person in model.sample().team {
    if not model.first_away.has(person) { tab.click("{person} is away") }
  }

  expect sentence(tab) == "In the week of Jul 26, 1,400 of these would be stuck."
  expect column_texts(tab, 1) == titles
}

test "the only reviewer who's in can't review their own change, though the folder is covered" {
  set_time_limit(120s)
  tab = open_tab("/")
  open_folder(tab, "server/api/billing")
  expect tab.texts(css(".selection p")) == ["Idris can review it."]
  authors = column_texts(tab, 2)
  expect authors.has("Idris") and column_texts(tab, 4).has("Idris")
  for index, text in column_texts(tab, 4) {
    if authors[index] == "Idris" { expect text == "Nobody" }
  }
}

test "Could review sorts by its text, and sorts again on the same page when the week changes" {
  set_time_limit(120s)
  tab = open_tab("/")
  click_on_map(tab, "data/pipelines")
  tab.click(css(".changes th:nth-child(4) button"))
  tab.click("Next page")
  for week in [Week.jul_26, :aug_2] {
    tab.click("Week of {week.label()}")
    texts = Choices { path: "data/pipelines", week }.could_review().sorted()
    expect column_texts(tab, 4) == texts[10..20]
  }

  tab.type("Rows per page", "100")
  tab.click(css(".changes th:nth-child(4) button"))
  texts = Choices { path: "data/pipelines", week: :aug_2 }.could_review().sorted()
  expect texts.has("Several people") and column_texts(tab, 4) == texts.reversed().first_items(100)
}
