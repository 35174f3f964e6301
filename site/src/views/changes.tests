import test_tabs { BrowserTab, css, open_tab }
import ../model { Choices }
import ../rules/examples

with test_tabs

// Compares the first page of the list with the model's.
pub fn expect_changes(tab: BrowserTab, choices: Choices) {
  changes = model.changes_in(choices.history(), choices.path)
  place = if choices.path == "" { "the whole repository" } else { choices.path }
  expect tab.texts(css(".changes hgroup p"))[0]
    .starts_with("{changes.size.with_noun("change", "changes")} in {place}.")

  for index, change in changes.first_items(10) {
    reviewers = change.approvers.filter(person => person != change.author).join(" and ")
    badge = if change.approvers.has(change.author) { "own approval ignored" } else { "" }
    expect tab.texts(css(".changes tbody tr:nth-child({index + 1}) td")) == [
      "{change.title} #{change.number}",
      change.author,
      "{reviewers} {badge}".trim(),
      "{change.files.count(file => model.is_in(file, choices.path))}",
      "{change.days_ago}",
    ]
  }
}

test "the list has the selected folder's newest changes, and marks the self-approvals" {
  tab = open_tab("/")
  tab.click("Next page")
  tab.click("data/reports")
  expect_changes(tab, Choices { path: "data/reports" })
  expect tab.count(css(".changes .badge", text: "own approval ignored")) > 0
}

test "someone who approved a change twice is named once" {
  row = Row(examples.change("Ana", "Cy Ana Ben Cy", "web/a.ts"), Folder("web"))
  expect row.reviewers == "Cy and Ben"
}
