import test_tabs { css, open_tab }
import ../model
import ../rules/examples

with test_tabs

test "the list has the selected folder's newest changes, and marks the self-approvals" {
  tab = open_tab("/")
  tab.click("Next page")
  tab.click("data/reports")
  changes = model.changes_in(model.sample(), "data/reports")
  expect tab.texts(css(".changes hgroup p"))[0]
    .starts_with("{changes.size} changes in data/reports")
  expect changes[..10].any(change => change.approvers.has(change.author))

  for index, change in changes[..10] {
    reviewers = change.approvers.filter(person => person != change.author).join(" and ")
    badge = if change.approvers.has(change.author) { "own approval ignored" } else { "" }
    expect tab.texts(css(".changes tbody tr:nth-child({index + 1}) td")) == [
      "{change.title} #{change.number}",
      change.author,
      "{reviewers} {badge}".trim(),
      "{change.files.count(file => file.path().starts_with("data/reports/"))}",
      "{change.days_ago}",
    ]
  }
}

test "someone who approved a change twice is named once" {
  row = Row(examples.change("Ana", "Cy Ana Ben Cy", "web/a.ts"), Folder("web"))
  expect row.reviewers == "Cy and Ben"
}
