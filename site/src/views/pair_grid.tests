import test_tabs { css, open_tab }
import ../model

with test_tabs

test "the grid and its totals are those of the folder that was clicked" {
  path = each("", "web/kit", "data/models")
  tab = open_tab("/")
  if path != "" { tab.click(css(".treemap [aria-label='{path}']")) }

  history = model.sample()
  changes = model.changes_in(history, path)
  expect tab.texts(css(".pairs thead th")) == history.team
  expect tab.texts(css(".pairs thead .away")) == model.first_away
  expect tab.texts(css(".pairs tbody th")) == history.team
  for index, author in history.team {
    written = changes.filter(change => change.author == author)
    counts = history.team.map(reviewer => model.reviews_by(written, reviewer).size)
    shown = tab.texts(css(".pairs tbody tr:nth-child({index + 1}) td"))
    expect shown == counts.map(count => if count == 0 { "" } else { "{count}" })
  }

  totals = history.team.map(reviewer => "{model.reviews_by(changes, reviewer).size}")
  expect tab.texts(css(".pairs tfoot td")) == totals
}

test "a cell's heat is its share of the largest count" {
  tab = open_tab("/")
  tab.click("server/api/auth")
  expect tab.attribute(css(".pairs tbody td", text: "31"), "style") == "--heat: 100;"
  expect tab.attribute(css(".pairs tbody td", text: "5"), "style") == "--heat: 16;"
}
