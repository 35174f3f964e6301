import test_tabs { BrowserTab, css, open_tab }
import ../helpers { click_on_map }
import ../model { Choices }

with test_tabs

// Compares every count and total, and which columns are gray, with the model's.
pub fn expect_grid(tab: BrowserTab, chosen: Choices) {
  (history, away) = (chosen.history(), chosen.away())
  changes = model.changes_in(history, chosen.path)
  expect tab.texts(css(".pairs thead th")) == history.team
  expect tab.texts(css(".pairs thead .away")) == away
  expect tab.texts(css(".pairs tbody th")) == history.team
  for index, author in history.team {
    written = changes.filter(change => change.author == author)
    counts = history.team.map(reviewer => model.reviews_by(written, reviewer).size)
    shown = tab.texts(css(".pairs tbody tr:nth-child({index + 1}) td"))
    expect shown == counts.map(count => if count == 0 { "" } else { "{count}" })
  }

  for index, reviewer in history.team {
    gray_cells = tab.count(css(".pairs tbody td.away:nth-child({index + 2})"))
    expect gray_cells == if away.has(reviewer) { history.team.size - 1 } else { 0 }
  }

  totals = history.team.map(reviewer => "{model.reviews_by(changes, reviewer).size}")
  expect tab.texts(css(".pairs tfoot td")) == totals
}

test "the grid and its totals are those of the folder that was clicked" {
  path = each("", "web/kit", "data/models")
  tab = open_tab("/")
  if path != "" { click_on_map(tab, path) }
  expect_grid(tab, Choices { path })
}

test "a cell's tip says who reviewed whom" {
  tab = open_tab("/")
  written = model.sample().changes.filter(change => change.author == "Dalia")
  expect tab.attribute(css(".pairs tbody tr:nth-child(1) td:nth-child(3)"), "data-tip")
    == "Emeka reviewed {model.reviews_by(written, "Emeka").size} of Dalia's changes"
}

test "a cell's heat is its share of the largest count" {
  tab = open_tab("/")
  click_on_map(tab, "server/api/auth")
  expect tab.attribute(css(".pairs tbody td", text: "31"), "style") == "--heat: 100;"
  expect tab.attribute(css(".pairs tbody td", text: "5"), "style") == "--heat: 16;"
}
