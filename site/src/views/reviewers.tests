import test_tabs { BrowserTab, css, open_tab }
import ../model

with test_tabs

fn cells(tab: BrowserTab, column_number: Int) -> List<Text> {
  tab.texts(css(".loads tbody td:nth-child({column_number})"))
}

test "the loads are those of the folder that was clicked" {
  path = each("", "server", "data/models", "mobile/ios")
  tab = open_tab("/")
  if path != "" { tab.click(css(".treemap [aria-label='{path}']")) }

  history = model.sample()
  changes = model.changes_in(history, path)
  var people = history.team.filter(person => not model.reviews_by(changes, person).is_empty())
  people.sort_by(person => -model.points(model.reviews_by(changes, person)))
  expect cells(tab, 1) == people.map(it => if model.first_away.has(it) { "{it} away" } else { it })
  expect tab.count(css(".loads .expert")) == model.experts(history, path).size

  scale = max(2000, model.points(model.reviews_by(changes, people[0])))
  for index, person in people {
    given = model.reviews_by(changes, person)
    (points, load) = (model.points(given), model.workload(history, person))
    row = ".loads tbody tr:nth-child({index + 1})"
    expect tab.texts(css("{row} td"))[1..] == [
      "{points / 1000}.{points / 100 % 10}",
      "{given.size}",
      "{given.count(review => review.days_ago <= 29)}",
      if load > 15 { "over {load}" } else { "{load}" },
    ]
    expect tab.attribute(css("{row} .fill"), "style") == "width: {100 * points / scale}%;"
    expect tab.attribute(css("{row} .line"), "style") == "left: {200_000 / scale}%;"
  }
}

test "someone who's exactly at the limit isn't marked as over it" {
  tab = open_tab("/")
  tab.type("Workload limit", "19")
  expect cells(tab, 5).filter(text => text.starts_with("over")) == ["over 20"]
}

test "the headline gives the busiest reviewer's share" {
  tab = open_tab("/")
  tab.click("server/api/auth")
  expect cells(tab, 3) == ["49", "3", "1"]
  expect tab.texts(css(".concentration")) == ["92% of the year's 53 reviews came from Rosa."]
}

test "the familiarities, and who reaches the line, follow the scoring" {
  tab = open_tab("/")
  tab.click("data/models")
  tab.click("Scoring")
  tab.type("Half-life", "60")
  tab.type("Familiarity needed", "6")
  changes = model.changes_in(model.sample(), "data/models")
  scores = model.sample().team.map(it => model.points(model.reviews_by(changes, it), half_life: 60))
  best = scores.max() else 0
  expect cells(tab, 2)[0] == "{best / 1000}.{best / 100 % 10}"
  expect tab.count(css(".loads .expert")) == scores.count(points => points >= 6000)
}
