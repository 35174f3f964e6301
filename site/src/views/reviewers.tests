import test_tabs { BrowserTab, css, open_tab }
import ../model { Choices }
import ../rules/reviews { Change }

with test_tabs

fn cells(tab: BrowserTab, column_number: Int) -> List<Text> {
  tab.texts(css(".loads tbody td:nth-child({column_number})"))
}

// Compares every row, and the headline, with the model's.
pub fn expect_loads(tab: BrowserTab, choices: Choices) {
  (history, away, half_life) = (choices.history(), choices.away(), choices.half_life)
  changes = model.changes_in(history, choices.path)
  var people = history.team.filter(person => not model.reviews_by(changes, person).is_empty())
  expect tab.texts(css(".concentration")).first() == headline(changes, people)

  people.sort_by(person => -model.points(model.reviews_by(changes, person), half_life: half_life))
  expect cells(tab, 1) == people.map(it => if away.has(it) { "{it} away" } else { it })

  scores = people.map(it => model.points(model.reviews_by(changes, it), half_life: half_life))
  needed = choices.bar * 1000
  has_line = model.paths().has(choices.path)
  expect tab.has_text(css(".loads .note"), "Whoever reaches the line") == has_line
  for index, person in people {
    given = model.reviews_by(changes, person)
    (points, load) = (scores[index], model.workload(history, person))
    scale = if has_line { max(needed, scores[0]) } else { scores[0] }
    row = ".loads tbody tr:nth-child({index + 1})"
    expect tab.texts(css("{row} td"))[1..] == [
      "{points / 1000}.{points / 100 % 10}",
      "{given.size}",
      "{given.count(review => review.days_ago <= 29)}",
      if load > choices.limit { "over {load}" } else { "{load}" },
    ]
    expect (tab.count(css("{row} .expert")) == 1) == (has_line and points >= needed)
    expect tab.attribute(css("{row} .fill"), "style") == "width: {100 * points / scale}%;"
    if has_line {
      expect tab.attribute(css("{row} .line"), "style") == "left: {100 * needed / scale}%;"
    } else {
      expect tab.count(css("{row} .line")) == 0
    }
  }
}

fn headline(changes: [Change], people: [Text]) -> Text? {
  counts = people.map(person => (person, model.reviews_by(changes, person).size))
  (busiest, most) = try counts.max_by(it => it.1)
  total = counts.sum(it => it.1)
  "{100 * most / total}% of the year's {total.with_noun("review", "reviews")} came from {busiest}."
}

test "the loads are those of the folder that was clicked" {
  path = each("", "server", "data", "data/models", "mobile/ios")
  tab = open_tab("/")
  if path != "" { tab.click(css(".treemap [aria-label='{path}']")) }
  expect_loads(tab, Choices { path })
}

test "someone who's exactly at the limit isn't marked as over it" {
  tab = open_tab("/")
  tab.type("Workload limit", "19")
  expect cells(tab, 5).filter(text => text.starts_with("over")) == ["over 20"]
}

test "the headline gives the busiest reviewer's share" {
  tab = open_tab("/")
  tab.click("server/api/auth")
  expect cells(tab, 3) == ["49", "3", "1"]
  expect tab.texts(css(".concentration")) == ["92% of the year's 53 reviews came from Rosa."]
}

test "the familiarities, and who reaches the line, follow the scoring" {
  tab = open_tab("/")
  tab.click("data/models")
  tab.click("Scoring")
  tab.type("Half-life", "60")
  tab.type("Familiarity needed", "6")
  expect_loads(tab, Choices { path: "data/models", half_life: 60, bar: 6 })

  // Nobody reaches the line here, so it's the line that sets the scale.
  tab.press("escape")
  tab.click("mobile/ios")
  expect_loads(tab, Choices { path: "mobile/ios", half_life: 60, bar: 6 })
}
