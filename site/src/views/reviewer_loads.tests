import test_tabs { BrowserTab, css, open_tab }
import ../helpers { click_on_map, set_scoring }
import ../model { Choices }
import ../rules/reviews { Change }

with test_tabs

fn cells(tab: BrowserTab, column_number: Int) -> List<Text> {
  tab.texts(css(".loads tbody td:nth-child({column_number})"))
}

fn headings(tab: BrowserTab) -> List<Text> { tab.texts(css(".loads th")) }

// Compares every row, and the headline, with the model's.
pub fn expect_loads(tab: BrowserTab, chosen: Choices) {
  (history, away, half_life) = (chosen.history(), chosen.away(), chosen.half_life)
  changes = model.changes_in(history, chosen.path)
  var people = history.team.filter(person => not model.reviews_by(changes, person).is_empty())
  expect tab.texts(css(".concentration")).first() == headline(changes, people)

  people.sort_by(person => -model.points(model.reviews_by(changes, person), half_life: half_life))
  expect cells(tab, 1) == people.map(it => if away.has(it) { "{it} away" } else { it })

  scores = people.map(it => model.points(model.reviews_by(changes, it), half_life: half_life))
  needed = chosen.bar * 1000
  (has_line, inside) = (model.paths().has(chosen.path), chosen.without_plan().reviewers_inside())
  expect headings(tab)
    == if has_line {
      ["Reviewer", "Familiarity", "Year", "30 days", "Workload"]
    } else if chosen.path.is_empty() {
      ["Reviewer", "Familiarity", "Can review", "Year", "Workload"]
    } else {
      ["Reviewer", "Familiarity", "Can review", "Year", "30 days", "Workload"]
    }

  expect tab.has_text(css(".loads .note"), "Whoever reaches the line") == has_line
  for index, person in people {
    given = model.reviews_by(changes, person)
    (points, load) = (scores[index], model.workload(history, person))
    scale = if has_line { max(needed, scores[0]) } else { scores[0] }
    row = ".loads tbody tr:nth-child({index + 1})"
    var figures: List<Text> = ["{points / 1000}.{points / 100 % 10}"]
    if not has_line {
      figures.push("{inside.count(it => it.has(person))} of {inside.size}")
    }

    figures.push("{given.size}")
    if chosen.path != "" {
      figures.push("{given.count(review => review.days_ago <= 29)}")
    }

    figures.push(if load > chosen.limit { "over {load}" } else { "{load}" })
    expect tab.texts(css("{row} td"))[1..] == figures
    expect (tab.count(css("{row} .can-review")) == 1) == (has_line and points >= needed)
    expect tab.attribute(css("{row} .fill"), "style") == "width: {100 * points / scale}%;"
    if has_line {
      expect tab.attribute(css("{row} .line"), "style") == "left: {100 * needed / scale}%;"
    } else {
      expect tab.count(css("{row} .line")) == 0
    }
  }
}

fn headline(changes: [Change], people: [Text]) -> Text? {
  counts = people.map(person => (person, model.reviews_by(changes, person).size))
  (busiest, most) = try counts.max_by(it => it.1)
  total = counts.sum(it => it.1)
  "{100 * most / total}% of the year's {total.with_noun("review", "reviews")} came from {busiest}."
}

test "the loads are those of the folder that was clicked" {
  path = each("", "server", "data", "data/models", "mobile/ios")
  tab = open_tab("/")
  if path != "" { click_on_map(tab, path) }
  expect_loads(tab, Choices { path })
}

test "someone who's exactly at the limit isn't marked as over it" {
  tab = open_tab("/")
  tab.type("Workload limit", "19")
  expect cells(tab, 5).filter(text => text.starts_with("over")) == ["over 20"]
}

test "the headline gives the busiest reviewer's share" {
  tab = open_tab("/")
  click_on_map(tab, "server/api/auth")
  expect cells(tab, 3) == ["49", "3", "1"]
  expect tab.texts(css(".concentration")) == ["92% of the year's 53 reviews came from Rosa."]
}

test "the familiarities, and who reaches the line, follow the scoring" {
  tab = open_tab("/")
  click_on_map(tab, "data/models")
  set_scoring(tab, half_life: 60, bar: 6)
  expect_loads(tab, Choices { path: "data/models", half_life: 60, bar: 6 })

  // Nobody reaches the line here, so it's the line that sets the scale.
  click_on_map(tab, "mobile/ios")
  expect_loads(tab, Choices { path: "mobile/ios", half_life: 60, bar: 6 })
}

test "a parent's rows count the folders that each person can review, in or away" {
  tab = open_tab("/")
  click_on_map(tab, "server/api")
  expect cells(tab, 1) == ["Rosa away", "Emeka", "Idris", "Priya away", "Uma", "Mateo"]
  expect cells(tab, 3) == ["2 of 4", "1 of 4", "3 of 4", "1 of 4", "0 of 4", "0 of 4"]
  expect tab.count(css(".loads :is(.line, .can-review)")) == 0
}

test "enough familiarity with a parent doesn't count as reviewing any folder in it" {
  tab = open_tab("/")
  tab.click("Invent another team")
  click_on_map(tab, "web/app")
  vera = cells(tab, 1).find("Vera away") else panic("Vera has a row")
  expect (cells(tab, 2)[vera], cells(tab, 3)[vera]) == ("2.4", "0 of 4")
}

test "the whole repository has no 30 days, and a folder of files counts no folders" {
  tab = open_tab("/")
  expect headings(tab) == ["Reviewer", "Familiarity", "Can review", "Year", "Workload"]
  expect tab.texts(css(".loads tbody tr:first-child td"))
    == ["Kenji away", "103.0", "10 of 27", "293", "over 20"]
  click_on_map(tab, "server/api/billing")
  expect tab.texts(css(".selection p")) == ["Idris can review it."]
  expect_loads(tab, Choices { path: "server/api/billing" })
}

test "the rows go back to familiarity while the column that they were sorted by is gone" {
  (heading, path) = each(("Can review", "server/api/orders"), ("30 days", ""))
  tab = open_tab("/")
  click_on_map(tab, "server/api")
  tab.click(css(".loads th button", text: heading))
  figures = cells(tab, if heading == "Can review" { 3 } else { 5 })
  expect figures.is_sorted_by(
    text => text.cut(' ').0.to_int() else panic("it starts with a number")
  )
  tab.click(if path == "" { "lantern" } else { path })
  expect_loads(tab, Choices { path })
}
