import test_tabs { BrowserTab, css, open_tab }
import ../helpers { click_on_map, set_scoring }
import ../model { Choices }
import ../rules/reviews { History }
import ../rules/season { Week }

with test_tabs

// Compares the list with the model's, and checks each card.
pub fn expect_gaps(tab: BrowserTab, chosen: Choices) {
  (history, away) = (chosen.history(), chosen.away())
  panel = "[aria-label='Uncovered folders']"
  expect tab.texts(css("{panel} hgroup p"))
    == ["Who could learn each, before {chosen.week.label()}."]
  expect tab.texts(css("{panel} .slider b"))
    == ["{chosen.limit.with_noun("review", "reviews")} in 30 days"]

  (paths, by_folder) = (model.paths(), chosen.reviewers_of_each_folder())
  uncovered = List
    .filled_by(paths.size, index => (paths[index], by_folder[index]))
    .filter(((_, reviewers)) => reviewers.all(it => away.has(it)))
  expect tab.texts(css(".gaps .link")) == uncovered.map(((path, _)) => path)

  present = history.team.filter(it => not away.has(it))
  free = present.filter(it => model.workload(history, it) <= chosen.limit)
  var asked = List<Text>()
  for index, (path, reviewers) in uncovered {
    card = ".gaps li:nth-child({index + 1})"
    cause = if reviewers.is_empty() { "Nobody knows it" } else { model.are_away(reviewers) }
    expect tab.texts(css("{card} .cause")) == [cause]
    if model.learner(history, path, free, asked, chosen.half_life) is some(learner) {
      expect_card(tab, card, history, path, learner, chosen)
      asked.push(learner)
    } else {
      expect tab.texts(css("{card} .no-learner"))
        == ["No learner. {obstacle(history, path, present)}"]
    }
  }
}

fn expect_card(
  tab: BrowserTab,
  card: Str,
  history: History,
  path: Str,
  learner: Str,
  chosen: Choices,
) {
  (parent, _) = path.cut_last('/')
  nearby = model.reviews_by(model.changes_in(history, parent), learner)
  own = model.reviews_by(model.changes_in(history, path), learner)
  points = model.points(own, half_life: chosen.half_life)
  load = model.workload(history, learner)
  expect tab.texts(css("{card} .learner b")) == [learner]
  expect tab.attribute(css("{card} progress"), "value") == "{points}"
  expect tab.attribute(css("{card} progress"), "max") == "{chosen.bar * 1000}"
  expect tab.texts(css("{card} small")) == [
    "{nearby.size.with_noun("review", "reviews")} in {parent} · workload {load}",
    "{points / 1000}.{points / 100 % 10} of {chosen.bar}",
  ]
}

fn obstacle(history: History, path: Str, present: [Text]) -> Text {
  around = model.changes_in(history, path.cut_last('/').0)
  nearby = present.filter(it => not model.reviews_by(around, it).is_empty())
  match nearby.map(it => (model.workload(history, it), it)).min() {
    some((load, person)) => "A workload limit of {load} would allow {person}."
    none => "Everyone who reviews nearby code is away."
  }
}

test "every uncovered folder is listed, with a learner who's in and within the limit" {
  tab = open_tab("/")
  expect_gaps(tab, Choices {})
  for limit in [40, 7, 4, 3, 0] {
    tab.type("Workload limit", "{limit}")
    expect_gaps(tab, Choices { limit })
  }
}

test "each week has its own learners" {
  set_time_limit(120s)
  tab = open_tab("/")
  for week in Week.all {
    tab.click("Week of {week.label()}")
    expect_gaps(tab, Choices { week })
  }
}

test "a learner who's marked away is replaced" {
  tab = open_tab("/")
  learner = tab.texts(css(".learner b"))[0]
  tab.click("{learner} is away")
  var chosen = Choices {}
  chosen.toggle(learner)
  expect_gaps(tab, chosen)
}

test "selecting a folder changes neither the list nor anyone's workload" {
  tab = open_tab("/")
  tab.click("Select mobile/ios")
  expect tab.attribute(css(".tile[aria-pressed=true]"), "aria-label") == "mobile/ios"
  expect_gaps(tab, Choices {})
}

test "only the selected folder's card is marked, and a second click on it changes nothing" {
  (tab, marked) = (open_tab("/"), css(".gaps .selected .link"))
  for _ in 0..2 {
    tab.click("Select mobile/sync")
    expect tab.texts(marked) == ["mobile/sync"]
    expect tab.texts(css(".selection p")) == ["Nobody can review it. Kenji is away."]
  }

  click_on_map(tab, "mobile/sync")
  expect tab.texts(css(".selection button")) == ["lantern"] and tab.count(marked) == 0
  click_on_map(tab, "mobile")
  expect tab.texts(css(".selection button")) == ["lantern", "mobile"] and tab.count(marked) == 0
}

test "the workload limit runs from 0 to 40, in steps of 1" {
  tab = open_tab("/")
  for (key, limit) in [("end", "40 reviews"), ("home", "0 reviews"), ("right", "1 review")] {
    tab.press_in("Workload limit", key)
    expect tab.texts(css("[aria-label='Uncovered folders'] .slider b")) == ["{limit} in 30 days"]
  }
}

test "a card says why its folder is uncovered, and why it has no learner" {
  tab = open_tab("/")
  expect tab.texts(css(".cause"))[..3]
    == ["Rosa and Kenji are away", "Kenji is away", "Nobody knows it"]
  tab.type("Workload limit", "0")
  expect tab.texts(css(".no-learner")).last()
    == "No learner. A workload limit of 4 would allow Dalia."
  tab.type("Workload limit", "4")
  expect tab.texts(css(".gaps li:last-child .learner b")) == ["Dalia"]

  for person in model.sample().team {
    if not model.first_away.has(person) { tab.click("{person} is away") }
  }

  expect tab.count(
    css(".no-learner", text: "No learner. Everyone who reviews nearby code is away.")
  ) == 27
}

test "a week with nothing uncovered says so" {
  tab = open_tab("/")
  tab.click("Week of Jul 5")
  expect not tab.is_visible("Every folder has a reviewer that week.")
  set_scoring(tab, bar: 1)
  expect tab.is_visible("Every folder has a reviewer that week.")
  expect tab.count(css(".gaps li")) == 0
}

test "the week's list is copied as a checklist" {
  tab = open_tab("/")
  tab.click("Week of Jul 5")
  tab.click("Copy list")
  expect tab.copied()
    == "Uncovered in the week of Jul 5:\n- [ ] `mobile/ios`: Nobody knows it. Learner: Oskar."
}

test "the checklist has a line for each card, with or without a learner" {
  tab = open_tab("/")
  tab.type("Workload limit", "4")
  expect tab.count(css(".learner")) > 0 and tab.count(css(".no-learner")) > 0

  var expected = "Uncovered in the week of Jul 26:"
  for index, path in tab.texts(css(".gaps .link")) {
    card = ".gaps li:nth-child({index + 1})"
    cause = tab.texts(css("{card} .cause"))[0]
    learner = tab.texts(css("{card} .learner b")).first() else "none free"
    expected.add("\n- [ ] `{path}`: {cause}. Learner: {learner}.")
  }

  tab.click("Copy list")
  expect tab.copied() == expected
}

test "the learners follow the scoring" {
  set_time_limit(120s)
  tab = open_tab("/")
  set_scoring(tab, half_life: 30)
  expect_gaps(tab, Choices { half_life: 30 })
  set_scoring(tab, bar: 5)
  expect_gaps(tab, Choices { half_life: 30, bar: 5 })
}
