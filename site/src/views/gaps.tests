import test_tabs { BrowserTab, css, open_tab }
import ../model
import ../rules/reviews { History }

with test_tabs

// Compares the list with the model's, and checks each card.
fn expect_gaps(tab: BrowserTab, away: [Text], limit: Int, half_life: Int = 90) {
  history = model.sample()
  uncovered = model.paths()
    .filter(path => model.experts(history, path, half_life: half_life).all(it => away.has(it)))
  expect tab.texts(css(".gaps .link")) == uncovered

  free = history.team.filter(it => not away.has(it) and model.workload(history, it) <= limit)
  var asked = List<Text>()
  for index, path in uncovered {
    card = ".gaps li:nth-child({index + 1})"
    if model.learner(history, path, free, asked, half_life) is some(learner) {
      expect_card(tab, card, history, path, learner, half_life)
      asked.push(learner)
    } else {
      expect tab.count(css("{card} .no-learner")) == 1
    }
  }
}

fn expect_card(
  tab: BrowserTab,
  card: Str,
  history: History,
  path: Str,
  learner: Str,
  half_life: Int,
) {
  (parent, _) = path.cut_last('/')
  nearby = model.reviews_by(model.changes_in(history, parent), learner)
  own = model.reviews_by(model.changes_in(history, path), learner)
  (points, load) = (model.points(own, half_life: half_life), model.workload(history, learner))
  expect tab.texts(css("{card} .learner b")) == [learner]
  expect tab.attribute(css("{card} progress"), "value") == "{points}"
  expect tab.texts(css("{card} small")) == [
    "{nearby.size.with_noun("review", "reviews")} in {parent} · workload {load}",
    "{points / 1000}.{points / 100 % 10} of 2",
  ]
}

test "every uncovered folder is listed, with a learner who's in and within the limit" {
  tab = open_tab("/")
  expect_gaps(tab, model.first_away, 15)
  for limit in [40, 7, 4, 3] {
    tab.type("Workload limit", "{limit}")
    expect_gaps(tab, model.first_away, limit)
  }
}

test "a learner who's marked away is replaced" {
  tab = open_tab("/")
  learner = tab.texts(css(".learner b"))[0]
  tab.click("{learner} is away")
  expect_gaps(tab, model.first_away + [learner], 15)
}

test "selecting a folder changes neither the list nor anyone's workload" {
  tab = open_tab("/")
  tab.click("Select mobile/ios")
  expect tab.attribute(css(".tile[aria-pressed=true]"), "aria-label") == "mobile/ios"
  expect_gaps(tab, model.first_away, 15)
}

test "a card says why its folder is uncovered, and why it has no learner" {
  tab = open_tab("/")
  expect tab.texts(css(".cause"))[..3]
    == ["Rosa and Kenji are away", "Kenji is away", "Nobody knows it"]
  tab.type("Workload limit", "0")
  expect tab.texts(css(".no-learner")).last()
    == "No learner. A workload limit of 4 would allow Dalia."
  tab.type("Workload limit", "4")
  expect tab.texts(css(".gaps li:last-child .learner b")) == ["Dalia"]

  for person in model.sample().team {
    if not model.first_away.has(person) { tab.click("{person} is away") }
  }

  expect tab.count(
    css(".no-learner", text: "No learner. Everyone who reviews nearby code is away.")
  ) == 27
}

test "a week with nothing uncovered says so" {
  tab = open_tab("/")
  tab.click("Week of Jul 5")
  expect not tab.is_visible("Every folder has a reviewer that week.")
  tab.click("Scoring")
  tab.type("Familiarity needed", "1")
  expect tab.is_visible("Every folder has a reviewer that week.")
  expect tab.count(css(".gaps li")) == 0
}

test "the week's list is copied as a checklist" {
  tab = open_tab("/")
  tab.click("Week of Jul 5")
  tab.click("Copy list")
  expect tab.copied()
    == "Uncovered in the week of Jul 5:\n- [ ] `mobile/ios`: Nobody knows it. Learner: Oskar."
}

test "the learners follow the half-life" {
  tab = open_tab("/")
  tab.click("Scoring")
  tab.type("Half-life", "30")
  expect_gaps(tab, model.first_away, 15, half_life: 30)
}
