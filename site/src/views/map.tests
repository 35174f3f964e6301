import test_tabs { BrowserTab, css, open_tab }
import ../helpers { click_on_map, open_with, set_scoring }
import ../model { Choices }

with test_tabs

// Compares every tile's color, names and tip, the legend and the answer, with the model's.
pub fn expect_map(tab: BrowserTab, chosen: Choices) {
  (by_folder, away) = (chosen.reviewers_of_each_folder(), chosen.away())
  expect tab.is_visible("Coverage in the week of {chosen.week.label()}")
  expect tab.texts(css(".selection p")) == [chosen.answer()]
  expect tab.is_checked("Count the plan") == chosen.counts_entries

  known = chosen.without_plan().reviewers_of_each_folder()
  var levels = List<Text>()
  for index, path in model.paths() {
    reviewers = by_folder[index]
    level = model.level(reviewers, away)
    tile = ".tile[aria-label='{path}']"
    expect tab.count(css("{tile}.level-{level}")) == 1
    expect tab.texts(css("{tile} .reviewers span")) == reviewers.filter(it => not away.has(it))
    expect tab.texts(css("{tile} s")) == reviewers.filter(it => away.has(it))
    expect tab.texts(css("{tile} .mark-ready")).sorted()
      == reviewers.filter(it => not known[index].has(it)).sorted()
    expect tab.attribute(css(tile), "data-tip") == "{path}: {model.verdict(reviewers, away)}"
    levels.push(level)
  }

  counts = ["uncovered", "one", "two", "shared"].map(level => levels.count(it => it == level))
  expect tab.texts(css(".legend li")) == [
    "{counts[0]} Uncovered",
    "{counts[1]} One reviewer",
    "{counts[2]} Two reviewers",
    "{counts[3]} Three or more",
  ]
}

// The list is compared with the model in gaps.tests.
pub fn expect_learners_as_listed(tab: BrowserTab) {
  expect tab.count(css(".suggested")) == tab.count(css(".learner"))
  for index, path in tab.texts(css(".gaps .link")) {
    expect tab.texts(css("[aria-label='{path}'] .suggested"))
      == tab.texts(css(".gaps li:nth-child({index + 1}) .learner b"))
  }
}

test "each tile shows who can review its folder, and follows the absences" {
  set_time_limit(120s)
  tab = open_tab("/")
  expect_map(tab, Choices {})
  tab.click("Week of Jul 5")
  var chosen = Choices { week: :jul_5 }
  expect_map(tab, chosen)
  tab.click("Idris is away")
  chosen.toggle("Idris")
  expect_map(tab, chosen)
}

test "a click selects a folder, and a second click or the trail goes back up" {
  tab = open_tab("/")
  click_on_map(tab, "data/reports")
  expect tab.texts(css(".selection button")) == ["lantern", "data", "reports"]
  expect tab.texts(css(".selection p")) == ["Nobody can review it. Rosa and Kenji are away."]
  tab.click(css(".selection button", text: "data"))
  expect tab.texts(css(".treemap [aria-pressed=true]")) == ["data"]
  expect tab.texts(css(".selection p"))[0].ends_with("Uncovered inside: 1 of 3 folders.")
  click_on_map(tab, "data")
  expect tab.texts(css(".selection p")) == ["Uncovered inside: 6 of 27 folders."]
}

test "a parent names nobody who can review only some of it" {
  tab = open_tab("/")
  click_on_map(tab, "server/api")
  expect tab.texts(css(".selection p"))
    == ["No one person can review all of it. Uncovered inside: 1 of 4 folders."]
}

test "a parent names nobody whose reviews only add up across its folders" {
  tab = open_tab("/")
  tab.click("Invent another team")
  click_on_map(tab, "web/app")
  expect tab.texts(css(".selection p"))
    == ["No one person can review all of it. Uncovered inside: 0 of 4 folders."]
}

test "a parent names those who can review all of it, and says which of them are away" {
  tab = open_tab("/")
  click_on_map(tab, "data")
  expect tab.texts(css(".selection p"))
    == ["Nobody can review all of it. Kenji is away. Uncovered inside: 1 of 3 folders."]
  set_scoring(tab, bar: 1)
  tab.click("Week of Aug 2")
  expect tab.texts(css(".selection p"))
    == ["Zofia can review all of it. Kenji is away. Uncovered inside: 0 of 3 folders."]
  tab.click("Week of Aug 9")
  expect tab.texts(css(".selection p"))
    == ["Kenji and Zofia can review all of it. Uncovered inside: 0 of 3 folders."]
}

// The easier scorings give many parents someone to name, and some of them several.
test "every parent names just those who can review each folder inside it" {
  set_time_limit(120s)
  (seed, half_life, bar) = each((4, 90, 2), (4, 360, 1), (5, 180, 1), (6, 360, 3))
  tab = open_tab("/")
  for _ in model.seed..seed { tab.click("Invent another team") }
  set_scoring(tab, half_life: half_life, bar: bar)
  for path in model.parent_paths() {
    click_on_map(tab, path)
    chosen = Choices { seed, absences: model.vacations(seed), half_life, bar, path }
    expect tab.texts(css(".selection p")) == [chosen.answer()]
  }
}

test "an uncovered tile names the same learner as the list" {
  tab = open_tab("/")
  expect tab.count(css(".suggested")) == 6
  expect_learners_as_listed(tab)
  tab.type("Workload limit", "4")
  expect_learners_as_listed(tab)
}

test "as they're drawn, no tiles overlap, and twice the files take about twice the room" {
  tab = open_tab("/")
  boxes = Map.of(model.paths(), path => (path, tab.bounding_box(css(".tile[aria-label='{path}']"))))
  for path, a in boxes {
    for other, b in boxes {
      is_across = a.x < b.x + b.width and b.x < a.x + a.width
      is_down = a.y < b.y + b.height and b.y < a.y + a.height
      expect (is_across and is_down) == (path == other)
    }
  }

  // These have eight files and four.
  (billing, imports) = (boxes["server/api/billing"], boxes["server/jobs/imports"])
  expect 1.7 < billing.width * billing.height / (imports.width * imports.height) < 2.3
}

// In the first of these teams no change touched four of web/kit/theme's five files, and in the
// second none touched a whole folder.
test "a folder that has hardly changed is on the map, at a size that can be read" {
  tab = open_with(Choices { seed: each(6, 560), absences: [] })
  expect tab.count(css(".tile")) == 27
  expect tab.bounding_boxes(css(".tile")).all(box => min(box.width, box.height) > 40.0)
}
