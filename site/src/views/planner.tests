import test_tabs { BrowserTab, css, open_tab, wait }
import ../helpers { set_saved_text }
import ../model { Choices }
import ../rules/season { Week }

with test_tabs

fn ticked(tab: BrowserTab) -> List<Text> {
  model.sample().team.filter(person => tab.is_checked("{person} is away"))
}

// Compares every square, and each week's count and bar, with the model's.
pub fn expect_calendar(tab: BrowserTab, choices: Choices) {
  history = choices.history()
  absent = Week.all.map(week => Choices { ..choices, week }.away())
  uncovered = Week.all.map(week => {
    folders = Choices { ..choices, week }.experts_of_each_folder()
    folders.count(it => model.level(it, absent[Int(week)]) == "uncovered")
  })

  expect tab.texts(css(".week b")) == uncovered.map(count => "{count}")
  expect tab.attribute(css(".week[aria-pressed=true]"), "aria-label")
    == "Week of {choices.week.label()}"

  worst = max(1, uncovered.max() else 0)
  for index, week in Week.all {
    bar = css("[aria-label='Week of {week.label()}'] .bar")
    expect tab.attribute(bar, "style") == "height: {28 * uncovered[index] / worst}px;"
    for person in history.team {
      slot = css(".slot[aria-label='{person} is away in the week of {week.label()}']")
      expect tab.attribute(slot, "aria-pressed") == "{absent[index].has(person)}"
    }
  }
}

pub fn expect_ticks_and_badges(tab: BrowserTab, choices: Choices) {
  away = choices.away()
  left = choices.experts_of_each_folder().map(experts => experts.filter(it => not away.has(it)))
  for index, person in choices.history().team {
    row = ".planner tbody tr:nth-child({index + 1})"
    held = left.count(people => people == [person])
    expect tab.texts(css("{row} .held")).join("") == if held == 0 { "" } else { "{held}" }
    expect tab.is_checked(css("{row} input")) == away.has(person)
  }
}

test "each week shows its own absences, and the number of folders that they leave uncovered" {
  expect_calendar(open_tab("/"), Choices {})
}

test "a badge counts the folders in which someone is the last reviewer left" {
  expect_ticks_and_badges(open_tab("/"), Choices {})
}

test "a click on a marked square unmarks it, and no other" {
  tab = open_tab("/")
  tab.click("Kenji is away in the week of Jul 26")
  var choices = Choices {}
  choices.toggle("Kenji")
  expect_calendar(tab, choices)
}

test "a tick is for the week that's showing, and no other" {
  tab = open_tab("/")
  expect ticked(tab) == model.first_away
  tab.click("Week of Jul 5")
  tab.click("Goran is away")
  expect ticked(tab) == ["Goran"]
  tab.click("Goran is away")
  expect ticked(tab).is_empty()
  tab.click("Week of Jul 26")
  expect ticked(tab) == model.first_away
}

test "a square marks its week and turns to it, in other tabs and after a reload too" {
  (tab, other) = (open_tab("/"), open_tab("/"))
  tab.click("Goran is away in the week of Aug 23")
  wait(1s)
  other.click("Kenji is away")
  tab.reload()
  expect tab.attribute("Week of Aug 23", "aria-pressed") == "true"
  expect ticked(tab) == ["Goran", "Kenji"]
}

test "a saved plan that can't be read gives way to the first one" {
  tab = open_tab("/")
  set_saved_text(tab, `{"seed": "soon"}`)
  tab.reload()
  expect ticked(tab) == model.first_away
}
