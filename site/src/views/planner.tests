import test_tabs { BrowserTab, css, open_tab, wait }
import ../model
import ../rules/season { Week }
import ../sample/invent

with test_tabs

fn ticked(tab: BrowserTab) -> List<Text> {
  model.sample().team.filter(person => tab.is_checked("{person} is away"))
}

test "each week shows its own absences, and the number of folders that they leave uncovered" {
  tab = open_tab("/")
  history = model.sample()
  folders = model.paths().map(path => model.experts(history, path))
  for index, week in Week.all {
    away = invent.schedule(model.seed).absences.filter(it => it.week == week).map(it => it.person)
    uncovered = folders.count(experts => model.level(experts, away) == "uncovered")
    expect tab.texts(css(".week b"))[index] == "{uncovered}"
    bar = css("[aria-label='Week of {week.label()}'] .bar")
    expect tab.attribute(bar, "style") == "height: {28 * uncovered / 6}px;"
    for person in history.team {
      slot = "{person} is away in the week of {week.label()}"
      expect tab.attribute(slot, "aria-pressed") == "{away.has(person)}"
    }
  }
}

test "a badge counts the folders in which someone is the last reviewer left" {
  tab = open_tab("/")
  history = model.sample()
  left = model.paths()
    .map(path => model.experts(history, path).filter(it => not model.first_away.has(it)))
  for index, person in history.team {
    held = left.count(people => people == [person])
    badge = tab.texts(css(".planner tbody tr:nth-child({index + 1}) .held")).join("")
    expect badge == if held == 0 { "" } else { "{held}" }
  }
}

test "a tick is for the week that's showing, and no other" {
  tab = open_tab("/")
  expect ticked(tab) == model.first_away
  tab.click("Week of Jul 5")
  tab.click("Goran is away")
  expect ticked(tab) == ["Goran"]
  tab.click("Goran is away")
  expect ticked(tab).is_empty()
  tab.click("Week of Jul 26")
  expect ticked(tab) == model.first_away
}

test "a square marks its week and turns to it, in other tabs and after a reload too" {
  (tab, other) = (open_tab("/"), open_tab("/"))
  tab.click("Goran is away in the week of Aug 23")
  wait(1s)
  other.click("Kenji is away")
  tab.reload()
  expect tab.attribute("Week of Aug 23", "aria-pressed") == "true"
  expect ticked(tab) == ["Goran", "Kenji"]
}

test "a saved plan that can't be read gives way to the first one" {
  tab = open_tab("/")
  tab.store(:local, "plan", `{"seed": "soon"}`)
  tab.reload()
  expect ticked(tab) == model.first_away
}
