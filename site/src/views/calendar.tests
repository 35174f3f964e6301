import test_tabs { BrowserTab, css, open_tab, wait }
import ../helpers { ticked }
import ../model { Choices }
import ../rules/season { Week }

with test_tabs

// Compares every square, and each week's count and bar, with the model's.
pub fn expect_calendar(tab: BrowserTab, chosen: Choices) {
  history = chosen.history()
  absent = Week.all.map(week => Choices { ..chosen, week }.away())
  uncovered = Week.all.map(week => {
    by_folder = Choices { ..chosen, week }.reviewers_of_each_folder()
    by_folder.count(it => model.level(it, absent[Int(week)]) == "uncovered")
  })

  expect tab.texts(css(".week b")) == uncovered.map(count => "{count}")
  expect tab.attribute(css(".week[aria-pressed=true]"), "aria-label")
    == "Week of {chosen.week.label()}"

  worst = max(1, uncovered.max() else 0)
  for index, week in Week.all {
    bar = css("[aria-label='Week of {week.label()}'] .bar")
    expect tab.attribute(bar, "style") == "height: {28 * uncovered[index] / worst}px;"
    for person in history.team {
      slot = css(".slot[aria-label='{person} is away in the week of {week.label()}']")
      expect tab.attribute(slot, "aria-pressed") == "{absent[index].has(person)}"
    }
  }
}

pub fn expect_ticks_and_badges(tab: BrowserTab, chosen: Choices) {
  away = chosen.away()
  left =
    chosen.reviewers_of_each_folder().map(reviewers => reviewers.filter(it => not away.has(it)))
  for index, person in chosen.history().team {
    row = ".calendar tbody tr:nth-child({index + 1})"
    held = left.count(people => people == [person])
    expect tab.texts(css("{row} .held")).join("") == if held == 0 { "" } else { "{held}" }
    expect tab.is_checked(css("{row} input")) == away.has(person)
  }
}

test "each week shows its own absences, and the number of folders that they leave uncovered" {
  expect_calendar(open_tab("/"), Choices {})
}

test "a week's tip counts its uncovered folders" {
  tab = open_tab("/")
  expect tab.attribute("Week of Jul 5", "data-tip") == "1 folder uncovered"
  expect tab.attribute("Week of Aug 16", "data-tip") == "4 folders uncovered"
}

test "a badge counts the folders in which someone is the last reviewer left" {
  expect_ticks_and_badges(open_tab("/"), Choices {})
}

test "a click on a marked square unmarks it, and no other" {
  tab = open_tab("/")
  tab.click("Kenji is away in the week of Jul 26")
  var chosen = Choices {}
  chosen.toggle("Kenji")
  expect_calendar(tab, chosen)
}

test "a tick is for the week that's showing, and no other" {
  tab = open_tab("/")
  expect ticked(tab) == model.first_away
  tab.click("Week of Jul 5")
  tab.click("Goran is away")
  expect ticked(tab) == ["Goran"]
  tab.click("Goran is away")
  expect ticked(tab).is_empty()
  tab.click("Week of Jul 26")
  expect ticked(tab) == model.first_away
}

test "pointing at a name picks out that person's folders, until the pointer leaves" {
  tab = open_tab("/")
  tab.hover(css(".calendar label", showing: "Rosa"))
  history = model.sample()
  for path in model.paths() {
    is_faded = tab.count(css(".faded[aria-label='{path}']")) == 1
    expect is_faded != model.reviewers_of(history, path).has("Rosa")
  }

  tab.hover(css("h1"))
  expect tab.count(css(".faded")) == 0
}

test "the map isn't left faded when the name under the pointer goes" {
  tab = open_tab("/")
  tab.hover(css(".calendar label", showing: "Kenji"))
  tab.press_in("Invent another team", "enter")
  expect not tab.is_visible("Kenji is away")
  expect tab.count(css(".faded")) < 27
}

test "tabbing to a name picks out that person's folders" {
  tab = open_tab("/")
  tab.press_in("Priya is away", "tab")
  expect tab.is_focused("Rosa is away")
  expect tab.count(css(".faded[aria-label='server/api/billing']")) == 1
  expect tab.count(css(".faded[aria-label='server/api/auth']")) == 0
}

fn expect_picked_out(tab: BrowserTab, person: Str) {
  by_folder = Choices {}.reviewers_of_each_folder()
  for index, path in model.paths() {
    expect (tab.count(css(".faded[aria-label='{path}']")) == 1) != by_folder[index].has(person)
  }
}

test "the keyboard picks out just what the pointer does, for everyone, until it moves on" {
  set_time_limit(120s)
  tab = open_tab("/")
  team = model.sample().team
  for person in team {
    tab.hover(css(".calendar label", showing: person))
    expect_picked_out(tab, person)
  }

  // The pointer is still on the last name.
  tab.focus("Week of Aug 23")
  for person in team {
    tab.press("tab")
    expect_picked_out(tab, person)
  }

  tab.press("shift+tab")
  expect_picked_out(tab, team[10])
  tab.hover(css(".calendar label", showing: team[0]))
  expect_picked_out(tab, team[0])
  tab.hover(css("h1"))
  tab.press("tab")
  tab.press("tab")
  expect tab.count(css(".faded")) == 0
}

test "a name that has gone picks nothing out, even when Undo brings it back" {
  (tab, other) = (open_tab("/"), open_tab("/"))
  if each(true, false) {
    tab.press_in("Idris is away", "tab")
  } else {
    tab.hover(css(".calendar label", showing: "Kenji"))
  }

  expect_picked_out(tab, "Kenji")
  for label in ["Invent another team", "Undo"] {
    other.click(label)
    wait(1s)
    tab.hover(css("h1"))  // In a real browser, another name has come under the pointer.
    expect tab.count(css(".faded")) == 0
  }
}

test "ticking someone by click or by touch doesn't leave the map faded" {
  tab = open_tab("/")
  if each(true, false) {
    tab.tap("Uma is away")
  } else {
    tab.click("Uma is away")
    tab.hover(css("h1"))
  }

  expect tab.is_checked("Uma is away") and tab.count(css(".faded")) == 0
}

test "scrolling by key after ticking a name doesn't fade the map, though Tab does" {
  tab = open_tab("/")
  tab.click("Idris is away")
  tab.hover("server/api/billing")
  for key in ["down", "pagedown", "shift", "control"] {
    tab.key_down(key)
    tab.key_up(key)
    expect tab.count(css(".faded")) == 0
  }

  tab.press("tab")
  expect tab.is_focused("Kenji is away") and tab.count(css(".faded")) == 17
  tab.press("shift+tab")
  expect tab.is_focused("Idris is away") and tab.count(css(".faded")) == 19
  tab.press("space")
  expect not tab.is_checked("Idris is away") and tab.count(css(".faded")) == 19
  expect_picked_out(tab, "Idris")
}

// With Control, Alt or Meta, Tab brings a browser's tab or a window to the front. The page then
// hears the key come up on whatever had the focus.
const other_keys: List<Text> = [
  "up", "down", "left", "right", "pageup", "pagedown", "home", "end", "shift", "control", "alt",
  "meta", "escape", "enter", "backspace", "f8", "k", "ctrl+b", "shift+down", "space", "space",
  "ctrl+tab", "ctrl+shift+tab", "alt+tab", "meta+tab",
]

test "no other key starts or stops picking someone out, however their name got the focus" {
  set_time_limit(120s)
  (tab, way) = (open_tab("/"), each("click", "tap", "tab", "tab, and then point elsewhere"))
  tab.hover(css("h1"))
  match way {
    "click" => tab.click("Kenji is away")
    "tap" => tab.tap("Kenji is away")
    else => tab.press_in("Idris is away", "tab")
  }

  if way == "tab, and then point elsewhere" { tab.hover(css(".calendar label", showing: "Uma")) }
  tab.hover(css("h1"))
  for key in other_keys {
    tab.press(key)
    expect tab.is_focused("Kenji is away")
    expect tab.count(css(".faded")) == if way == "tab" { 17 } else { 0 }
  }
}
