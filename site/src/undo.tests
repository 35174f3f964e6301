// Clear all, Empty and Invent another team, their notices, and Undo, in one tab or two.
import random { Rng }
import test_tabs { BrowserTab, css, open_tab, wait }
import ./helpers {
  absence_count, bars, entry_count, miss_a_click, set_saved_text, shown_team, undo_notices,
}
import ./model { Choices }
import ./player { Player }
import ./rules/season { Week }
import ./sample/invent

with test_tabs

test "clearing empties every week, and Undo brings back just the calendar" {
  tab = open_tab("/")
  tab.click("Clear all")
  expect absence_count(tab) == 0 and tab.is_disabled("Clear all")
  tab.type("Workload limit", "9")
  tab.click("Undo")
  expect absence_count(tab) == 21
  expect tab.value("Workload limit") == "9"
}

test "Undo is offered for ten seconds" {
  tab = open_tab("/")
  tab.click("Clear all")
  wait(9s)
  expect tab.is_visible("Undo")
  wait(2s)
  expect not tab.is_visible("Undo") and absence_count(tab) == 0
}

test "another team has its own people and vacations, and Undo goes back by one" {
  set_time_limit(120s)
  tab = open_tab("/")
  tab.click("Invent another team")
  tab.click("Invent another team")
  expect shown_team(tab) == invent.history(model.seed + 2).team
  tab.click("Undo")
  tab.reload()
  expect shown_team(tab) == invent.history(model.seed + 1).team
  expect absence_count(tab) == invent.calendar(model.seed + 1).absences.size
}

test "a double click on Invent another team doesn't lose the calendar" {
  set_time_limit(120s)
  tab = open_tab("/")
  tab.click("Uma is away")
  tab.double_click("Invent another team")
  for _ in 0..2 {
    wait(1s)
    tab.click("Undo")
  }

  expect shown_team(tab) == model.sample().team
  expect absence_count(tab) == 22 and tab.is_checked("Uma is away")
}

test "the plan outlasts a reload and Clear all, and Undo brings it back" {
  set_time_limit(120s)
  tab = open_tab("/")
  tab.click("Fill")
  tab.reload()
  expect entry_count(tab) == 14
  for (label, count, expected) in [
    ("Invent another team", 0, "2 3 3 8 6 2 2 2"),
    ("Undo", 14, "1 1 0 0 0 0 0 0"),
    ("Clear all", 14, "1 0 0 0 0 0 0 0"),
    ("Empty", 0, "1 1 1 1 1 1 1 1"),
    ("Undo", 14, "1 0 0 0 0 0 0 0"),
    ("Empty", 0, "1 1 1 1 1 1 1 1"),
  ] {
    tab.click(label)
    wait(1s)
    expect entry_count(tab) == count and bars(tab) == expected
  }

  expect tab.is_visible("Undo")
  tab.click("Add Oskar to mobile/ios")
  wait(1s)
  expect not tab.is_visible("Undo")
}

test "Undo goes back through Empty and Clear all, and only a Fill that adds something ends it" {
  set_time_limit(120s)
  tab = open_tab("/")
  for label in ["Fill", "Clear all", "Fill", "Empty", "Undo", "Undo", "Empty"] {
    tab.click(label)
    wait(1s)
  }

  expect absence_count(tab) == 21 and entry_count(tab) == 0
  expect tab.is_visible("The learning plan is empty.") and tab.is_visible("Undo")
  tab.click("Fill")
  wait(1s)
  expect entry_count(tab) == 14 and not tab.is_visible("Undo")
}

test "Undo is withdrawn once someone is marked away, in this tab or another" {
  tabs = [open_tab("/"), open_tab("/")]
  tabs[0].click("Clear all")
  wait(1s)
  expect tabs[0].is_visible("Undo")
  tabs[each(0, 1)].click("Uma is away")
  wait(1s)
  expect not tabs[0].is_visible("Undo") and absence_count(tabs[0]) == 1
}

test "adding or removing an entry ends an offer of Undo, in this tab or another" {
  set_time_limit(120s)
  tabs = [open_tab("/"), open_tab("/")]
  tabs[0].click("Add Wren to mobile/android")
  tabs[0].click("Clear all")
  wait(1s)
  expect tabs[0].is_visible("Undo") and entry_count(tabs[0]) == 1
  tabs[each(0, 1)].click(each("Add Oskar to mobile/ios", "Remove Wren from mobile/android"))
  wait(1s)
  expect not tabs[0].is_visible("Undo")
}

test "Undo outlasts a look at another week in another tab" {
  (tab, other) = (open_tab("/"), open_tab("/"))
  tab.click("Clear all")
  other.click("Week of Jul 5")
  wait(1s)
  tab.click("Undo")
  expect absence_count(tab) == 21
}

test "Clear all can be undone in a tab that missed an edit" {
  tab = open_tab("/")
  miss_a_click(tab, "Uma is away")
  tab.click("Clear all")
  wait(1s)
  tab.click("Undo")
  expect absence_count(tab) == 22 and tab.is_checked("Uma is away")
}

test "Undo doesn't erase an edit that its tab missed" {
  tab = open_tab("/")
  tab.click("Clear all")
  miss_a_click(tab, "Uma is away")
  tab.click("Undo")
  expect absence_count(tab) == 1 and tab.is_checked("Uma is away")
  expect tab.is_visible("Nothing was undone, since another tab has changed the calendar.")
}

test "Undo doesn't erase an entry that its tab missed" {
  tab = open_tab("/")
  tab.click("Clear all")
  miss_a_click(tab, "Add Oskar to mobile/ios")
  tab.click("Undo")
  expect absence_count(tab) == 0 and entry_count(tab) == 1
  expect tab.is_visible("Nothing was undone, since another tab has changed the learning plan.")
}

fn notice_after(tab: BrowserTab, label: Str) -> List<Text> {
  tab.click(label)
  wait(1s)
  undo_notices(tab)
}

test "Invent another team says that it emptied the plan, and says so again after an Undo" {
  set_time_limit(120s)
  tab = open_tab("/")
  tab.click("Fill")
  emptied = "Here's another team. The learning plan of 14 entries was emptied."
  expect notice_after(tab, "Invent another team") == [emptied]
  expect notice_after(tab, "Invent another team") == ["Here's another team."]
  expect notice_after(tab, "Undo") == [emptied]
  expect notice_after(tab, "Undo").is_empty()
  expect shown_team(tab) == model.sample().team and entry_count(tab) == 14
}

test "Invent another team counts an entry that's on hold, even if storage is full" {
  set_time_limit(120s)
  tab = open_tab("/")
  tab.click("Add Wren to mobile/android")
  tab.type("Workload limit", "0")
  expect tab.count(css(".on-hold")) == 1
  tab.set_storage_full(each(false, true))
  expect notice_after(tab, "Invent another team")
    == ["Here's another team. The learning plan of 1 entry was emptied."]
}

test "Invent another team doesn't mention a plan that had no entries" {
  expect notice_after(open_tab("/"), "Invent another team") == ["Here's another team."]
}

// The last test draws long runs of these steps. It checks that Undo leads back through all that was
// replaced, until the newest is edited or the offer runs out.
table Step          | odds: F64 {
  invent_team       | 2.0
  clear_all         | 2.0
  undo              | 4.0
  tick              | 1.0
  add_entry         | 2.0
  empty             | 2.0
  let_offer_run_out | 0.5
  hear_other_tab    | 2.0
  miss_other_tab    | 4.0
}

// A tab that missed a save offers what it last drew, so this asks the page which steps there are.
fn perform(edit player: Player, edit rng: Rng, step: Step) {
  tab = copy player.tab
  match step {
    :invent_team => player.invent_team()
    :clear_all => if tab.is_enabled("Clear all") { player.clear_all() }
    :undo => if tab.is_visible("Undo") { player.undo() }
    :add_entry => if tab.texts(css(".agendas > li:has(.offer) h3")).last() is some(path) {
      person = tab.texts(css("[aria-label='Plan for {path}'] .offer b"))[0]
      player.add(model.Entry { person, path })
    }
    :empty => if tab.is_enabled("Empty") { player.empty() }
    :tick => player.tick(pick_member(edit rng, player.choices))
    :let_offer_run_out => {
      wait(11s)
      player.end_undo()
    }
    :hear_other_tab => save_in_other_tab(edit player, edit rng, is_heard: true)

    // The page catches up when it next saves, so each of these has to work from the newest save.
    :miss_other_tab => {
      var offered: List<Step> = [:invent_team]
      if tab.is_enabled("Clear all") { offered.push(:clear_all) }
      if tab.is_enabled("Empty") { offered.push(:empty) }
      if tab.is_visible("Undo") { offered.extend([Step.undo, :undo]) }
      save_in_other_tab(edit player, edit rng, is_heard: false)
      next = offered[rng.below(offered.size)]
      perform(edit player, edit rng, next)
    }
  }
}

fn pick_member(edit rng: Rng, chosen: Choices) -> Text {
  team = chosen.history().team
  team[rng.below(team.size)]
}

fn save_in_other_tab(edit player: Player, edit rng: Rng, is_heard: Bool) {
  var other = player.choices
  match rng.below(6) {
    0 => {
      other.toggle(pick_member(edit rng, player.choices))
      player.end_undo()
    }
    1 => {
      other.invent_team()
      player.end_undo()
    }
    2 => other.week = Week.all[rng.below(8)]
    3 => other.counts_entries = not other.counts_entries
    4 => {
      path = model.paths().filter(it => not other.entries.any(entry => entry.path == it))[0]
      other.entries.push(model.Entry { person: pick_member(edit rng, player.choices), path })
      player.end_undo()
    }
    else => other.limit = rng.between(0, 40)
  }

  set_saved_text(player.tab, other.saved(), is_heard: is_heard)
  player.choices = other
}

fn expect_choices(tab: BrowserTab, chosen: Choices) {
  expect shown_team(tab) == chosen.history().team
  expect tab.is_visible("Coverage in the week of {chosen.week.label()}")
  expect tab.value("Workload limit") == "{chosen.limit}"
  expect absence_count(tab) == chosen.absences.size
  expect tab.is_checked("Count the plan") == chosen.counts_entries
  expect entry_count(tab) == chosen.entries.size
  for entry in chosen.entries {
    expect tab.count(css("[aria-label='Remove {entry.person} from {entry.path}']")) == 1
  }

  for absence in chosen.absences {
    label = "{absence.person} is away in the week of {absence.week.label()}"
    expect tab.attribute(css(".slot[aria-label='{label}']"), "aria-pressed") == "true"
  }
}

test "Undo brings back all that was replaced, says what went, and never erases an edit" {
  set_time_limit(480s)
  var player = Player { tab: open_tab("/") }, rng = random.new(each(1..=4))
  for _ in 0..36 {
    index = rng.weighted(Step.all.map(step => step.odds)) else panic("no step has a chance")
    perform(edit player, edit rng, Step.all[index])
    player.expect_undo_offer()
    expect undo_notices(player.tab).join("") == (player.earlier.last()?.notice else "")
    expect_choices(player.tab, player.choices)
  }
}
