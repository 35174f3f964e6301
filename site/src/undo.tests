// Draws long runs of steps in two tabs, and checks that Undo leads back through every calendar that
// was replaced, until the newest is edited or the offer runs out. Each notice has to say what went.
import random { Rng }
import test_tabs { BrowserTab, css, open_tab, wait }
import ./helpers { absence_count, entry_count, set_saved_text, shown_team, undo_notices }
import ./model { Choices }
import ./player { Player }
import ./rules/season { Week }

with test_tabs

table Step          | odds: F64 {
  invent_team       | 2.0
  clear_all         | 2.0
  undo              | 4.0
  tick              | 1.0
  add_entry         | 2.0
  empty             | 2.0
  let_offer_run_out | 0.5
  hear_other_tab    | 2.0
  miss_other_tab    | 4.0
}

// A tab that missed a save offers what it last drew, so this asks the page which steps there are.
fn perform(edit player: Player, edit rng: Rng, step: Step) {
  tab = copy player.tab
  match step {
    :invent_team => player.invent_team()
    :clear_all => if tab.is_enabled("Clear all") { player.clear_all() }
    :undo => if tab.is_visible("Undo") { player.undo() }
    :add_entry => if tab.texts(css(".agendas > li:has(.offer) h3")).last() is some(path) {
      person = tab.texts(css("[aria-label='Plan for {path}'] .offer b"))[0]
      player.add(model.Entry { person, path })
    }
    :empty => if tab.is_enabled("Empty") { player.empty() }
    :tick => player.tick(pick_member(edit rng, player.choices))
    :let_offer_run_out => {
      wait(11s)
      player.end_undo()
    }
    :hear_other_tab => save_in_other_tab(edit player, edit rng, is_heard: true)

    // The page catches up when it next saves, so each of these has to work from the newest save.
    :miss_other_tab => {
      var offered: List<Step> = [:invent_team]
      if tab.is_enabled("Clear all") { offered.push(:clear_all) }
      if tab.is_enabled("Empty") { offered.push(:empty) }
      if tab.is_visible("Undo") { offered.extend([Step.undo, :undo]) }
      save_in_other_tab(edit player, edit rng, is_heard: false)
      next = offered[rng.below(offered.size)]
      perform(edit player, edit rng, next)
    }
  }
}

fn pick_member(edit rng: Rng, choices: Choices) -> Text {
  team = choices.history().team
  team[rng.below(team.size)]
}

fn save_in_other_tab(edit player: Player, edit rng: Rng, is_heard: Bool) {
  var other = player.choices
  match rng.below(6) {
    0 => {
      other.toggle(pick_member(edit rng, player.choices))
      player.end_undo()
    }
    1 => {
      other.invent_team()
      player.end_undo()
    }
    2 => other.week = Week.all[rng.below(8)]
    3 => other.counts_entries = not other.counts_entries
    4 => {
      path = model.paths().filter(it => not other.entries.any(entry => entry.path == it))[0]
      other.entries.push(model.Entry { person: pick_member(edit rng, player.choices), path })
      player.end_undo()
    }
    else => other.limit = rng.between(0, 40)
  }

  set_saved_text(player.tab, other.saved(), is_heard: is_heard)
  player.choices = other
}

fn expect_choices(tab: BrowserTab, choices: Choices) {
  expect shown_team(tab) == choices.history().team
  expect tab.is_visible("Coverage in the week of {choices.week.label()}")
  expect tab.value("Workload limit") == "{choices.limit}"
  expect absence_count(tab) == choices.absences.size
  expect tab.is_checked("Count the plan") == choices.counts_entries
  expect entry_count(tab) == choices.entries.size
  for entry in choices.entries {
    expect tab.count(css("[aria-label='Remove {entry.person} from {entry.path}']")) == 1
  }

  for absence in choices.absences {
    label = "{absence.person} is away in the week of {absence.week.label()}"
    expect tab.attribute(css(".slot[aria-label='{label}']"), "aria-pressed") == "true"
  }
}

test "Undo brings back every calendar that was replaced, says what went, and never erases an edit" {
  set_time_limit(480s)
  var player = Player { tab: open_tab("/") }, rng = random.new(each(1..=4))
  for _ in 0..36 {
    index = rng.weighted(Step.all.map(step => step.odds)) else panic("no step has a chance")
    perform(edit player, edit rng, Step.all[index])
    player.expect_undo_offer()
    expect undo_notices(player.tab).join("") == (player.earlier.last()?.notice else "")
    expect_choices(player.tab, player.choices)
  }
}
