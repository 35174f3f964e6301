// Draws long runs of steps in two tabs, and checks that Undo leads back through every calendar that
// was replaced, until the newest is edited or the offer runs out. Each notice has to say what went.
import random { Rng }
import test_tabs { BrowserTab, css, open_tab, wait }
import ./helpers { absence_count, entry_count, set_saved_text, shown_team, undo_notices }
import ./model { Choices }
import ./rules/season { Week }

with test_tabs

table Step          | odds: F64 {
  invent_team       | 2.0
  clear_all         | 2.0
  undo              | 4.0
  tick              | 1.0
  add_entry         | 2.0
  empty             | 2.0
  let_offer_run_out | 0.5
  hear_other_tab    | 2.0
  miss_other_tab    | 4.0
}

data Replaced { choices: Choices, notice: Text }

// `earlier` has all that Undo should lead back through, with the newest last.
data Run { tab: BrowserTab, rng: Rng, now: Choices = Choices {}, earlier: List<Replaced> = [] }

fn Run.perform(edit self, step: Step) {
  match step {
    :invent_team => {
      @tab.click("Invent another team")
      @earlier.push(Replaced { choices: @now, notice: next_team_notice(@now.entries.size) })
      @now = with_next_team(@now)
    }
    :clear_all => if @tab.is_enabled("Clear all") {
      @tab.click("Clear all")
      @earlier.push(Replaced { choices: @now, notice: "The calendar is clear." })
      @now.absences = []
    }
    :undo => if @tab.is_visible("Undo") {
      @tab.click("Undo")
      earlier = @earlier.pop()?.choices else return
      @now = Choices { ..@now, seed: earlier.seed, absences: earlier.absences }
      @now.entries = earlier.entries
    }
    :add_entry => if @tab.texts(css(".agendas > li:has(.offer) h3")).last() is some(path) {
      person = @tab.texts(css("[aria-label='Plan for {path}'] .offer b"))[0]
      @tab.click("Add {person} to {path}")
      @now.entries.push(model.Entry { person, path })
      @earlier = []
    }
    :empty => if @tab.is_enabled("Empty") {
      @tab.click("Empty")
      @earlier.push(Replaced { choices: @now, notice: "The learning plan is empty." })
      @now.entries = []
    }
    :tick => {
      person = @toggle_anyone()
      @tab.click("{person} is away")
    }
    :let_offer_run_out => {
      wait(11s)
      @earlier = []
    }
    :hear_other_tab => @save_in_other_tab(is_heard: true)

    // The page catches up when it next saves, so each of these has to work from the newest plan.
    :miss_other_tab => {
      var offered: List<Step> = [:invent_team]
      if @tab.is_enabled("Clear all") { offered.push(:clear_all) }
      if @tab.is_enabled("Empty") { offered.push(:empty) }
      if @tab.is_visible("Undo") { offered.extend([Step.undo, :undo]) }
      @save_in_other_tab(is_heard: false)
      @perform(offered[@rng.below(offered.size)])
    }
  }
}

table next_team_notice(entry_count: Int) -> Text {
  0    => "Here's another team."
  1    => "Here's another team. The learning plan of 1 entry was emptied."
  else => "Here's another team. The learning plan of {entry_count} entries was emptied."
}

fn with_next_team(choices: Choices) -> Choices {
  Choices {
    ..choices,
    seed: choices.seed + 1,
    absences: model.vacations(choices.seed + 1),
    entries: [],
  }
}

fn Run.toggle_anyone(edit self) -> Text {
  person = @now.history().team[@rng.below(12)]
  @now.toggle(person)
  @earlier = []
  person
}

fn Run.save_in_other_tab(edit self, is_heard: Bool) {
  match @rng.below(6) {
    0 => _ = @toggle_anyone()
    1 => (@now, @earlier) = (with_next_team(@now), [])
    2 => @now.week = Week.all[@rng.below(8)]
    3 => @now.counts_entries = not @now.counts_entries
    4 => {
      path = model.paths().filter(it => not @now.entries.any(entry => entry.path == it))[0]
      @now.entries.push(model.Entry { person: @now.history().team[@rng.below(12)], path })
      @earlier = []
    }
    else => @now.limit = @rng.between(0, 40)
  }

  set_saved_text(@tab, @now.saved(), is_heard: is_heard)
}

fn expect_choices(tab: BrowserTab, choices: Choices) {
  expect shown_team(tab) == choices.history().team
  expect tab.is_visible("Coverage in the week of {choices.week.label()}")
  expect tab.value("Workload limit") == "{choices.limit}"
  expect absence_count(tab) == choices.absences.size
  expect tab.is_checked("Count the plan") == choices.counts_entries
  expect entry_count(tab) == choices.entries.size
  for entry in choices.entries {
    expect tab.count(css("[aria-label='Remove {entry.person} from {entry.path}']")) == 1
  }

  for absence in choices.absences {
    label = "{absence.person} is away in the week of {absence.week.label()}"
    expect tab.attribute(css(".slot[aria-label='{label}']"), "aria-pressed") == "true"
  }
}

test "Undo brings back every calendar that was replaced, says what went, and never erases an edit" {
  set_time_limit(480s)
  var run = Run { tab: open_tab("/"), rng: random.new(each(1..=4)) }
  for _ in 0..36 {
    index = run.rng.weighted(Step.all.map(step => step.odds)) else panic("no step has a chance")
    run.perform(Step.all[index])
    wait(500ms)  // A toast takes a moment to leave.
    expect run.tab.is_visible("Undo") == not run.earlier.is_empty()
    expect undo_notices(run.tab).join("") == (run.earlier.last()?.notice else "")
    expect_choices(run.tab, run.now)
  }
}
