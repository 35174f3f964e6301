// Draws long runs of steps, and checks that Undo leads back through every calendar that was
// replaced, until the newest is edited or the offer runs out.
import random { Rng }
import test_tabs { BrowserTab, css, open_tab, wait }
import ./model { Choices }

with test_tabs

type Step = invent_team | clear_all | undo | tick | let_offer_run_out

const odds = [3.0, 2.0, 5.0, 2.0, 0.5]

// `earlier` has all that Undo should lead back through, with the newest last.
data Run { tab: BrowserTab, now: Choices = Choices {}, earlier: List<Choices> = [] }

fn Run.perform(edit self, step: Step, edit rng: Rng) {
  match step {
    :invent_team => {
      @tab.click("Invent another team")
      @earlier.push(@now)
      @now = Choices { ..@now, seed: @now.seed + 1, absences: model.vacations(@now.seed + 1) }
    }
    :clear_all => if not @now.absences.is_empty() {
      @tab.click("Clear all")
      @earlier.push(@now)
      @now.absences = []
    }
    :undo => if @earlier.pop() is some(earlier) {
      @tab.click("Undo")
      @now = Choices { ..@now, seed: earlier.seed, absences: earlier.absences }
    }
    :tick => {
      person = @now.history().team[rng.below(12)]
      @tab.click("{person} is away")
      @earlier = []
      @now.toggle(person)
    }
    :let_offer_run_out => {
      wait(11s)
      @earlier = []
    }
  }
}

fn expect_calendar(tab: BrowserTab, choices: Choices) {
  expect tab.texts(css(".pairs thead th")) == choices.history().team
  expect tab.count(css(".slot[aria-pressed=true]")) == choices.absences.size
  for absence in choices.absences {
    label = "{absence.person} is away in the week of {absence.week.label()}"
    expect tab.attribute(css(".slot[aria-label='{label}']"), "aria-pressed") == "true"
  }
}

test "Undo brings back every calendar that was replaced, and never erases an edit" {
  set_time_limit(120s)
  var rng = random.new(each(1..=3)), run = Run { tab: open_tab("/") }
  for _ in 0..30 {
    run.perform(Step.all[rng.weighted(odds) else panic("a step has to have a chance")], edit rng)
    wait(500ms)  // A toast takes a moment to leave.
    expect run.tab.is_visible("Undo") == not run.earlier.is_empty()
    expect_calendar(run.tab, run.now)
  }
}
