// Plays whole sessions on the page and on the model, and compares the two.
import random
import test_tabs { BrowserTab, css, open_tab, wait }
import ./helpers { click_on_map, open_with, set_scoring }
import ./model { Choices }
import ./rules/season { Week }
import ./views/changes { expect_changes }
import ./views/gaps { expect_gaps }
import ./views/learning_plan { expect_learning_plan }
import ./views/map { expect_learners_as_listed, expect_map }
import ./views/pair_grid { expect_grid }
import ./views/planner { expect_calendar, expect_ticks_and_badges }
import ./views/reviewers { expect_loads }

with test_tabs

type Step =
  | invent_team
  | clear_all
  | undo
  | reload
  | show(Week)
  | tick(member: Int)
  | tick_first_learner
  | click_square(member: Int, week: Week)
  | click_folder(folder: Int)
  | click_parent(folder: Int)
  | set_limit(Int)
  | set_scoring(half_life: Int, bar: Int)
  | add_offer(number: Int)
  | remove_oldest_entry
  | fill
  | empty
  | flip_switch

// `earlier` has the choices that Undo leads back through, with the newest last.
data Session { tab: BrowserTab, choices: Choices = Choices {}, earlier: List<Choices> = [] }

fn Session.perform(edit self, step: Step) {
  team = @choices.history().team
  match step {
    :invent_team => {
      @tab.click("Invent another team")
      @earlier.push(@choices)
      @choices.seed += 1
      @choices.absences = model.vacations(@choices.seed)
      @choices.entries = []
    }
    :clear_all => if not @choices.absences.is_empty() {
      @tab.click("Clear all")
      @earlier.push(@choices)
      @choices.absences = []
    }
    :undo => if @earlier.pop() is some(earlier) {
      @tab.click("Undo")
      @choices = Choices { ..@choices, seed: earlier.seed, absences: earlier.absences }
      @choices.entries = earlier.entries
    }
    :reload => {
      @tab.reload()
      @earlier = []
      @choices.path = ""
    }
    :show(week) => {
      @tab.click("Week of {week.label()}")
      @choices.week = week
    }
    :tick(index) => @tick(team[index])
    :tick_first_learner => if @tab.texts(css(".learner b")).first() is some(person) {
      @tick(person)
    }
    :click_square(index, week) => {
      @tab.click("{team[index]} is away in the week of {week.label()}")
      @earlier = []
      @choices.week = week
      @choices.toggle(team[index])
    }
    :click_folder(index) => @click_on_map(model.paths()[index])
    :click_parent(index) => @click_on_map(model.paths()[index].cut_last('/').0)
    :set_limit(limit) => {
      @tab.type("Workload limit", "{limit}")
      @choices.limit = limit
    }
    :set_scoring(half_life, bar) => {
      set_scoring(@tab, half_life: half_life, bar: bar)
      @choices = Choices { ..@choices, half_life, bar }
    }
    :add_offer(number) => {
      offered = @choices.learning_plan().flat_map(row => row.offers.map(offer => model.Entry {
        person: offer.person,
        path: row.path,
      }))

      if offered.is_empty() { return }
      entry = offered[number % offered.size]
      @tab.click("Add {entry.person} to {entry.path}")
      @choices.entries.push(entry)
      @earlier = []
    }
    :remove_oldest_entry => if not @choices.entries.is_empty() {
      entry = @choices.entries.remove(0)
      @tab.click("Remove {entry.person} from {entry.path}")
      @earlier = []
    }
    :fill => {
      @tab.click("Fill")
      count = @choices.entries.size
      @choices.fill()
      if @choices.entries.size > count { @earlier = [] }
    }
    :empty => if not @choices.entries.is_empty() {
      @tab.click("Empty")
      @earlier.push(@choices)
      @choices.entries = []
    }
    :flip_switch => {
      @tab.click("Count the plan")
      @choices.counts_entries = not @choices.counts_entries
    }
  }
}

fn Session.tick(edit self, person: Text) {
  @tab.click("{person} is away")
  @earlier = []
  @choices.toggle(person)
}

fn Session.click_on_map(edit self, path: Str) {
  click_on_map(@tab, path)
  @choices.path = if path == @choices.path { "" } else { path }
}

// Reading every panel takes a while, so that waits for the last step.
fn Session.play(edit self, steps: [Step]) {
  for step in steps {
    @perform(step)
    wait(500ms)  // A toast takes a moment to leave.
    expect @tab.is_visible("Undo") == not @earlier.is_empty()
    expect_learners_are_free(@tab, @choices)
  }

  expect_page(@tab, @choices)
}

fn expect_page(tab: BrowserTab, choices: Choices) {
  expect_gaps(tab, choices)
  expect_map(tab, choices)
  expect_learners_as_listed(tab)
  expect_calendar(tab, choices)
  expect_ticks_and_badges(tab, choices)
  expect_loads(tab, choices)
  expect_grid(tab, choices)
  expect_changes(tab, choices)
  expect_learning_plan(tab, choices)
}

// This doesn't ask the model who should be picked, so it can't share a mistake in that.
fn expect_learners_are_free(tab: BrowserTab, choices: Choices) {
  history = choices.history()
  for learner in Set.of(tab.texts(css(".learner b, .suggested"))) {
    expect not tab.is_checked("{learner} is away")
    expect model.workload(history, learner) <= choices.limit
  }
}

test "another team has its own figures, and learners who are in and within the limit" {
  set_time_limit(120s)
  var session = Session { tab: open_tab("/") }
  session.play([Step.set_limit(9), :click_parent(10)] + [Step.invent_team].repeat(each(1..=3)))
  expect session.tab.count(css(".learner")) > 0
  session.play([:tick_first_learner])
}

test "after Undo, the learners follow the old team's absences and the latest limit" {
  set_time_limit(120s)
  var session = Session { tab: open_tab("/") }
  start_over = each(Step.invent_team, :clear_all)
  session.play([:show(:aug_2), :tick_first_learner, start_over, :set_limit(8), :undo])
  expect session.tab.count(css(".learner")) > 0
}

test "a second tab follows another team, and its Undo" {
  set_time_limit(480s)
  var session = Session { tab: open_tab("/") }
  other = open_tab("/")
  session.play([:invent_team, :set_scoring(60, 4)])
  expect_page(other, session.choices)
  session.play([:undo])
  expect_page(other, session.choices)
}

test "with a full plan, each panel counts it or not as it should, and with the switch off none does" {
  set_time_limit(240s)
  (draw, click) = each((7, Step.click_parent(6)), (8, Step.click_folder(6)))
  choices = model.drawn_choices(draw)
  var session = Session { tab: open_with(choices), choices }
  session.play([:fill, :show(:aug_9), :set_limit(13), click])
  expect session.tab.count(css(".tile .ready")) > 0 and session.tab.count(css(".on-hold")) > 0
  session.play([:flip_switch])
  expect session.tab.count(css(".tile .ready")) == 0
}

// One step of every kind, in any order. Stet would generate 200 sessions, which take minutes.
fn shuffled_steps(seed: Int) -> List<Step> {
  var rng = random.new(seed)
  var steps: List<Step> = [
    :invent_team,
    :clear_all,
    :undo,
    :reload,
    :show(Week.all[rng.below(8)]),
    :tick(rng.below(12)),
    :tick_first_learner,
    :click_square(rng.below(12), Week.all[rng.below(8)]),
    :click_folder(rng.below(27)),
    :click_parent(rng.below(27)),
    :set_limit(rng.between(0, 40)),
    :set_scoring(30 * rng.between(1, 12), rng.between(1, 8)),
    :add_offer(rng.below(100)),
    :remove_oldest_entry,
    :fill,
    :empty,
    :flip_switch,
  ]
  rng.shuffle(edit steps)
  steps
}

test "the page agrees with the model, whatever order the steps come in" {
  set_time_limit(240s)
  var session = Session { tab: open_tab("/") }
  for steps in shuffled_steps(each(1..=6)).chunks(6) { session.play(steps) }
}
