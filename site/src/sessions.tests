// Plays whole sessions on the page and on the model, and compares the two.
import random
import test_tabs { BrowserTab, css, open_tab }
import ./helpers { click_on_map, open_with, set_scoring }
import ./model { Choices }
import ./player { Player }
import ./rules/season { Week }
import ./views/calendar { expect_calendar, expect_ticks_and_badges }
import ./views/changes { expect_changes }
import ./views/gaps { expect_gaps }
import ./views/learning_plan { expect_learning_plan }
import ./views/map { expect_learners_as_listed, expect_map }
import ./views/pair_grid { expect_grid }
import ./views/reviewer_loads { expect_loads }

with test_tabs

type Step =
  | invent_team
  | clear_all
  | undo
  | reload
  | show(Week)
  | tick(member: Int)
  | tick_first_learner
  | click_square(member: Int, week: Week)
  | click_folder(folder: Int)
  | click_parent(folder: Int)
  | set_limit(Int)
  | set_scoring(half_life: Int, bar: Int)
  | add_offer(number: Int)
  | remove_oldest_entry
  | fill
  | empty
  | flip_switch

// A step that the page doesn't offer just then is skipped.
fn perform(edit player: Player, step: Step) {
  tab = copy player.tab
  team = player.choices.history().team
  match step {
    :invent_team => player.invent_team()
    :clear_all => if not player.choices.absences.is_empty() { player.clear_all() }
    :undo => if not player.earlier.is_empty() { player.undo() }
    :reload => {
      tab.reload()
      player.choices.path = ""
      player.end_undo()
    }
    :show(week) => {
      tab.click("Week of {week.label()}")
      player.choices.week = week
    }
    :tick(index) => player.tick(team[index])
    :tick_first_learner => if tab.texts(css(".learner b")).first() is some(person) {
      player.tick(person)
    }
    :click_square(index, week) => {
      tab.click("{team[index]} is away in the week of {week.label()}")
      player.choices.week = week
      player.choices.toggle(team[index])
      player.end_undo()
    }
    :click_folder(index) => toggle_selected(edit player, model.paths()[index])
    :click_parent(index) => toggle_selected(edit player, model.paths()[index].cut_last('/').0)
    :set_limit(limit) => {
      tab.type("Workload limit", "{limit}")
      player.choices.limit = limit
    }
    :set_scoring(half_life, bar) => {
      set_scoring(tab, half_life: half_life, bar: bar)
      player.choices = Choices { ..player.choices, half_life, bar }
    }
    :add_offer(number) => {
      offered = player.choices.learning_plan().flat_map(row => row.offers.map(offer => model.Entry {
        person: offer.person,
        path: row.path,
      }))

      if not offered.is_empty() { player.add(offered[number % offered.size]) }
    }
    :remove_oldest_entry => if not player.choices.entries.is_empty() {
      entry = player.choices.entries.remove(0)
      tab.click("Remove {entry.person} from {entry.path}")
      player.end_undo()
    }
    :fill => {
      tab.click("Fill")
      count = player.choices.entries.size
      player.choices.fill()
      if player.choices.entries.size > count { player.end_undo() }
    }
    :empty => if not player.choices.entries.is_empty() { player.empty() }
    :flip_switch => {
      tab.click("Count the plan")
      player.choices.counts_entries = not player.choices.counts_entries
    }
  }
}

fn toggle_selected(edit player: Player, path: Str) {
  click_on_map(player.tab, path)
  player.choices.path = if path == player.choices.path { "" } else { path }
}

// Reading every panel takes a while, so that waits for the last step.
fn play(edit player: Player, steps: [Step]) {
  for step in steps {
    perform(edit player, step)
    player.expect_undo_offer()
    expect_learners_are_free(player.tab, player.choices)
  }

  expect_page(player.tab, player.choices)
}

fn expect_page(tab: BrowserTab, choices: Choices) {
  expect_gaps(tab, choices)
  expect_map(tab, choices)
  expect_learners_as_listed(tab)
  expect_calendar(tab, choices)
  expect_ticks_and_badges(tab, choices)
  expect_loads(tab, choices)
  expect_grid(tab, choices)
  expect_changes(tab, choices)
  expect_learning_plan(tab, choices)
}

// This doesn't ask the model who should be picked, so it can't share a mistake in that.
fn expect_learners_are_free(tab: BrowserTab, choices: Choices) {
  history = choices.history()
  for learner in Set.of(tab.texts(css(".learner b, .suggested"))) {
    expect not tab.is_checked("{learner} is away")
    expect model.workload(history, learner) <= choices.limit
  }
}

test "another team has its own figures, and learners who are in and within the limit" {
  set_time_limit(120s)
  var player = Player { tab: open_tab("/") }
  play(edit player, [Step.set_limit(9), :click_parent(10)] + [Step.invent_team].repeat(each(1..=3)))
  expect player.tab.count(css(".learner")) > 0
  play(edit player, [:tick_first_learner])
}

test "after Undo, the learners follow the old team's absences and the latest limit" {
  set_time_limit(120s)
  var player = Player { tab: open_tab("/") }
  start_over = each(Step.invent_team, :clear_all)
  play(edit player, [:show(:aug_2), :tick_first_learner, start_over, :set_limit(8), :undo])
  expect player.tab.count(css(".learner")) > 0
}

test "a second tab follows another team, and its Undo" {
  set_time_limit(480s)
  var player = Player { tab: open_tab("/") }
  other = open_tab("/")
  play(edit player, [:invent_team, :set_scoring(60, 4)])
  expect_page(other, player.choices)
  play(edit player, [:undo])
  expect_page(other, player.choices)
}

test "with a full plan, each panel counts it or not as it should, and with the switch off none does" {
  set_time_limit(240s)
  (draw, click) = each((7, Step.click_parent(6)), (8, Step.click_folder(6)))
  choices = model.drawn_choices(draw)
  var player = Player { tab: open_with(choices), choices }
  play(edit player, [:fill, :show(:aug_9), :set_limit(13), click])
  expect player.tab.count(css(".tile .mark-ready")) > 0 and player.tab.count(css(".on-hold")) > 0
  play(edit player, [:flip_switch])
  expect player.tab.count(css(".tile .mark-ready")) == 0
}

// One step of every kind, in any order. Stet would generate 200 sessions, which take minutes.
fn shuffled_steps(seed: Int) -> List<Step> {
  var rng = random.new(seed)
  var steps: List<Step> = [
    :invent_team,
    :clear_all,
    :undo,
    :reload,
    :show(Week.all[rng.below(8)]),
    :tick(rng.below(12)),
    :tick_first_learner,
    :click_square(rng.below(12), Week.all[rng.below(8)]),
    :click_folder(rng.below(27)),
    :click_parent(rng.below(27)),
    :set_limit(rng.between(0, 40)),
    :set_scoring(30 * rng.between(1, 12), rng.between(1, 8)),
    :add_offer(rng.below(100)),
    :remove_oldest_entry,
    :fill,
    :empty,
    :flip_switch,
  ]
  rng.shuffle(edit steps)
  steps
}

test "the page agrees with the model, whatever order the steps come in" {
  set_time_limit(240s)
  var player = Player { tab: open_tab("/") }
  for steps in shuffled_steps(each(1..=6)).chunks(6) { play(edit player, steps) }
}
