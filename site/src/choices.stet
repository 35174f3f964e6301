// The maintainer's choices, which are saved in the browser.
import json { Json }
import storage
import widgets/toasts
import ./rules/coverage { Bar, Scoring, survey }
import ./rules/familiarity { HalfLife }
import ./rules/ledger { Ledger }
import ./rules/lessons { Entry, Facts }
import ./rules/offers
import ./rules/reviews { Person }
import ./rules/season { Schedule, Week }
import ./sample/invent

const first_seed = 4

pub type WorkloadLimit = Int where 0 <= it <= 40

// A first visit opens in the middle of the season, where there's most to see.
data Choices {
  seed: Int,
  schedule: Schedule,
  week: Week = :jul_26,
  scoring: Scoring = Scoring {},
  max_workload: WorkloadLimit = 15,
  entries: List<Entry> = [],  // The learning plan, with the oldest first.
  counts_entries: Bool = true,
}

Choices is Json

// The team, its calendar and its learning plan: all that Clear all, Empty, Invent another team and
// Undo can replace.
data Snapshot { seed: Int, schedule: Schedule, entries: List<Entry> }

fn Choices.snapshot(self) -> Snapshot {
  Snapshot { seed: @seed, schedule: @schedule, entries: @entries }
}

fn Choices.restore(edit self, snapshot: Snapshot) {
  @seed = snapshot.seed
  @schedule = snapshot.schedule
  @entries = snapshot.entries
}

table FreshStart | message: Str {
  cleared        | "The calendar is clear."
  next_team      | "Here's another team."
  emptied        | "The learning plan is empty."
}

data Replacement { kind: FreshStart, before: Snapshot, after: Snapshot }

// The learning plan is out of sight when another team empties it, so the notice has to say so.
fn Replacement.notice(self) -> Text {
  if @kind != :next_team or @before.entries.is_empty() { return @kind.message }
  count = @before.entries.size.with_noun("entry", "entries")
  "{@kind.message} The learning plan of {count} was emptied."
}

fn Choices.start_over(edit self, kind: FreshStart) -> Replacement {
  before = @snapshot()
  after = match kind {
    :cleared => Snapshot { ..before, schedule: Schedule {} }
    :next_team => Snapshot { seed: @seed +% 1, schedule: invent.schedule(@seed +% 1), entries: [] }
    :emptied => Snapshot { ..before, entries: [] }
  }

  @restore(after)
  Replacement { kind, before, after }
}

// Returns false if the new snapshot has been edited, since going back would erase that work.
fn Choices.undo(edit self, replacement: Replacement) -> Bool {
  if @snapshot() != replacement.after { return false }
  @restore(replacement.before)
  true
}

// Another tab may have changed anything, so this doesn't use the figures that are on the page.
fn Choices.fill_plan(edit self) {
  history = invent.history(@seed)
  ledger = Ledger(history, survey(history, @scoring), @scoring.half_life)
  facts = Facts { ledger, bar: @scoring.bar, schedule: @schedule, max_workload: @max_workload }
  offers.fill(facts, edit @entries)
}

// The key is older than the learning plan, and has to stay for people's saves to be found.
live saved =
  storage.slot("plan", Choices { seed: first_seed, schedule: invent.schedule(first_seed) })

// What Undo leads back through, with the newest last.
var replacements: List<Replacement> = []

pub live seed = @saved.value.seed
pub live schedule = @saved.value.schedule
pub live week = @saved.value.week
pub live scoring = @saved.value.scoring
pub live max_workload = @saved.value.max_workload
pub live entries = @saved.value.entries
pub live counts_entries = @saved.value.counts_entries

pub fn show_week(chosen: Week) { @saved.change(choices => choices.week = chosen) }

// This also turns to that week, so that the map shows what the change did.
pub fn mark(person: Person, during: Week, is_away: Bool) {
  @saved.change(choices => {
    choices.schedule.mark(person, during, is_away)
    choices.week = during
  })
}

pub fn set_max_workload(limit: WorkloadLimit) {
  @saved.change(choices => choices.max_workload = limit)
}

pub fn set_half_life(days: HalfLife) { @saved.change(choices => choices.scoring.half_life = days) }

pub fn set_bar(bar: Bar) { @saved.change(choices => choices.scoring.bar = bar) }

// Another tab may have invented a team that this tab hasn't heard of, and the entry isn't for that.
pub fn set_entry(entry: Entry, is_planned: Bool) {
  shown_seed = @seed
  @saved.change(choices => {
    if choices.seed != shown_seed { return }
    if is_planned {
      choices.entries.push_unique(entry)
    } else {
      choices.entries.retain(it => it != entry)
    }
  })
}

pub fn count_plan(is_on: Bool) { @saved.change(choices => choices.counts_entries = is_on) }

pub fn fill_plan() { @saved.change(choices => choices.fill_plan()) }

pub fn empty_plan() { start_over(:emptied) }

pub fn clear_calendar() { start_over(:cleared) }

pub fn invent_team() { start_over(:next_team) }

// This works from the choices that `change` gives, since another tab may have saved some that this
// tab hasn't heard of.
fn start_over(kind: FreshStart) {
  replacement = @saved.change(choices => choices.start_over(kind))
  @replacements.push(replacement)
}

// Undo is on offer while the snapshot is as the newest replacement left it, whichever tab might
// edit it. Each Undo is followed by an offer of the one before, so a double click loses nothing.
task offer_undo {
  restart on @replacements, @seed, @schedule, @entries

  newest = copy (@replacements.last() else return)
  is_offered = @saved.value.snapshot() == newest.after
  if is_offered and await toasts.show_with_button(newest.notice(), "Undo") {
    _ = @replacements.pop()
    if not @saved.change(choices => choices.undo(newest)) {
      changed = if @entries == newest.after.entries { "calendar" } else { "learning plan" }
      toasts.show("Nothing was undone, since another tab has changed the {changed}.")
    }
  } else {
    @replacements = []
  }
}
