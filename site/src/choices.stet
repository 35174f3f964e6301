// The maintainer's choices, which are saved in the browser. The changes that can be undone are made
// in undo.stet.
import json { Json }
import storage
import ./rules/coverage { Bar, Scoring }
import ./rules/familiarity { HalfLife }
import ./rules/ledger { Ledger }
import ./rules/lessons { Entry, Facts }
import ./rules/offers
import ./rules/reviews { Person }
import ./rules/season { Calendar, Week }
import ./sample/invent

const first_seed = 4

pub type WorkloadLimit = Int where 0 <= it <= 40

// A first visit opens in the middle of the season, where there's most to see.
data Choices {
  seed: Int,
  calendar: Calendar,
  week: Week = :jul_26,
  scoring: Scoring = Scoring {},
  max_workload: WorkloadLimit = 15,
  entries: List<Entry> = [],  // The learning plan, with the oldest first.
  counts_entries: Bool = true,
}

// The calendar has always been saved under this name.
Choices is Json { calendar as "schedule" }

// The team, its calendar and its learning plan: all that a fresh start or its Undo can replace.
pub data Snapshot { seed: Int, calendar: Calendar, entries: List<Entry> }

fn Choices.snapshot(self) -> Snapshot {
  Snapshot { seed: @seed, calendar: @calendar, entries: @entries }
}

fn Choices.restore(edit self, snapshot: Snapshot) {
  @seed = snapshot.seed
  @calendar = snapshot.calendar
  @entries = snapshot.entries
}

// Another tab may have changed anything, so this doesn't use the figures that are on the page.
fn Choices.fill_plan(edit self) {
  facts = Facts(Ledger(invent.history(@seed), @scoring), @calendar, @max_workload)
  offers.fill(facts, edit @entries)
}

// The key is older than the learning plan, and has to stay for people's saves to be found.
live saved =
  storage.slot("plan", Choices { seed: first_seed, calendar: invent.calendar(first_seed) })

pub live seed = @saved.value.seed
pub live calendar = @saved.value.calendar
pub live week = @saved.value.week
pub live scoring = @saved.value.scoring
pub live max_workload = @saved.value.max_workload
pub live entries = @saved.value.entries
pub live counts_entries = @saved.value.counts_entries
pub live snapshot = @saved.value.snapshot()

pub fn show_week(chosen: Week) { @saved.change(choices => choices.week = chosen) }

// This also turns to that week, so that the map shows what the change did.
pub fn mark(person: Person, during: Week, is_away: Bool) {
  @saved.change(choices => {
    choices.calendar.mark(person, during, is_away)
    choices.week = during
  })
}

pub fn set_max_workload(limit: WorkloadLimit) {
  @saved.change(choices => choices.max_workload = limit)
}

pub fn set_half_life(days: HalfLife) { @saved.change(choices => choices.scoring.half_life = days) }

pub fn set_bar(bar: Bar) { @saved.change(choices => choices.scoring.bar = bar) }

// Another tab may have invented a team that this tab hasn't heard of, and the entry isn't for that.
pub fn set_entry(entry: Entry, is_planned: Bool) {
  shown_seed = @seed
  @saved.change(choices => {
    if choices.seed != shown_seed { return }
    if is_planned {
      choices.entries.push_unique(entry)
    } else {
      choices.entries.retain(it => it != entry)
    }
  })
}

pub fn count_plan(is_on: Bool) { @saved.change(choices => choices.counts_entries = is_on) }

pub fn fill_plan() { @saved.change(choices => choices.fill_plan()) }

// `replacement` is given the newest saved snapshot, which may be from a save that this tab hasn't
// heard of. That's also the one that's returned.
pub fn replace_snapshot(replacement: pure fn(Snapshot) -> Snapshot) -> Snapshot {
  @saved.change(choices => {
    before = choices.snapshot()
    choices.restore(replacement(before))
    before
  })
}
