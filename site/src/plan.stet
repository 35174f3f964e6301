// The maintainer's choices, which are saved in the browser.
import json { Json }
import storage
import widgets/toasts
import ./rules/coverage { Bar, Scoring }
import ./rules/familiarity { HalfLife }
import ./rules/reviews { Person }
import ./rules/season { Schedule, Week }
import ./sample/invent

const first_seed = 4

pub type WorkloadLimit = Int where 0 <= it <= 40

// A first visit opens in the middle of the season, where there's most to see.
data Plan {
  seed: Int,
  schedule: Schedule,
  week: Week = :jul_26,
  scoring: Scoring = Scoring {},
  max_workload: WorkloadLimit = 15,
}

Plan is Json

// A team and its calendar as they were, and the message that said they'd been replaced.
data Replaced { seed: Int, schedule: Schedule, message: Text }

// What Undo leads back through, with the newest last.
var replaced: List<Replaced> = []

live saved = storage.slot(
  "plan",
  Plan { seed: first_seed, schedule: invent.schedule(first_seed) },
  on.outside_change: withdraw_undo(),
)

pub live seed = @saved.value.seed
pub live schedule = @saved.value.schedule
pub live week = @saved.value.week
pub live scoring = @saved.value.scoring
pub live max_workload = @saved.value.max_workload

pub fn show_week(chosen: Week) { @saved.change(plan => plan.week = chosen) }

// This also turns to that week, so that the map shows what the change did.
pub fn mark(person: Person, during: Week, is_away: Bool) {
  withdraw_undo()
  @saved.change(plan => {
    plan.schedule.mark(person, during, is_away)
    plan.week = during
  })
}

pub fn set_max_workload(limit: WorkloadLimit) { @saved.change(plan => plan.max_workload = limit) }

pub fn set_half_life(days: HalfLife) { @saved.change(plan => plan.scoring.half_life = days) }

pub fn set_bar(bar: Bar) { @saved.change(plan => plan.scoring.bar = bar) }

pub fn clear_schedule() { start_over(@seed, Schedule {}, "The calendar is clear.") }

pub fn invent_team() {
  start_over(@seed + 1, invent.schedule(@seed + 1), "Here's another team.")
}

fn start_over(new_seed: Int, new_schedule: Schedule, message: Text) {
  @replaced.push(Replaced { seed: @seed, schedule: @schedule, message })
  set_schedule(new_seed, new_schedule)
  offer_undo()
}

// Each Undo is followed by an offer of the one before, so that a double click loses nothing.
action offer_undo() {
  restart if running

  while @replaced.last() is some(last) {
    earlier = copy last
    if not await toasts.show_with_button(earlier.message, "Undo") { break }
    _ = @replaced.pop()
    set_schedule(earlier.seed, earlier.schedule)
  }

  @replaced = []
}

// Once the new schedule has been edited, here or in another tab, Undo would erase that work.
fn withdraw_undo() {
  offer_undo.stop()
  @replaced = []
}

fn set_schedule(team_seed: Int, absences: Schedule) {
  @saved.change(plan => {
    plan.seed = team_seed
    plan.schedule = absences
  })
}
