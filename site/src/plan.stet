// The maintainer's choices, which are saved in the browser.
import json { Json }
import storage
import ./rules/coverage { Bar, Scoring }
import ./rules/familiarity { HalfLife }
import ./rules/reviews { Person }
import ./rules/season { Schedule, Week }
import ./sample/invent

const first_seed = 4

pub type WorkloadLimit = Int where 0 <= it <= 40

// A first visit opens in the middle of the season, where there's most to see.
data Plan {
  seed: Int,
  schedule: Schedule,
  week: Week = :jul_26,
  scoring: Scoring = Scoring {},
  max_workload: WorkloadLimit = 15,
}

Plan is Json

live saved = storage.slot("plan", Plan { seed: first_seed, schedule: invent.schedule(first_seed) })

pub live seed = @saved.value.seed
pub live schedule = @saved.value.schedule
pub live week = @saved.value.week
pub live scoring = @saved.value.scoring
pub live max_workload = @saved.value.max_workload

pub fn show_week(chosen: Week) { @saved.change(plan => plan.week = chosen) }

// This also turns to that week, so that the map shows what the change did.
pub fn mark(person: Person, during: Week, is_away: Bool) {
  @saved.change(plan => {
    plan.schedule.mark(person, during, is_away)
    plan.week = during
  })
}

pub fn set_max_workload(limit: WorkloadLimit) { @saved.change(plan => plan.max_workload = limit) }

pub fn set_half_life(days: HalfLife) { @saved.change(plan => plan.scoring.half_life = days) }

pub fn set_bar(bar: Bar) { @saved.change(plan => plan.scoring.bar = bar) }
