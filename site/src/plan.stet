// The maintainer's choices, which are saved in the browser.
import json { Json }
import storage
import ./rules/reviews { Person }
import ./rules/season { Schedule, Week }
import ./sample/invent

const first_seed = 4

// A first visit opens in the middle of the season, where there's most to see.
data Plan { seed: Int, schedule: Schedule, week: Week = :jul_26 }
Plan is Json

live saved = storage.slot("plan", Plan { seed: first_seed, schedule: invent.schedule(first_seed) })

pub live seed = @saved.value.seed
pub live schedule = @saved.value.schedule
pub live week = @saved.value.week

pub fn show_week(chosen: Week) { @saved.change(plan => plan.week = chosen) }

// This also turns to that week, so that the map shows what the change did.
pub fn mark(person: Person, during: Week, is_away: Bool) {
  @saved.change(plan => {
    plan.schedule.mark(person, during, is_away)
    plan.week = during
  })
}
