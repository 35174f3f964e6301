// What's being looked at, and the figures that follow from it.
import ./choices
import ./rules/coverage { Coverage, count_at, coverage_of, within }
import ./rules/folder { Folder, root }
import ./rules/learners { Limits, find_gaps }
import ./rules/ledger { Ledger }
import ./rules/lessons { Course, Facts, lessons_taken, with_learners }
import ./rules/reviews { Person, workload }
import ./rules/season { Week }
import ./sample/invent

pub var selected = root
var pointed_at: Person? = none
var tabbed_to: Person? = none

pub live history = invent.history(choices.seed)
pub live files = @history.files()

live ledger = Ledger(@history, choices.scoring)

pub live surveyed = @ledger.surveyed
pub live facts = Facts(@ledger, choices.calendar, choices.max_workload)
pub live courses = @facts.work_out(choices.entries)
pub live counted: List<Course> = if choices.counts_entries { @courses } else { [] }

// Unlike `surveyed`, this has the ready learners who count in that week.
fn coverages_in(week: Week) -> List<Coverage> { with_learners(@surveyed, @counted, week) }

fn away_in(week: Week) -> List<Person> { choices.calendar.away_in(week, @history.team) }

pub live uncovered_by_week =
  Week.all.map(week => count_at(coverages_in(week), away_in(week), :uncovered))

// The rest are for the week that's showing.
pub live away = away_in(choices.week)
pub live coverages = coverages_in(choices.week)
pub live inside = within(@coverages, @selected)
pub live is_parent_selected = @inside.any(coverage => coverage.folder != @selected)
pub live selected_coverage = coverage_of(@history, @coverages, @selected, choices.scoring.half_life)

live limits = Limits { away: @away, max_workload: choices.max_workload }
pub live gaps = find_gaps(@history, @coverages, @limits, choices.scoring.half_life)

// The proofs don't cover what `find_gaps` is given, so every page test checks this after each
// event.
tested claim every gap in @gaps {
  if gap.learner is some(learner) {
    not choices.calendar.is_away(learner, choices.week)
      and workload(@history.changes, learner) <= choices.max_workload
  }
}

// Nor do they cover what the plan is worked out from.
tested claim every course in @courses {
  if course.outcome is :booked(lessons, _) {
    person = course.entry.person
    workload(@history.changes, person) + lessons_taken(@courses, person) <= choices.max_workload
      and every lesson in lessons {
        not choices.calendar.is_away(person, lesson.week)
          and if lesson.teacher is some(teacher) {
            not choices.calendar.is_away(teacher, lesson.week)
          }
      }
  }
}

// The map picks out the folders of the person whose name the keyboard or the pointer came to last.
pub live spotlight = @tabbed_to else @pointed_at

pub fn point_at(person: Person?) { (@pointed_at, @tabbed_to) = (person, none) }

pub fn tab_to(person: Person?) { @tabbed_to = person }

// A name that goes with its team never hears the pointer or the focus leave.
task forget_names {
  restart on choices.seed

  point_at(none)
}

pub fn select(folder: Folder) { @selected = folder }

// Picking the selected folder again goes back to the whole repository.
pub fn toggle_selected(folder: Folder) {
  @selected = if folder == @selected { root } else { folder }
}
