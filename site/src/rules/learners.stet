// Lists the uncovered folders, and suggests someone to learn each.
import ./coverage { Coverage, Scoring, count_at, survey }
import ./familiarity { HalfLife, fresh_points, score }
import ./folder { Folder }
import ./reviews { History, Person, review_count, workload }
import ./season { Calendar, Week }

// Someone who has made a start on the folder itself has less to learn than someone who only knows
// its neighbors, so those reviews count this many times more.
const head_start_bonus = 4

// Who can't be asked: anyone who's away, or whose workload is over `max_workload`.
pub data Limits { away: List<Person>, max_workload: Int }

fn Limits.allow(self, history: History, person: Str) -> Bool {
  not @away.has(person) and workload(history.changes, person) <= @max_workload
}

// An uncovered folder. All of its `reviewers`, if it has any, are away.
pub data Gap { key folder: Folder, reviewers: List<Person>, learner: Person? }

// Nearby code is whatever the folder's parent holds, which includes the folder itself.
pub fn neighbors(history: History, folder: Folder) -> List<Person> {
  claim every person: Person { result.has(person) == is_neighbor(history, person, folder) }

  history.team.filter(person => review_count(history.changes, person, folder.parent()) > 0)
}

spec fn is_neighbor(history: History, person: Person, folder: Folder) -> Bool {
  history.team.has(person)
    and any change in history.changes { change.counts_for(person, folder.parent()) }
}

// Who would be the first to qualify as a folder's learner, if the workload limit were raised.
pub fn least_busy_neighbor(history: History, folder: Folder, away: [Person]) -> Person? {
  claim if result is some(person) {
    is_neighbor(history, person, folder) and not away.has(person)
  }

  claim every other in history.team {
    if is_neighbor(history, other, folder) and not away.has(other) {
      result is some(person)
        and workload(history.changes, person) <= workload(history.changes, other)
    }
  }

  present = neighbors(history, folder).filter(person => not away.has(person))
  present.min_by(person => workload(history.changes, person))
}

spec fn may_learn(history: History, limits: Limits, person: Person, folder: Folder) -> Bool {
  not limits.away.has(person)
    and workload(history.changes, person) <= limits.max_workload
    and review_count(history.changes, person, folder.parent()) > 0
}

pub fn find_gaps(
  history: History,
  coverages: [Coverage],
  limits: Limits,
  half_life: HalfLife,
) -> List<Gap> {
  // The list has exactly the uncovered folders, each with its own reviewers.
  spec uncovered = coverages.filter(coverage => coverage.level(limits.away) == :uncovered)
  claim result.map(gap => gap.folder) == uncovered.map(coverage => coverage.folder)
  claim result.map(gap => gap.reviewers) == uncovered.map(coverage => coverage.reviewers)

  // Nobody who's in is given as the reason for a gap.
  claim every gap in result {
    every person in gap.reviewers { limits.away.has(person) }
  }

  // A learner is never away or over the workload, and a folder only goes without if it has to.
  claim every gap in result {
    match gap.learner {
      some(learner) => history.team.has(learner) and may_learn(history, limits, learner, gap.folder)
      none => every person in history.team { not may_learn(history, limits, person, gap.folder) }
    }
  }

  var gaps = List<Gap>()
  for coverage in coverages {
    if coverage.level(limits.away) != :uncovered { continue }
    learner = pick_learner(history, coverage.folder, limits, half_life, gaps)
    gaps.push(Gap { folder: coverage.folder, reviewers: coverage.reviewers, learner })
  }

  gaps
}

// Picks the best fit. Someone's fit is divided among the folders that they'd have to learn, so
// that one well-read person isn't handed everything.
fn pick_learner(
  history: History,
  folder: Folder,
  limits: Limits,
  half_life: HalfLife,
  earlier: [Gap],
) -> Person? {
  free = neighbors(history, folder).filter(person => limits.allow(history, person))
  free.max_by(
    person => fit(history, person, folder, half_life)
      / (1 + earlier.count(gap => gap.learner == person))
  )
}

fn fit(history: History, person: Str, folder: Folder, half_life: HalfLife) -> Int {
  nearby = score(history.changes, person, folder.parent(), half_life)
  nearby + head_start_bonus * score(history.changes, person, folder, half_life)
}

// Puts the survey, the calendar and the list together, with no learning plan. The dashboard also
// counts ready learners, and for that there are just the claims of `find_gaps` and `with_learners`.
pub proof fn weeks_list_is_right(
  history: History,
  scoring: Scoring,
  calendar: Calendar,
  week: Week,
  limits: Limits,
  folder: Folder,
) {
  require limits.away == calendar.away_in(week, history.team)

  spec surveyed = survey(history, scoring)
  spec gaps = find_gaps(history, surveyed, limits, scoring.half_life)
  spec has_files = history.checkout.any(file => file.folder == folder)
    or history.changes.any(change => change.files.any(file => file.folder == folder))
  spec has_reviewer = any person in history.team {
    not calendar.is_away(person, week)
      and score(history.changes, person, folder, scoring.half_life) >= scoring.bar * fresh_points
  }

  claim gaps.any(gap => gap.folder == folder) == (has_files and not has_reviewer)
  claim gaps.all_distinct(gap => gap.folder)
  claim gaps.size == count_at(surveyed, limits.away, :uncovered)
  claim every gap in gaps {
    if gap.learner is some(learner) { not calendar.is_away(learner, week) }
  }
}
