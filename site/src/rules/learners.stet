// Lists the uncovered folders, and suggests someone to learn each.
import ./coverage { Coverage }
import ./familiarity { HalfLife, score }
import ./folder { Folder }
import ./reviews { History, Person, review_count, workload }

// Someone who has made a start on the folder itself has less to learn than someone who only knows
// its neighbors, so those reviews count this many times more.
const head_start_bonus = 4

// Who can't be asked: anyone who's away, or whose workload is over `max_workload`.
pub data Limits { away: List<Person>, max_workload: Int }

fn Limits.allow(self, history: History, person: Str) -> Bool {
  not @away.has(person) and workload(history.changes, person) <= @max_workload
}

// An uncovered folder. All of its `experts`, if it has any, are away.
pub data Gap { key folder: Folder, experts: List<Person>, learner: Person? }

// Nearby code is whatever the folder's parent holds, which includes the folder itself.
pub fn neighbors(history: History, folder: Folder) -> List<Person> {
  history.team.filter(person => review_count(history.changes, person, folder.parent()) > 0)
}

spec fn may_learn(history: History, limits: Limits, person: Person, folder: Folder) -> Bool {
  not limits.away.has(person)
    and workload(history.changes, person) <= limits.max_workload
    and review_count(history.changes, person, folder.parent()) > 0
}

pub fn find_gaps(
  history: History,
  folders: [Coverage],
  limits: Limits,
  half_life: HalfLife,
) -> List<Gap> {
  // The list has exactly the uncovered folders.
  spec uncovered = folders.filter(coverage => coverage.level(limits.away) == :uncovered)
  claim result.map(gap => gap.folder) == uncovered.map(coverage => coverage.folder)

  // A learner is never away or over the workload, and a folder only goes without if it has to.
  claim every gap in result {
    match gap.learner {
      some(learner) => history.team.has(learner) and may_learn(history, limits, learner, gap.folder)
      none => every person in history.team { not may_learn(history, limits, person, gap.folder) }
    }
  }

  var gaps = List<Gap>()
  for coverage in folders {
    if coverage.level(limits.away) != :uncovered { continue }
    learner = pick_learner(history, coverage.folder, limits, half_life, gaps)
    gaps.push(Gap { folder: coverage.folder, experts: coverage.experts, learner })
  }

  gaps
}

// Picks the best fit. Someone's fit is divided among the folders that they'd have to learn, so
// that one well-read person isn't handed everything.
fn pick_learner(
  history: History,
  folder: Folder,
  limits: Limits,
  half_life: HalfLife,
  earlier: [Gap],
) -> Person? {
  free = neighbors(history, folder).filter(person => limits.allow(history, person))
  free.max_by(
    person => fit(history, person, folder, half_life)
      / (1 + earlier.count(gap => gap.learner == person))
  )
}

fn fit(history: History, person: Str, folder: Folder, half_life: HalfLife) -> Int {
  nearby = score(history.changes, person, folder.parent(), half_life)
  nearby + head_start_bonus * score(history.changes, person, folder, half_life)
}
