// What the learning plan needs to know of the history. The plan asks about most of the team in most
// folders after every change to the calendar, which is too slow if each answer reads the history.
import ./coverage { Bar, Coverage, Scoring, survey }
import ./familiarity { HalfLife, score }
import ./folder { Folder }
import ./reviews { History, Person, review_count, workload }

// How someone stands with a folder. `is_nearby` says whether they review nearby code.
pub data Standing { person: Person, familiarity: Int, is_nearby: Bool }

// A folder of files, with its reviewers as in the survey, and a standing for everyone on the team.
pub data Subject { folder: Folder, reviewers: List<Person>, standings: List<Standing> }

// Other files can't build one, so all of its parts come from the same history and scoring.
pub type Ledger {
  pub readonly surveyed: List<Coverage>,
  pub readonly bar: Bar,
  pub readonly subjects: List<Subject>,
  pub readonly workloads: Map<Person, Int>,
}

pub fn Ledger.new(history: History, scoring: Scoring) -> Ledger {
  claim result.surveyed == survey(history, scoring) and result.bar == scoring.bar
  claim result.subjects
    == survey(history, scoring).map(coverage => Subject(history, coverage, scoring.half_life))
  claim every person, load in result.workloads { load == workload(history.changes, person) }
  claim every person in history.team { result.workloads.has(person) }

  surveyed = survey(history, scoring)
  subjects = surveyed.map(coverage => Subject(history, coverage, scoring.half_life))
  workloads = Map.of(history.team, person => (person, workload(history.changes, person)))
  Ledger { surveyed, bar: scoring.bar, subjects, workloads }
}

fn Subject.new(history: History, coverage: Coverage, half_life: HalfLife) -> Subject {
  claim result.folder == coverage.folder and result.reviewers == coverage.reviewers
  claim result.standings.map(it => it.person) == history.team
  claim every it in result.standings {
    it.familiarity == score(history.changes, it.person, coverage.folder, half_life)
      and it.is_nearby == (review_count(history.changes, it.person, coverage.folder.parent()) > 0)
  }

  parent = coverage.folder.parent()
  standings = history.team.map(person => Standing {
    person,
    familiarity: score(history.changes, person, coverage.folder, half_life),
    is_nearby: history.changes.any(change => change.counts_for(person, parent)),
  })

  Subject { folder: coverage.folder, reviewers: coverage.reviewers, standings }
}
