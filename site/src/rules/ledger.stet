// What the learning plan needs to know of the history. The plan asks about most of the team in most
// folders after every change to the calendar, which is too slow if each answer reads the history.
import ./coverage { Coverage }
import ./familiarity { HalfLife, score }
import ./folder { Folder }
import ./reviews { History, Person, workload }

// How someone stands with a folder. `is_nearby` says whether they review nearby code.
pub data Standing { person: Person, familiarity: Int, is_nearby: Bool }

// A folder of files, with its reviewers as in the survey, and a standing for everyone on the team.
pub data Subject { folder: Folder, experts: List<Person>, standings: List<Standing> }

pub data Ledger { subjects: List<Subject>, workloads: Map<Person, Int> }

// `folders` is the survey.
pub fn Ledger.new(history: History, folders: [Coverage], half_life: HalfLife) -> Ledger {
  Ledger {
    subjects: folders.map(coverage => Subject(history, coverage, half_life)),
    workloads: Map.of(history.team, person => (person, workload(history.changes, person))),
  }
}

fn Subject.new(history: History, coverage: Coverage, half_life: HalfLife) -> Subject {
  parent = coverage.folder.parent()
  standings = history.team.map(person => Standing {
    person,
    familiarity: score(history.changes, person, coverage.folder, half_life),
    is_nearby: history.changes.any(change => change.counts_for(person, parent)),
  })

  Subject { folder: coverage.folder, experts: coverage.experts, standings }
}
