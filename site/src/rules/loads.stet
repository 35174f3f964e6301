// How much reviewing each person does in a folder.
import fields
import ./familiarity { HalfLife, score }
import ./folder { Folder }
import ./reviews { History, Person, recent_count, review_count, workload }

// All but the workload are for the one folder.
pub data Load { person: Person, familiarity: Int, reviews: Int, recent: Int, workload: Int }
pub Load is fields.Fields

// Leaves out the people who have never reviewed the folder.
pub fn loads_in(history: History, folder: Folder, half_life: HalfLife) -> List<Load> {
  everyone = history.team.map(person => Load {
    person,
    familiarity: score(history.changes, person, folder, half_life),
    reviews: review_count(history.changes, person, folder),
    recent: recent_count(history.changes, person, folder),
    workload: workload(history.changes, person),
  })

  everyone.filter(load => load.reviews > 0)
}
