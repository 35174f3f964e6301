// How much reviewing each person does in a folder.
import fields
import ./coverage { Coverage, within }
import ./familiarity { HalfLife, fresh_points, points, score }
import ./folder { Folder }
import ./reviews { Change, History, Person, recent_count, review_count, workload }

// All but the workload are for the one folder. `can_review` counts the folders of files in it.
pub data Load {
  person: Person,
  familiarity: Int,
  can_review: Int,
  reviews: Int,
  recent: Int,
  workload: Int,
}

pub Load is fields.Fields

fn Load.new(
  changes: [Change],
  surveyed: [Coverage],
  person: Person,
  folder: Folder,
  half_life: HalfLife,
) -> Load {
  // Each figure takes each of this person's reviews once.
  claim result.person == person
  claim result.reviews == changes.count(it => it.counts_for(person, folder))
  claim result.recent == changes.count(it => it.days_ago < 30 and it.counts_for(person, folder))
  claim result.workload == workload(changes, person)
  claim result.familiarity == changes.sum(it => if it.counts_for(person, folder) {
    points(it.days_ago, half_life)
  } else {
    0
  })

  claim result.can_review
    == surveyed.count(it => folder.holds(it.folder) and it.reviewers.has(person))

  // Nobody seems to have reviewed more than the others wrote, or to know more than they reviewed.
  claim result.reviews <= changes.count(it => it.author != person and it.touches(folder))
  claim 0 <= result.familiarity <= result.reviews * fresh_points
  claim result.recent <= min(result.reviews, result.workload)

  Load {
    person,
    familiarity: score(changes, person, folder, half_life),
    can_review: within(surveyed, folder).count(coverage => coverage.reviewers.has(person)),
    reviews: review_count(changes, person, folder),
    recent: recent_count(changes, person, folder),
    workload: workload(changes, person),
  }
}

// Leaves out the people who have never reviewed the folder.
pub fn loads_in(
  history: History,
  surveyed: [Coverage],
  folder: Folder,
  half_life: HalfLife,
) -> List<Load> {
  claim result.map(load => load.person)
    == history.team.filter(person => history.changes.any(it => it.counts_for(person, folder)))
  claim every load in result {
    load == Load(history.changes, surveyed, load.person, folder, half_life)
  }

  everyone = history.team.map(person => Load(history.changes, surveyed, person, folder, half_life))

  prove everyone.map(load => load.person) == history.team
  everyone.filter(load => load.reviews > 0)
}
