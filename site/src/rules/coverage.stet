// Who can review each folder, and how many of them are left when some people are away.
//
// A list of Coverage has one of two names. `surveyed` is what `survey` gives, from the history
// alone. `coverages` is the same with any ready learners among the reviewers, which `with_learners`
// in lessons.stet adds while the learning plan is counted.
import ./familiarity { HalfLife, fresh_points, score }
import ./folder { Folder }
import ./reviews { File, History, Person }

// The familiarity that it takes to review a folder, as a number of fresh reviews.
pub type Bar = Int where 1 <= it <= 8

pub data Scoring { half_life: HalfLife = 90, bar: Bar = 2 }

pub table Level | label: Str {
  uncovered     | "Uncovered"
  one           | "One reviewer"
  two           | "Two reviewers"
  shared        | "Three or more"
}

// A folder's reviewers are the people who know it well enough to review it, whether they're in or
// away. The most familiar comes first.
pub type Coverage { pub readonly key folder: Folder, pub readonly reviewers: List<Person> }
  // A second mention would color a folder that depends on one person as having two.
  claim @reviewers.all_distinct(person => person)

// This is private because it only suits a folder of files. A parent's score adds up its
// subfolders', and says nothing of any one of them.
fn Coverage.new(history: History, folder: Folder, scoring: Scoring) -> Coverage {
  claim result.folder == folder
  claim every person in result.reviewers { history.team.has(person) }
  claim every person in history.team {
    result.reviewers.has(person)
      == (score(history.changes, person, folder, scoring.half_life) >= scoring.bar * fresh_points)
  }

  claim result.reviewers.is_sorted_by(
    person => -score(history.changes, person, folder, scoring.half_life)
  )

  var reviewers = history.team.filter(person => is_reviewer(history, person, folder, scoring))
  reviewers.sort_by(person => -score(history.changes, person, folder, scoring.half_life))
  Coverage { folder, reviewers }
}

fn is_reviewer(history: History, person: Str, folder: Folder, scoring: Scoring) -> Bool {
  score(history.changes, person, folder, scoring.half_life) >= scoring.bar * fresh_points
}

// Learners know the folder less well than those who could already review it, so they come last.
pub fn Coverage.joined_by(self, learners: [Person]) -> Coverage {
  claim result.folder == @folder
  claim every person: Person {
    result.reviewers.has(person) == (@reviewers.has(person) or learners.has(person))
  }

  claim if learners.is_empty() { result == self }

  var reviewers = @reviewers
  for person in learners { reviewers.push_unique(person) }
  Coverage { folder: @folder, reviewers }
}

pub fn Coverage.present(self, away: [Person]) -> List<Person> {
  claim every person: Person {
    result.has(person) == (@reviewers.has(person) and not away.has(person))
  }

  claim result.all_distinct(person => person)

  @reviewers.filter(person => not away.has(person))
}

pub fn Coverage.level(self, away: [Person]) -> Level {
  spec left = @reviewers.count(person => not away.has(person))
  claim (result == :uncovered) == (every person in @reviewers { away.has(person) })
  claim (result == :one) == (left == 1) and (result == :two) == (left == 2)

  match @present(away).size {
    0 => :uncovered
    1 => :one
    2 => :two
    else => :shared
  }
}

// The coverage of each folder that has files of its own, in the order of their paths.
pub fn survey(history: History, scoring: Scoring) -> List<Coverage> {
  // No folder is dropped, made up or given twice.
  claim every file in history.checkout {
    any coverage in result { coverage.folder == file.folder }
  }

  claim every change in history.changes {
    every file in change.files {
      any coverage in result { coverage.folder == file.folder }
    }
  }

  claim every coverage in result {
    history.checkout.any(file => file.folder == coverage.folder) or any change in history.changes {
      any file in change.files { file.folder == coverage.folder }
    }
  }

  claim result.all_distinct(coverage => coverage.folder)
  claim every coverage in result { coverage == Coverage(history, coverage.folder, scoring) }

  folders = Set.of(history.files().map(file => file.folder)).into_list()
  folders.map(folder => Coverage(history, folder, scoring))
}

// The coverages of the folders that this one holds. A folder of files holds itself.
pub fn within(coverages: [Coverage], folder: Folder) -> List<Coverage> {
  coverages.filter(coverage => folder.holds(coverage.folder))
}

// Who can review all of a folder, whether or not it has subfolders.
pub fn coverage_of(
  history: History,
  coverages: [Coverage],
  folder: Folder,
  half_life: HalfLife,
) -> Coverage {
  spec held = coverages.filter(part => folder.holds(part.folder))
  claim result.folder == folder
  claim every person: Person {
    result.reviewers.has(person)
      == (history.team.has(person)
        and not held.is_empty()
        and every part in held { part.reviewers.has(person) })
  }

  claim result.reviewers.is_sorted_by(person => -score(history.changes, person, folder, half_life))

  inside = within(coverages, folder)
  var reviewers = history.team.filter(
    person => not inside.is_empty() and inside.all(part => part.reviewers.has(person))
  )
  reviewers.sort_by(person => -score(history.changes, person, folder, half_life))
  Coverage { folder, reviewers }
}

pub fn count_at(coverages: [Coverage], away: [Person], level: Level) -> Int {
  claim result == coverages.filter(coverage => coverage.level(away) == level).size

  coverages.count(coverage => coverage.level(away) == level)
}

// The number of folders that would become uncovered if this person left too.
pub fn count_held_by(coverages: [Coverage], away: [Person], person: Person) -> Int {
  claim result == coverages.count(
    coverage => coverage.level(away) == :one and coverage.present(away).has(person)
  )

  coverages.count(coverage => coverage.present(away) == [person])
}

// A folder that's colored as having two reviewers can spare any one person, and one that's colored
// as having more can spare any two.
pub proof fn color_never_overstates(
  coverage: Coverage,
  away: [Person],
  first: Person,
  second: Person,
  more_away: [Person],
) {
  require every person in more_away { away.has(person) or person == first or person == second }

  spec is_still_covered = coverage.level(more_away) != :uncovered
  claim if coverage.level(away) == :two and first == second { is_still_covered }
  claim if coverage.level(away) == :shared { is_still_covered }
}

// Marking someone else away never makes an uncovered folder look covered.
pub proof fn absence_never_covers(coverage: Coverage, away: [Person], more_away: [Person]) {
  require every person in away { more_away.has(person) }
  claim if coverage.level(away) == :uncovered { coverage.level(more_away) == :uncovered }
}

// Nobody is sent a change that they can't judge: whoever is named for a folder can review every
// file in it.
pub proof fn named_can_review_every_file(
  history: History,
  scoring: Scoring,
  folder: Folder,
  person: Person,
  file: File,
) {
  require history.files().has(file) and folder.holds(file.folder)
  require coverage_of(history, survey(history, scoring), folder, scoring.half_life).reviewers
    .has(person)
  claim score(history.changes, person, file.folder, scoring.half_life) >= scoring.bar * fresh_points

  spec surveyed = survey(history, scoring)
  prove any part in surveyed { part.folder == file.folder }
}

// Naming nobody would satisfy that, so this says that nobody is left out.
pub proof fn whoever_can_review_every_file_is_named(
  history: History,
  scoring: Scoring,
  folder: Folder,
  person: Person,
) {
  require history.team.has(person) and history.files().any(file => folder.holds(file.folder))
  require every file in history.files() {
    if folder.holds(file.folder) {
      score(history.changes, person, file.folder, scoring.half_life) >= scoring.bar * fresh_points
    }
  }

  claim coverage_of(history, survey(history, scoring), folder, scoring.half_life).reviewers
    .has(person)

  spec surveyed = survey(history, scoring)
  prove any part in surveyed { folder.holds(part.folder) }
  prove every part in surveyed {
    any file in history.files() { file.folder == part.folder }
  }

  prove every part in surveyed {
    if folder.holds(part.folder) { part.reviewers.has(person) }
  }
}

// However much of a folder someone wrote and approved, that alone doesn't let them cover it.
pub proof fn own_changes_make_no_reviewer(
  history: History,
  person: Person,
  folder: Folder,
  scoring: Scoring,
) {
  require every change in history.changes {
    if change.approvers.has(person) { change.author == person }
  }

  claim not Coverage(history, folder, scoring).reviewers.has(person)
}
