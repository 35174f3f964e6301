// What counts as a review. Every figure on the page is built on `Change.counts_for`.
import ./folder { Folder, root }

// Someone's workload is the number of reviews that they gave in this many days.
pub const workload_days = 30

// People are known by their first names, which differ within a team.
pub type Person = Text

pub data File { folder: Folder, name: Text }

// A merged change. Its approvers are as they were recorded, so they may include the author, or
// name someone twice.
pub data Change {
  key number: Int,
  title: Text,
  author: Person,
  approvers: List<Person>,
  days_ago: Size,
  files: List<File>,
}

// `checkout` has the repository's files, which needn't have been touched by any of the changes.
pub type History {
  pub readonly team: List<Person>,
  pub changes: List<Change>,
  pub checkout: List<File>,
}
  // Someone who was on the team twice would count as two reviewers.
  claim @team.all_distinct(person => person)

pub fn History.new(
  take team: List<Person>,
  take changes: List<Change>,
  take checkout: List<File> = [],
) -> History {
  proved require team.all_distinct(person => person)
  claim result.team == team and result.changes == changes and result.checkout == checkout

  History { team, changes, checkout }
}

pub fn File.path(self) -> Text { "{@folder.path()}/{@name}" }

// Every file that's in the checkout or in a change, once each, sorted by folder and then by name.
pub fn History.files(self) -> List<File> {
  claim every file: File {
    result.has(file) == (@checkout.has(file) or any change in @changes { change.files.has(file) })
  }

  claim result.all_distinct(file => file)

  var found = Set.of(@checkout)
  for index, change in @changes {
    invariant every file: File {
      found.has(file)
        == (@checkout.has(file) or any done in @changes[..index] { done.files.has(file) })
    }

    found.extend(change.files)
  }

  found.into_list().sorted_by(file => (file.folder.names[..], file.name[..]))
}

fn Change.is_reviewed_by(self, person: Str) -> Bool { person != @author and @approvers.has(person) }

// Those whose approval counts as a review, in the order that they first approved.
pub fn Change.reviewed_by(self) -> List<Person> {
  claim every person: Person {
    result.has(person) == (person != @author and @approvers.has(person))
  }

  claim result.all_distinct(person => person)

  var found = List<Person>()
  for person in @approvers {
    if @is_reviewed_by(person) { found.push_unique(person) }
  }

  found
}

pub fn Change.touches(self, folder: Folder) -> Bool {
  claim result == any file in @files { folder.holds(file.folder) }

  @files.any(file => folder.holds(file.folder))
}

// Whether this change is a review by `person` in `folder`. The answer is yes or no, and not a
// number, so neither more files nor more approvals can make it count twice.
pub fn Change.counts_for(self, person: Str, folder: Folder) -> Bool {
  spec is_below = any file in @files { folder.holds(file.folder) }
  claim result == (person != @author and @approvers.has(person) and is_below)

  @is_reviewed_by(person) and @touches(folder)
}

pub fn review_count(changes: [Change], person: Str, folder: Folder) -> Int {
  changes.count(change => change.counts_for(person, folder))
}

pub fn recent_count(changes: [Change], person: Str, folder: Folder) -> Int {
  changes.count(change => change.days_ago < workload_days and change.counts_for(person, folder))
}

// A workload covers the whole repository, whichever folder is being looked at.
pub fn workload(changes: [Change], person: Str) -> Int {
  claim result == changes.count(change => change.days_ago < 30 and change.counts_for(person, root))

  recent_count(changes, person, root)
}

// A change adds nothing to its own author's counts, whoever approved it.
pub proof fn own_change_is_no_review(
  changes: [Change],
  change: Change,
  folder: Folder,
  after: [Change],
) {
  require after == changes + [change]
  claim review_count(after, change.author, folder) == review_count(changes, change.author, folder)
  claim recent_count(after, change.author, folder) == recent_count(changes, change.author, folder)
}

// A review adds exactly one to each folder above any of its files, however many more it has there.
pub proof fn review_counts_once(
  changes: [Change],
  change: Change,
  person: Person,
  file: File,
  folder: Folder,
  after: [Change],
) {
  require after == changes + [change]
  require person != change.author and change.approvers.has(person)
  require change.files.has(file) and folder.holds(file.folder)
  claim review_count(after, person, folder) == review_count(changes, person, folder) + 1
}
