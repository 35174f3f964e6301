// Works out the learning plan: each entry's lessons, or the reason why it's on hold.
import ./coverage { Bar, Coverage }
import ./familiarity { fresh_points }
import ./folder { Folder }
import ./ledger { Ledger, Standing, Subject }
import ./reviews { Person }
import ./season { Schedule, Week }

// One person learning one folder of files.
pub data Entry { person: Person, folder: Folder }

// With no teacher, they learn alone.
pub data Lesson { week: Week, teacher: Person? }

pub type Hold = can_review | too_late | over_limit
pub type Outcome = booked(lessons: List<Lesson>, ready: Week) | on_hold(Hold)

// An entry, as it works out today.
pub data Course { key entry: Entry, familiarity: Int, outcome: Outcome }

// All that the entries are worked out from.
pub data Facts { ledger: Ledger, bar: Bar, schedule: Schedule, max_workload: Int }

pub fn Course.lesson_count(self) -> Size {
  match @outcome {
    :booked(lessons, _) => lessons.size
    :on_hold(_) => 0
  }
}

pub fn Course.is_ready(self, week: Week) -> Bool {
  @outcome is :booked(_, ready) and Int(ready) <= Int(week)
}

pub fn lessons_taken(courses: [Course], person: Person) -> Int {
  courses.sum(course => if course.entry.person == person { course.lesson_count() } else { 0 })
}

pub fn Facts.planned_workload(self, courses: [Course], person: Person) -> Int {
  @ledger.workloads[person] + lessons_taken(courses, person)
}

fn lessons_needed(familiarity: Int, bar: Bar) -> Int { max(0, bar - familiarity / fresh_points) }

fn Facts.can_study(self, subject: Subject, person: Person, week: Week) -> Bool {
  not @schedule.is_away(person, week)
    and (subject.experts.is_empty() or @teacher(subject, week) is not none)
}

// The survey has the most familiar first.
fn Facts.teacher(self, subject: Subject, week: Week) -> Person? {
  subject.experts.first_where(person => not @schedule.is_away(person, week))
}

// How an entry would work out, if it came after the `earlier` ones.
pub fn Facts.course(self, earlier: [Course], subject: Subject, learner: Standing) -> Course {
  Course {
    entry: Entry { person: learner.person, folder: subject.folder },
    familiarity: learner.familiarity,
    outcome: @outcome(earlier, subject, learner),
  }
}

fn Facts.outcome(self, earlier: [Course], subject: Subject, learner: Standing) -> Outcome {
  needed = lessons_needed(learner.familiarity, @bar)
  if needed == 0 { return :on_hold(:can_review) }

  free = Week.all.filter(week => @can_study(subject, learner.person, week))
  ready = free.get(needed - 1)?.next() else return :on_hold(:too_late)
  if @planned_workload(earlier, learner.person) + needed > @max_workload {
    return :on_hold(:over_limit)
  }

  lessons = free[..needed].map(week => Lesson { week, teacher: @teacher(subject, week) })
  :booked(lessons, ready)
}

// `entries` has the oldest first. A save that was edited by hand may repeat an entry, or name a
// stranger or a folder that isn't there, and those are left out.
pub fn Facts.work_out(self, entries: [Entry]) -> List<Course> {
  var courses = List<Course>()
  for entry in entries {
    if courses.any(course => course.entry == entry) { continue }
    subject = @ledger.subjects.first_where(it => it.folder == entry.folder) else continue
    learner = subject.standings.first_where(it => it.person == entry.person) else continue
    courses.push(@course(courses, subject, learner))
  }

  courses
}

// The most familiar comes first.
pub fn ready_learners(courses: [Course], folder: Folder, week: Week) -> List<Person> {
  ready = courses.filter(course => course.is_ready(week) and course.entry.folder == folder)
  ready.sorted_by(it => (-it.familiarity, it.entry.person[..])).map(it => it.entry.person)
}

// The survey, with each folder's ready learners among its reviewers.
pub fn with_learners(folders: [Coverage], courses: [Course], week: Week) -> List<Coverage> {
  folders.map(coverage => coverage.joined_by(ready_learners(courses, coverage.folder, week)))
}
