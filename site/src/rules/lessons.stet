// Works out the learning plan: each entry's lessons, or the reason why it's on hold.
//
// The plan's types build on each other, in this order.
// - A Ledger (ledger.stet) is read from the history once for each team and scoring. It has a
//   Subject for each folder of files, and each Subject has a Standing for each person.
// - The Facts are a Ledger, the calendar and the workload limit.
// - An Entry is all that's saved. `Facts.work_out` turns each into a Course, by the Standing of its
//   person in the Subject of its folder.
// - An Agenda (offers.stet) gathers one folder's Courses, its open weeks, and the Offers that would
//   close them. The panel has a row for each.
import ./coverage { Bar, Coverage, Scoring, survey }
import ./familiarity { fresh_points, score }
import ./folder { Folder }
import ./ledger { Ledger, Standing, Subject }
import ./reviews { History, Person, workload }
import ./season { Calendar, Week }

// One person learning one folder of files.
pub data Entry { person: Person, folder: Folder }

// With no teacher, they learn alone.
pub data Lesson { week: Week, teacher: Person? }

pub type Hold = can_review | too_late | over_limit
pub type Outcome = booked(lessons: List<Lesson>, ready: Week) | on_hold(Hold)

// An entry, as it works out today.
pub data Course { key entry: Entry, familiarity: Int, outcome: Outcome }

// All that the entries are worked out from.
pub type Facts {
  pub readonly ledger: Ledger,
  pub readonly calendar: Calendar,
  pub readonly max_workload: Int,
}

// This takes a ledger, and not a history, so that the dashboard can keep one as the calendar
// changes.
pub fn Facts.new(take ledger: Ledger, take calendar: Calendar, max_workload: Int) -> Facts {
  Facts { ledger, calendar, max_workload }
}

pub fn Course.lesson_count(self) -> Size {
  match @outcome {
    :booked(lessons, _) => lessons.size
    :on_hold(_) => 0
  }
}

pub fn Course.is_ready(self, week: Week) -> Bool {
  @outcome is :booked(_, ready) and Int(ready) <= Int(week)
}

// An entry that's on hold counts for nothing.
spec fn booked_for(courses: [Course], person: Person) -> Int {
  courses.sum(it => if it.entry.person == person and it.outcome is :booked(lessons, _) {
    lessons.size
  } else {
    0
  })
}

pub fn lessons_taken(courses: [Course], person: Person) -> Int {
  claim result == booked_for(courses, person)

  courses.sum(course => if course.entry.person == person { course.lesson_count() } else { 0 })
}

pub fn Facts.planned_workload(self, courses: [Course], person: Person) -> Int {
  claim @ledger.workloads.get(person) is some(load) and result == load + booked_for(courses, person)

  @ledger.workloads[person] + lessons_taken(courses, person)
}

fn lessons_needed(familiarity: Int, bar: Bar) -> Int {
  claim result >= 0 and familiarity + result * fresh_points >= bar * fresh_points
  claim result == 0 or familiarity + (result - 1) * fresh_points < bar * fresh_points

  max(0, bar - familiarity.floor_div(fresh_points))
}

fn Facts.can_study(self, subject: Subject, person: Person, week: Week) -> Bool {
  claim result
    == (not @calendar.is_away(person, week)
      and (subject.reviewers.is_empty()
        or any it in subject.reviewers { not @calendar.is_away(it, week) }))

  not @calendar.is_away(person, week)
    and (subject.reviewers.is_empty() or @teacher(subject, week) is not none)
}

// The survey has the most familiar first.
fn Facts.teacher(self, subject: Subject, week: Week) -> Person? {
  subject.reviewers.first_where(person => not @calendar.is_away(person, week))
}

// How an entry would work out, if it came after the `earlier` ones.
pub fn Facts.course(self, earlier: [Course], subject: Subject, learner: Standing) -> Course {
  claim result.entry.person == learner.person and result.entry.folder == subject.folder
  claim @is_sound(subject, learner, result.outcome)
  claim if result.outcome is :booked(lessons, _) {
    @ledger.workloads.get(learner.person) is some(load)
      and load + booked_for(earlier, learner.person) + lessons.size <= @max_workload
  }

  Course {
    entry: Entry { person: learner.person, folder: subject.folder },
    familiarity: learner.familiarity,
    outcome: @outcome(earlier, subject, learner),
  }
}

// Enough lessons, one a week and all before they're ready, at which both people are in.
spec fn Facts.is_sound(self, subject: Subject, learner: Standing, outcome: Outcome) -> Bool {
  :booked(lessons, ready) = outcome else return true
  learner.familiarity
      < @ledger.bar * fresh_points
      <= learner.familiarity + lessons.size * fresh_points
    and lessons.all_distinct(lesson => lesson.week)
    and every lesson in lessons {
      Int(lesson.week) < Int(ready)
        and not @calendar.is_away(learner.person, lesson.week)
        and match lesson.teacher {
          some(teacher) =>
            subject.reviewers.has(teacher) and not @calendar.is_away(teacher, lesson.week)
          none => subject.reviewers.is_empty()
        }
    }
}

fn Facts.outcome(self, earlier: [Course], subject: Subject, learner: Standing) -> Outcome {
  spec count = lessons_needed(learner.familiarity, @ledger.bar)
  spec in_time =
    Week.all.count(week => week != :aug_23 and @can_study(subject, learner.person, week))
  spec fits = @planned_workload(earlier, learner.person) + count <= @max_workload
  claim match result {
    :on_hold(:can_review) => count == 0
    :on_hold(:too_late) => count > 0 and in_time < count
    :on_hold(:over_limit) => 0 < count <= in_time and not fits
    :booked(lessons, _) => 0 < count <= in_time and fits and lessons.size == count
  }

  claim @is_sound(subject, learner, result)

  // The lessons take every week that they can, and the learner is ready straight after the last.
  claim if result is :booked(lessons, ready) {
    Int(ready) == Int(lessons[lessons.size - 1].week) + 1 and every week: Week {
      if Int(week) < Int(ready) and @can_study(subject, learner.person, week) {
        lessons.any(lesson => lesson.week == week)
      }
    }
  }

  needed = lessons_needed(learner.familiarity, @ledger.bar)
  if needed == 0 { return :on_hold(:can_review) }

  free = Week.all.filter(week => @can_study(subject, learner.person, week))
  ready = free.get(needed - 1)?.next() else return :on_hold(:too_late)
  if @planned_workload(earlier, learner.person) + needed > @max_workload {
    return :on_hold(:over_limit)
  }

  lessons = free[..needed].map(week => Lesson { week, teacher: @teacher(subject, week) })
  :booked(lessons, ready)
}

spec fn Facts.is_founded(self, course: Course) -> Bool {
  any subject in @ledger.subjects {
    any learner in subject.standings {
      course.entry.folder == subject.folder
        and course.entry.person == learner.person
        and @is_sound(subject, learner, course.outcome)
    }
  }
}

spec fn Facts.keeps_to_limit(self, courses: [Course], person: Person) -> Bool {
  booked_for(courses, person) == 0
    or (@ledger.workloads.get(person) is some(load)
      and load + booked_for(courses, person) <= @max_workload)
}

// `entries` has the oldest first. A save that was edited by hand may repeat an entry, or name a
// stranger or a folder that isn't there, and those are left out.
pub fn Facts.work_out(self, entries: [Entry]) -> List<Course> {
  claim every course in result { entries.has(course.entry) and @is_founded(course) }
  claim every person: Person { @keeps_to_limit(result, person) }

  var courses = List<Course>()
  for entry in entries {
    if courses.any(course => course.entry == entry) { continue }
    subject = @ledger.subjects.first_where(it => it.folder == entry.folder) else continue
    learner = subject.standings.first_where(it => it.person == entry.person) else continue
    courses.push(@course(courses, subject, learner))
  }

  courses
}

// The most familiar comes first.
pub fn ready_learners(courses: [Course], folder: Folder, week: Week) -> List<Person> {
  claim every person: Person {
    result.has(person) == any course in courses {
      course.entry.person == person and course.entry.folder == folder and course.is_ready(week)
    }
  }

  ready = courses.filter(course => course.is_ready(week) and course.entry.folder == folder)
  ready.sorted_by(it => (-it.familiarity, it.entry.person[..])).map(it => it.entry.person)
}

// The survey, with each folder's ready learners among its reviewers.
pub fn with_learners(surveyed: [Coverage], courses: [Course], week: Week) -> List<Coverage> {
  claim result.size == surveyed.size and every index, plain in surveyed {
    result[index].folder == plain.folder and every person: Person {
      result[index].reviewers.has(person)
        == (plain.reviewers.has(person) or ready_learners(courses, plain.folder, week).has(person))
    }
  }

  // With no entry that's booked, there might as well be no plan.
  claim if courses.all(course => course.outcome is :on_hold(_)) { result == surveyed }

  surveyed.map(coverage => coverage.joined_by(ready_learners(courses, coverage.folder, week)))
}

spec fn Facts.are_from(self, history: History, scoring: Scoring) -> Bool {
  Ledger(history, scoring) returns _ and identical(@ledger, Ledger(history, scoring))
}

// Whatever the entries are, and whatever has changed since they were added.
pub proof fn plan_never_overloads(
  history: History,
  scoring: Scoring,
  facts: Facts,
  entries: [Entry],
  person: Person,
) {
  require facts.are_from(history, scoring)

  spec taken = booked_for(facts.work_out(entries), person)
  claim taken == 0 or workload(history.changes, person) + taken <= facts.max_workload
}

// Nobody's vacation is spent on a lesson, and a teacher knows the folder without the plan's help.
pub proof fn lessons_can_be_given(
  history: History,
  scoring: Scoring,
  facts: Facts,
  entries: [Entry],
  course: Course,
  lesson: Lesson,
) {
  require facts.are_from(history, scoring) and facts.work_out(entries).has(course)
  require course.outcome is :booked(lessons, _) and lessons.has(lesson)
  claim not facts.calendar.is_away(course.entry.person, lesson.week)
  claim if lesson.teacher is some(teacher) {
    not facts.calendar.is_away(teacher, lesson.week)
      and score(history.changes, teacher, course.entry.folder, scoring.half_life)
        >= scoring.bar * fresh_points
  }
}

spec fn is_earned(history: History, scoring: Scoring, course: Course) -> Bool {
  familiarity = score(history.changes, course.entry.person, course.entry.folder, scoring.half_life)
  history.team.has(course.entry.person)
    and if course.outcome is :booked(lessons, ready) {
      familiarity + lessons.size * fresh_points >= scoring.bar * fresh_points
        and every lesson in lessons { Int(lesson.week) < Int(ready) }
    }
}

proof fn course_is_earned(history: History, scoring: Scoring, facts: Facts, course: Course) {
  require facts.are_from(history, scoring) and facts.is_founded(course)
  claim is_earned(history, scoring, course)
}

// Whoever the map relies on is in, and knows the folder or has made up for it in earlier weeks.
pub proof fn cover_is_in_and_ready(
  history: History,
  scoring: Scoring,
  facts: Facts,
  entries: [Entry],
  week: Week,
  coverage: Coverage,
  person: Person,
) {
  require facts.are_from(history, scoring)
  require with_learners(survey(history, scoring), facts.work_out(entries), week).has(coverage)
  require coverage.present(facts.calendar.away_in(week, history.team)).has(person)

  spec lacking =
    scoring.bar * fresh_points - score(history.changes, person, coverage.folder, scoring.half_life)
  claim not facts.calendar.is_away(person, week)
  claim lacking <= 0 or any course in facts.work_out(entries) {
    course.entry.person == person
      and course.entry.folder == coverage.folder
      and course.outcome is :booked(lessons, _)
      and lessons.size * fresh_points >= lacking
      and every lesson in lessons { Int(lesson.week) < Int(week) }
  }

  spec surveyed = survey(history, scoring)
  spec courses = facts.work_out(entries)
  prove any plain in surveyed {
    plain.folder == coverage.folder
      and (plain.reviewers.has(person)
        or ready_learners(courses, coverage.folder, week).has(person))
  }

  prove every course in courses { is_earned(history, scoring, course) } by {
    course_is_earned(history, scoring, facts, course)
  }

  prove history.team.has(person)
}
