// The weeks that the learning plan leaves open, and who could be added to close them.
import ./folder { Folder }
import ./ledger { Standing, Subject }
import ./lessons { Course, Entry, Facts, ready_learners }
import ./reviews { Person }
import ./season { Week }

// `weeks` are the open weeks that it would close, and `workload` is the planned one that results.
pub data Offer { key person: Person, weeks: List<Week>, lessons: Size, workload: Int }

// A folder's part of the plan. Its best offer comes first.
pub data Agenda { key folder: Folder, open: List<Week>, courses: List<Course>, offers: List<Offer> }

fn covers(facts: Facts, course: Course, week: Week) -> Bool {
  course.is_ready(week) and not facts.calendar.is_away(course.entry.person, week)
}

fn is_open(facts: Facts, courses: [Course], subject: Subject, week: Week) -> Bool {
  // These are the people whom the map counts.
  spec reviewers = subject.reviewers + ready_learners(courses, subject.folder, week)
  claim result == every person in reviewers { facts.calendar.is_away(person, week) }

  subject.reviewers.all(person => facts.calendar.is_away(person, week))
    and not courses.any(it => it.entry.folder == subject.folder and covers(facts, it, week))
}

fn open_weeks(facts: Facts, courses: [Course], subject: Subject) -> List<Week> {
  claim every week: Week { result.has(week) == is_open(facts, courses, subject, week) }

  Week.all.filter(week => is_open(facts, courses, subject, week))
}

fn offer_to(
  facts: Facts,
  courses: [Course],
  subject: Subject,
  open: [Week],
  learner: Standing,
) -> Offer {
  claim result.person == learner.person
  claim every week: Week {
    result.weeks.has(week)
      == (open.has(week) and would_cover(facts, courses, subject, learner, week))
  }

  claim result.weeks.is_empty() or result.workload <= facts.max_workload

  course = facts.course(courses, subject, learner)
  Offer {
    person: learner.person,
    weeks: open.filter(week => covers(facts, course, week)),
    lessons: course.lesson_count(),
    workload: facts.planned_workload(courses, learner.person) + course.lesson_count(),
  }
}

spec fn would_cover(
  facts: Facts,
  courses: [Course],
  subject: Subject,
  learner: Standing,
  week: Week,
) -> Bool {
  facts.course(courses, subject, learner).outcome is :booked(_, ready)
    and Int(ready) <= Int(week)
    and not facts.calendar.is_away(learner.person, week)
}

spec fn may_be_added(facts: Facts, courses: [Course], subject: Subject, learner: Standing) -> Bool {
  learner.is_nearby
    and not courses.any(
      it => it.entry.person == learner.person and it.entry.folder == subject.folder
    )
    and any week: Week {
      is_open(facts, courses, subject, week) and would_cover(facts, courses, subject, learner, week)
    }
}

// An offer promises no week that its learner is away for, and no more work than the limit.
spec fn is_fair(facts: Facts, courses: [Course], subject: Subject, offer: Offer) -> Bool {
  offer.workload <= facts.max_workload
    and offer.weeks.all(week => not facts.calendar.is_away(offer.person, week))
    and any learner in subject.standings {
      offer.person == learner.person and may_be_added(facts, courses, subject, learner)
    }
}

fn offers_for(facts: Facts, courses: [Course], subject: Subject) -> List<Offer> {
  claim every offer in result { is_fair(facts, courses, subject, offer) }
  claim every learner in subject.standings {
    if may_be_added(facts, courses, subject, learner) {
      result.any(offer => offer.person == learner.person)
    }
  }

  open = open_weeks(facts, courses, subject)
  if open.is_empty() { return [] }

  var found = List<Offer>()
  for index, learner in subject.standings {
    invariant every done in subject.standings[..index] {
      if may_be_added(facts, courses, subject, done) {
        found.any(offer => offer.person == done.person)
      }
    }

    has_entry =
      courses.any(it => it.entry.person == learner.person and it.entry.folder == subject.folder)
    if has_entry or not learner.is_nearby { continue }

    // An entry that would be on hold closes no week.
    offer = offer_to(facts, courses, subject, open, learner)
    if offer.weeks.is_empty() { continue }
    prove open.has(offer.weeks[0])
    found.push(offer)
  }

  found.sorted_by(offer => (-offer.weeks.size, offer.lessons, offer.workload, offer.person[..]))
}

// One for each folder that has open weeks or entries, in the survey's order.
pub fn agendas(facts: Facts, courses: [Course]) -> List<Agenda> {
  every_folder = facts.ledger.subjects.map(subject => Agenda {
    folder: subject.folder,
    open: open_weeks(facts, courses, subject),
    courses: courses.filter(course => course.entry.folder == subject.folder),
    offers: offers_for(facts, courses, subject),
  })

  every_folder.filter(agenda => not agenda.open.is_empty() or not agenda.courses.is_empty())
}

// Goes down the folders, and adds each one's first offer until it has none.
pub fn fill(facts: Facts, edit entries: List<Entry>) {
  claim entries.starts_with(old entries)

  var courses = facts.work_out(entries)
  for subject in facts.ledger.subjects {
    while offers_for(facts, courses, subject).first() is some(offer) {
      entries.push(Entry { person: offer.person, folder: subject.folder })
      courses = facts.work_out(entries)
    }
  }
}
