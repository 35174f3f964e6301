// The weeks that the learning plan leaves open, and who could be added to close them.
import ./folder { Folder }
import ./ledger { Standing, Subject }
import ./lessons { Course, Entry, Facts }
import ./reviews { Person }
import ./season { Week }

// `weeks` are the open weeks that it would close, and `workload` is the planned one that results.
pub data Offer { key person: Person, weeks: List<Week>, lessons: Size, workload: Int }

// A folder's part of the plan. Its best offer comes first.
pub data Agenda { key folder: Folder, open: List<Week>, courses: List<Course>, offers: List<Offer> }

fn covers(facts: Facts, course: Course, week: Week) -> Bool {
  course.is_ready(week) and not facts.schedule.is_away(course.entry.person, week)
}

fn open_weeks(facts: Facts, courses: [Course], subject: Subject) -> List<Week> {
  Week.all.filter(week => {
    subject.experts.all(person => facts.schedule.is_away(person, week))
      and not courses.any(it => it.entry.folder == subject.folder and covers(facts, it, week))
  })
}

fn offer_to(
  facts: Facts,
  courses: [Course],
  subject: Subject,
  open: [Week],
  learner: Standing,
) -> Offer {
  course = facts.course(courses, subject, learner)
  Offer {
    person: learner.person,
    weeks: open.filter(week => covers(facts, course, week)),
    lessons: course.lesson_count(),
    workload: facts.planned_workload(courses, learner.person) + course.lesson_count(),
  }
}

fn offers_for(facts: Facts, courses: [Course], subject: Subject) -> List<Offer> {
  open = open_weeks(facts, courses, subject)
  if open.is_empty() { return [] }

  own = courses.filter(course => course.entry.folder == subject.folder)
  newcomers = subject.standings.filter(
    it => it.is_nearby and not own.any(course => course.entry.person == it.person)
  )

  // An entry that would be on hold closes no week.
  newcomers
    .map(learner => offer_to(facts, courses, subject, open, learner))
    .filter(offer => not offer.weeks.is_empty())
    .sorted_by(offer => (-offer.weeks.size, offer.lessons, offer.workload, offer.person[..]))
}

// One for each folder that has open weeks or entries, in the survey's order.
pub fn agendas(facts: Facts, courses: [Course]) -> List<Agenda> {
  every_folder = facts.ledger.subjects.map(subject => Agenda {
    folder: subject.folder,
    open: open_weeks(facts, courses, subject),
    courses: courses.filter(course => course.entry.folder == subject.folder),
    offers: offers_for(facts, courses, subject),
  })

  every_folder.filter(agenda => not agenda.open.is_empty() or not agenda.courses.is_empty())
}

// Goes down the folders, and adds each one's first offer until it has none.
pub fn fill(facts: Facts, edit entries: List<Entry>) {
  var courses = facts.work_out(entries)
  for subject in facts.ledger.subjects {
    while offers_for(facts, courses, subject).first() is some(offer) {
      entries.push(Entry { person: offer.person, folder: subject.folder })
      courses = facts.work_out(entries)
    }
  }
}
