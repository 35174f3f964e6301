// The weeks that the learning plan leaves open, and who could be added to close them.
import ./coverage { Coverage }
import ./folder { Folder }
import ./learners { neighbors }
import ./lessons { Course, Entry, Facts }
import ./reviews { Person }
import ./season { Week }

// `weeks` are the open weeks that it would close, and `workload` is the planned one that results.
pub data Offer { key person: Person, weeks: List<Week>, lessons: Size, workload: Int }

// A folder's part of the plan. Its best offer comes first.
pub data Agenda { key folder: Folder, open: List<Week>, courses: List<Course>, offers: List<Offer> }

fn covers(facts: Facts, course: Course, week: Week) -> Bool {
  course.is_ready(week) and not facts.schedule.is_away(course.entry.person, week)
}

fn open_weeks(facts: Facts, courses: [Course], coverage: Coverage) -> List<Week> {
  Week.all.filter(week => {
    coverage.experts.all(person => facts.schedule.is_away(person, week))
      and not courses.any(it => it.entry.folder == coverage.folder and covers(facts, it, week))
  })
}

fn offer_to(
  facts: Facts,
  courses: [Course],
  coverage: Coverage,
  open: [Week],
  person: Person,
) -> Offer {
  course = facts.course(courses, coverage, person)
  Offer {
    person,
    weeks: open.filter(week => covers(facts, course, week)),
    lessons: course.lesson_count(),
    workload: facts.planned_workload(courses, person) + course.lesson_count(),
  }
}

fn offers_for(facts: Facts, courses: [Course], coverage: Coverage) -> List<Offer> {
  open = open_weeks(facts, courses, coverage)
  if open.is_empty() { return [] }

  newcomers = neighbors(facts.history, coverage.folder).filter(
    person => not courses.any(
      it => it.entry.folder == coverage.folder and it.entry.person == person
    )
  )

  // An entry that would be on hold closes no week.
  newcomers
    .map(person => offer_to(facts, courses, coverage, open, person))
    .filter(offer => not offer.weeks.is_empty())
    .sorted_by(offer => (-offer.weeks.size, offer.lessons, offer.workload, offer.person[..]))
}

// One for each folder that has open weeks or entries, in the survey's order.
pub fn agendas(facts: Facts, courses: [Course]) -> List<Agenda> {
  every_folder = facts.folders.map(coverage => Agenda {
    folder: coverage.folder,
    open: open_weeks(facts, courses, coverage),
    courses: courses.filter(course => course.entry.folder == coverage.folder),
    offers: offers_for(facts, courses, coverage),
  })

  every_folder.filter(agenda => not agenda.open.is_empty() or not agenda.courses.is_empty())
}

// Goes down the folders, and adds each one's first offer until it has none.
pub fn fill(facts: Facts, edit entries: List<Entry>) {
  var courses = facts.work_out(entries)
  for coverage in facts.folders {
    while offers_for(facts, courses, coverage).first() is some(offer) {
      course = facts.course(courses, coverage, offer.person)
      entries.push(course.entry)
      courses.push(course)
    }
  }
}
