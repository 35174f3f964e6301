// Who could review a past change, if it came in during a week when some people are away.
import ./coverage { Coverage, Scoring, survey }
import ./familiarity { fresh_points, score }
import ./lessons { Course, with_learners }
import ./reviews { Change, File, History, Person }
import ./season { Calendar, Week }

// Each of those who are named could review the whole change alone. With nobody, it's stuck.
pub type Prospect = named(List<Person>) | several | nobody

pub fn Prospect.new(
  change: Change,
  coverages: [Coverage],
  team: [Person],
  away: [Person],
) -> Prospect {
  spec needed = coverages.filter(part => any file in change.files { file.folder == part.folder })
  spec others = team.filter(person => person != change.author and not away.has(person))
  spec alone = others.filter(person => every part in needed { part.reviewers.has(person) })
  spec is_shared = not others.is_empty() and every part in needed {
    any person in others { part.reviewers.has(person) }
  }

  claim match result {
    :named(people) => not alone.is_empty() and is_permutation(people, alone) and people.is_sorted()
    :several => alone.is_empty() and is_shared
    :nobody => alone.is_empty() and not is_shared
  }

  // Approving your own change is no review, so its author is as good as away.
  free = team.filter(person => person != change.author and not away.has(person))
  touched = coverages.filter(part => change.files.any(file => file.folder == part.folder))
  able = free.filter(person => touched.all(part => part.reviewers.has(person)))
  if not able.is_empty() { return :named(able.sorted()) }

  is_covered = touched.all(part => free.any(person => part.reviewers.has(person)))
  if is_covered and not free.is_empty() { :several } else { :nobody }
}

// For the proofs, all that a prospect depends on. `courses` is empty unless the plan is counted.
data Situation {
  history: History,
  scoring: Scoring,
  calendar: Calendar,
  courses: List<Course>,
  week: Week,
  coverages: List<Coverage>,
}

// The coverages are put together as the dashboard does it.
spec fn Situation.has_weeks_coverages(self) -> Bool {
  survey(@history, @scoring) returns _
    and with_learners(survey(@history, @scoring), @courses, @week) returns _
    and @coverages == with_learners(survey(@history, @scoring), @courses, @week)
}

spec fn Situation.prospect(self, change: Change) -> Prospect {
  Prospect(change, @coverages, @history.team, @calendar.away_in(@week, @history.team))
}

spec fn Situation.knows(self, person: Person, file: File) -> Bool {
  score(@history.changes, person, file.folder, @scoring.half_life) >= @scoring.bar * fresh_points
    or any course in @courses {
      course.entry.person == person
        and course.entry.folder == file.folder
        and course.is_ready(@week)
    }
}

spec fn Situation.can_review(self, person: Person, change: Change, file: File) -> Bool {
  @history.team.has(person)
    and person != change.author
    and not @calendar.is_away(person, @week)
    and @knows(person, file)
}

// The file's folder is there, with just those who know it.
spec fn Situation.is_listed(self, file: File) -> Bool {
  (any part in @coverages { part.folder == file.folder }) and every part in @coverages {
    if part.folder == file.folder {
      every person in @history.team { part.reviewers.has(person) == @knows(person, file) }
    }
  }
}

proof fn file_is_listed(now: Situation, change: Change, file: File) {
  require now.has_weeks_coverages() and now.history.changes.has(change) and change.files.has(file)
  claim now.is_listed(file)
}

// Nobody is sent a change while they're away, or their own, or one with a file they can't judge.
pub proof fn named_are_in_and_know_every_file(
  now: Situation,
  change: Change,
  person: Person,
  file: File,
) {
  require now.has_weeks_coverages() and now.history.changes.has(change) and change.files.has(file)
  require now.prospect(change) is :named(people) and people.has(person)
  claim now.can_review(person, change, file)

  file_is_listed(now, change, file)
}

// Naming nobody would satisfy that, so this says that nobody is left out.
pub proof fn whoever_could_review_alone_is_named(now: Situation, change: Change, person: Person) {
  require now.has_weeks_coverages()
    and now.history.changes.has(change)
    and not change.files.is_empty()
  require every file in change.files { now.can_review(person, change, file) }
  claim now.prospect(change) is :named(people) and people.has(person)

  prove every file in change.files { now.is_listed(file) } by { file_is_listed(now, change, file) }

  spec needed =
    now.coverages.filter(part => any file in change.files { file.folder == part.folder })
  prove now.can_review(person, change, change.files[0])
  prove every part in needed { part.reviewers.has(person) }
}

// A change that would wait is never missed, and there are no false alarms.
pub proof fn stuck_means_a_file_has_no_reviewer(now: Situation, change: Change) {
  require now.has_weeks_coverages()
    and now.history.changes.has(change)
    and not change.files.is_empty()
  claim (now.prospect(change) == :nobody) == any file in change.files {
    every person in now.history.team { not now.can_review(person, change, file) }
  }

  prove every file in change.files { now.is_listed(file) } by { file_is_listed(now, change, file) }

  spec away = now.calendar.away_in(now.week, now.history.team)
  spec needed =
    now.coverages.filter(part => any file in change.files { file.folder == part.folder })
  spec others = now.history.team.filter(it => it != change.author and not away.has(it))
  spec is_shared = every part in needed {
    any person in others { part.reviewers.has(person) }
  }

  prove not needed.is_empty() by { prove now.is_listed(change.files[0]) }
  prove (now.prospect(change) == :nobody) == not is_shared
  prove every file in change.files {
    every part in needed {
      if part.folder == file.folder {
        every person: Person {
          now.can_review(person, change, file)
            == (others.has(person) and part.reviewers.has(person))
        }
      }
    }
  }

  prove every file in change.files {
    any part in needed { part.folder == file.folder }
  }
}
