// Wording that several views share.
import ../rules/coverage { Coverage }
import ../rules/folder { Folder, root }
import ../rules/learners { Gap }
import ../rules/lessons { Course, Lesson }
import ../rules/prospects { Prospect }
import ../rules/reviews { Person }
import ../rules/season { Week }

pub fn place(folder: Folder) -> Text {
  if folder == root { "the whole repository" } else { folder.path() }
}

pub fn names(people: [Person]) -> Text {
  if people.size < 2 { return people.join("") }
  "{people[..people.size - 1].join(", ")} and {people[people.size - 1]}"
}

// Writes "Ana is" or "Ana and Ben are".
fn names_are(people: [Person]) -> Text {
  "{names(people)} {if people.size == 1 { "is" } else { "are" }}"
}

// Answers the question in the page's title.
pub fn verdict(coverage: Coverage, away: [Person]) -> Text {
  if coverage.reviewers.is_empty() { return "Nobody knows it well enough, even with everyone in." }
  who_can_review("it", coverage, away)
}

// The same for a folder that has subfolders.
pub fn parent_verdict(coverage: Coverage, away: [Person]) -> Text {
  if coverage.reviewers.is_empty() { return "No one person can review all of it." }
  who_can_review("all of it", coverage, away)
}

fn who_can_review(what: Str, coverage: Coverage, away: [Person]) -> Text {
  present = coverage.present(away)
  absent = coverage.reviewers.filter(person => away.has(person))
  answer = "{if present.is_empty() { "Nobody" } else { names(present) }} can review {what}."
  if absent.is_empty() { answer } else { "{answer} {names_are(absent)} away." }
}

pub fn could_review(prospect: Prospect) -> Text {
  match prospect {
    :named(people) => names(people)
    :several => "Several people"
    :nobody => "Nobody"
  }
}

pub fn stuck_count(count: Int, week: Week) -> Text {
  number = if count == 0 { "none" } else { count.with_commas() }
  "In the week of {week.label()}, {number} of these would be stuck."
}

pub fn cause(gap: Gap) -> Text {
  if gap.reviewers.is_empty() { "Nobody knows it" } else { "{names_are(gap.reviewers)} away" }
}

// A checklist in Markdown, to paste into an issue or a chat.
pub fn checklist(gaps: [Gap], week: Week) -> Text {
  lines = gaps.map(
    gap => "- [ ] `{gap.folder.path()}`: {cause(gap)}. Learner: {gap.learner else "none free"}."
  )
  "Uncovered in the week of {week.label()}:\n{lines.join("\n")}"
}

// An entry of the learning plan.
pub fn entry(course: Course) -> Text {
  status = match course.outcome {
    :booked(lessons, ready) => "{lessons.map(lesson).join(", ")}. Ready {ready.label()}."
    :on_hold(:can_review) => "Can already review it."
    :on_hold(:too_late) => "Can't be ready by {Week.aug_23.label()}."
    :on_hold(:over_limit) => "Over the workload limit."
  }

  "{course.entry.person}: {status}"
}

pub fn plan_checklist(courses: [Course]) -> Text {
  courses.map(course => "- [ ] `{course.entry.folder.path()}`: {entry(course)}").join("\n")
}

fn lesson(given: Lesson) -> Text {
  match given.teacher {
    some(teacher) => "{given.week.label()} with {teacher}"
    none => "{given.week.label()} alone"
  }
}
