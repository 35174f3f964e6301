// Who could review a past change, if it came in during a week when some people are away.
import ./coverage { Coverage }
import ./reviews { Change, Person }

// Each of those who are named could review the whole change alone. With nobody, it's stuck.
pub type Prospect = named(List<Person>) | several | nobody

// `folders` is the survey, with any learners who count.
pub fn Prospect.new(
  change: Change,
  folders: [Coverage],
  team: [Person],
  away: [Person],
) -> Prospect {
  // Approving your own change is no review, so its author is as good as away.
  free = team.filter(person => person != change.author and not away.has(person))
  touched = folders.filter(part => change.files.any(file => file.folder == part.folder))
  able = free.filter(person => touched.all(part => part.experts.has(person)))
  if not able.is_empty() { return :named(able.sorted()) }

  is_covered = touched.all(part => free.any(person => part.experts.has(person)))
  if is_covered and not free.is_empty() { :several } else { :nobody }
}
