import ../rules/coverage { Level, Scoring, count_at, survey }

test "a seed always gives the same history, and another seed gives another" {
  expect history(1) == history(1)
  expect history(1).team != history(2).team
}

test "an invented history is well formed, and has the cases that the rules are about" {
  invented = history(each(1..6))
  expect Set.of(invented.team).size == 12
  for change in invented.changes {
    expect invented.team.has(change.author) and change.days_ago < 365
    expect not change.files.is_empty() and not change.approvers.is_empty()
    expect change.approvers.all(person => invented.team.has(person))
  }

  expect invented.changes.any(change => change.approvers.has(change.author))
  expect invented.changes.any(
    change => change.files.any(file => file.folder != change.files[0].folder)
  )

  surveyed = survey(invented, Scoring {})
  for level in [Level.one, :two, :shared] { expect count_at(surveyed, [], level) > 0 }
}

test "every folder of the blueprint has a sibling, and no subfolder" {
  folders = blueprint.folders.map(entry => Folder(entry.0))
  for folder in folders {
    expect folders.count(other => folder.holds(other)) == 1
    expect folders.count(other => other.parent() == folder.parent()) > 1
  }
}

test "the vacations are those of the same seed's team" {
  seed = each(1..4)
  expect Set.of(calendar(seed).absences.map(absence => absence.person))
    == Set.of(history(seed).team)
}
