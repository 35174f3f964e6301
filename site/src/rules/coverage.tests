import ./examples { change, words }

fn small_history() -> History {
  changes = [
    change("Dee", "Ana Ben Cy", "web/app/a.ts web/app/b.ts"),
    change("Dee", "Ana Ben Dee", "web/app/a.ts api/auth/c.go"),
    change("Dee", "Ben Dee", "web/app/a.ts api/auth/c.go"),
    change("Dee", "Cy", "web/app/a.ts web/ui/d.ts", days_ago: 1),
  ]
  History(words("Ana Ben Cy Dee"), changes)
}

test "a reviewer has reached the bar, and the most familiar comes first" {
  // In web/app, Ben has 3 reviews' worth, Ana has exactly 2, and Cy has just under 2.
  surveyed = survey(small_history(), Scoring { bar: 2 })
  expect surveyed.map(it => it.folder) == [Folder("api/auth"), Folder("web/app"), Folder("web/ui")]
  expect surveyed.map(it => it.reviewers) == [["Ben"], ["Ben", "Ana"], []]
}

test "a folder's level falls as its reviewers leave, and nobody else affects it" {
  coverage = Coverage(small_history(), Folder("web/app"), Scoring { bar: 1 })
  expect coverage.level(words("Dee")) == :shared
  expect coverage.level(words("Ana Ana")) == :two
  expect coverage.level(words("Cy Ana")) == :one
  expect coverage.level(words("Ana Ben Cy")) == :uncovered
}

test "a person holds the folders in which they're the last reviewer left" {
  surveyed = survey(small_history(), Scoring { bar: 2 })
  expect count_held_by(surveyed, [], "Ben") == 1
  expect count_held_by(surveyed, ["Ana"], "Ben") == 2
  expect count_held_by(surveyed, ["Ben"], "Ben") == 0
  expect count_at(surveyed, ["Ben"], :uncovered) == 2
}

expect survey(History([], []), Scoring {}).is_empty()

test "each folder with files of its own is surveyed once, in order, even if nobody reviewed it" {
  changes = [
    change("Ana", "", "web/z.ts web-old/a.ts web/app/m.ts", days_ago: 100_000),
    change("Ana", "Ana", "api/auth/a.go web/a.ts web/a.ts"),
    change("Ana", "Ben", ""),
  ]
  expect survey(History(words("Ana Ben"), changes), Scoring {}).map(it => it.folder.path())
    == ["api/auth", "web", "web/app", "web-old"]
}

test "a folder that no change has touched is surveyed, and nobody knows it" {
  checkout = [
    File { folder: Folder("web"), name: "a.ts" },
    File { folder: Folder("api"), name: "b.go" },
  ]
  history = History(words("Ana Ben"), [change("Ana", "Ben", "web/a.ts")], checkout: checkout)
  expect survey(history, Scoring { bar: 1 }).map(it => (it.folder.path(), it.reviewers))
    == [("api", []), ("web", ["Ben"])]
}

test "a parent's reviewers can review each folder at any depth, and go by the parent's score" {
  changes = [
    change("Dee", "Ana Ben Cy", "web/app/a.ts"),
    change("Dee", "Ana Cy", "web/app/a.ts"),
    change("Dee", "Ana Ben", "web/kit/forms/b.ts"),
    change("Dee", "Ben Cy", "web/kit/theme/c.ts web-old/d.ts"),
    change("Dee", "Ben", "web/kit/theme/c.ts"),
    change("Dee", "Ana", "web/kit/theme/c.ts"),
    change("Dee", "Ben", "web/kit/forms/b.ts"),
  ]
  history = History(words("Ana Ben Cy Dee"), changes)
  surveyed = survey(history, Scoring { bar: 1 })
  expect coverage_of(history, surveyed, Folder("web"), 90).reviewers == ["Ben", "Ana"]
  expect coverage_of(history, surveyed, Folder(""), 90).reviewers == ["Ben"]
  expect coverage_of(history, surveyed, Folder("docs"), 90).reviewers.is_empty()
  for part in surveyed {
    expect coverage_of(history, surveyed, part.folder, 90) == part
  }
}
