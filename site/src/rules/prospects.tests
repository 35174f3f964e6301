import ./coverage { Scoring, survey }
import ./examples { change, words }
import ./reviews { History }

// Cy knows web/app best, and Ana and Ben know it too. Ben and Dee know api, and nobody knows docs.
// Dee has also reviewed a file in web itself. The team isn't in alphabetical order.
fn prospect_of(author: Str, paths: Str, away: Str = "") -> Prospect {
  changes = [
    change("Eli", "Cy Ben Ana", "web/app/a.ts"),
    change("Eli", "Cy", "web/app/a.ts"),
    change("Eli", "Dee Ben", "api/b.go"),
    change("Eli", "Dee", "web/c.ts"),
    change("Eli", "Eli", "docs/d.md"),
  ]
  history = History(words("Eli Dee Cy Ana Ben"), changes)
  surveyed = survey(history, Scoring { bar: 1 })
  Prospect(change(author, "", paths), surveyed, history.team, words(away))
}

test "those who are in and know every folder are named, in alphabetical order" {
  expect prospect_of("Eli", "web/app/a.ts web/app/e.ts") == :named(["Ana", "Ben", "Cy"])
  expect prospect_of("Eli", "web/app/a.ts", away: "Ben") == :named(["Ana", "Cy"])
  expect prospect_of("Eli", "web/app/a.ts api/b.go") == :named(["Ben"])
}

test "it takes several people if each folder has someone in, and is stuck if one hasn't" {
  expect prospect_of("Eli", "web/app/a.ts api/b.go", away: "Ben") == :several
  expect prospect_of("Eli", "web/app/a.ts api/b.go", away: "Ben Dee") == :nobody
  expect prospect_of("Eli", "web/app/a.ts docs/d.md") == :nobody
}

test "an author can't review their own change, alone or with others" {
  expect prospect_of("Ben", "web/app/a.ts") == :named(["Ana", "Cy"])
  expect prospect_of("Ben", "web/app/a.ts api/b.go") == :several
  expect prospect_of("Dee", "web/app/a.ts api/b.go", away: "Ben") == :nobody
  expect prospect_of("Dee", "api/b.go", away: "Ben") == :nobody
}

test "a change's author needn't be in" {
  expect prospect_of("Ben", "api/b.go", away: "Ben") == :named(["Dee"])
}

test "only the folders whose own files it touches count, and not those above or below" {
  expect prospect_of("Eli", "web/c.ts", away: "Ana Ben Cy") == :named(["Dee"])
  expect prospect_of("Eli", "web/app/a.ts", away: "Ana Ben Cy") == :nobody
}

test "even a change with no files needs someone to be in" {
  expect prospect_of("Eli", "", away: "Ana Ben Cy") == :named(["Dee"])
  expect prospect_of("Eli", "", away: "Ana Ben Cy Dee") == :nobody
}
