import ./coverage { Scoring, survey }
import ./examples { change, words }

test "a load counts a review once, however many files or approvals it has" {
  changes = [
    change("Ana", "Ana Ben Ben", "web/app/a.ts web/app/b.ts web/ui/c.ts"),
    change("Ana", "Ben", "web/ui/c.ts", days_ago: 30),
    change("Ana", "Ben Cy", "api/auth/d.go", days_ago: 29),
  ]
  history = History(words("Ana Ben Cy"), changes)
  surveyed = survey(history, Scoring { half_life: 30, bar: 1 })
  expect loads_in(history, surveyed, Folder("web"), 30) == [
    Load { person: "Ben", familiarity: 1500, can_review: 2, reviews: 2, recent: 1, workload: 2 },
  ]
  expect loads_in(history, surveyed, Folder("docs"), 30).is_empty()
}
