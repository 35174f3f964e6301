import ../rules/coverage { Scoring, survey }
import ../rules/examples { change }
import ../rules/reviews { History }

test "a verdict says who's in and who's away" {
  history = History(["Ana", "Ben", "Cy", "Dee"], [change("Dee", "Ana Ben Cy", "web/a.ts")])
  coverage = survey(history, Scoring { bar: 1 })[0]
  expect verdict(coverage, ["Dee"]) == "Ana, Ben and Cy can review it."
  expect verdict(coverage, ["Ben"]) == "Ana and Cy can review it. Ben is away."
  expect verdict(coverage, coverage.reviewers) == "Nobody can review it. Ana, Ben and Cy are away."
}
