import ./coverage { Scoring, survey }
import ./examples { change, words }

// Only Ana knows api/auth and api/billing. Next door in api/search, Ben has given three reviews
// and Cy two. Dee reviews far away, and Eli has only approved his own change.
fn small_history() -> History {
  var changes = [change("Eli", "Ana Eli", "api/auth/a.go api/billing/b.go")].repeat(2)
  changes.extend([change("Ana", "Ben Cy", "api/search/c.go")].repeat(2))
  changes.push(change("Ana", "Ben", "api/search/c.go"))
  changes.extend([change("Ana", "Dee", "web/app/d.ts")].repeat(2))
  History(words("Ana Ben Cy Dee Eli"), changes)
}

fn suggestions(history: History, away: Str, max_workload: Int = 10) -> List<Text> {
  limits = Limits { away: words(away), max_workload }
  gaps = find_gaps(history, survey(history, Scoring { bar: 2 }), limits, 90)
  gaps.map(gap => "{gap.folder.path()}: {gap.learner else "nobody"}")
}

expect suggestions(small_history(), "").is_empty()

test "the learning is shared out among the neighbors" {
  expect suggestions(small_history(), "Ana") == ["api/auth: Ben", "api/billing: Cy"]
}

test "someone who's away isn't suggested" {
  expect suggestions(small_history(), "Ana Ben") == ["api/auth: Cy", "api/billing: Cy"]
}

test "a learner may be at the workload limit, but not over it" {
  expect suggestions(small_history(), "Ana", max_workload: 3)[0] == "api/auth: Ben"
  expect suggestions(small_history(), "Ana", max_workload: 2)[0] == "api/auth: Cy"
  expect suggestions(small_history(), "Ana", max_workload: 1)[0] == "api/auth: nobody"
}

test "reviews far away count toward a workload" {
  var history = small_history()
  history.changes.push(change("Ana", "Ben", "web/app/d.ts"))
  expect suggestions(history, "Ana", max_workload: 3)[0] == "api/auth: Cy"
}

test "neither distant reviews nor approving your own change makes you a neighbor" {
  expect suggestions(small_history(), "Ana Ben Cy")
    == ["api/auth: nobody", "api/billing: nobody", "api/search: nobody"]
}

test "a start on the folder itself beats more reviews next door" {
  var history = small_history()
  history.changes.push(change("Ana", "Dee", "api/auth/a.go"))
  expect suggestions(history, "Ana") == ["api/auth: Dee", "api/billing: Ben"]
}

test "a higher limit would first allow the least busy neighbor who's in" {
  (history, folder) = (small_history(), Folder("api/auth"))
  expect least_busy_neighbor(history, folder, words("Ana")) == "Cy"
  expect least_busy_neighbor(history, folder, words("Ana Cy")) == "Ben"
  expect least_busy_neighbor(history, folder, words("Ana Ben Cy")) is none
}
