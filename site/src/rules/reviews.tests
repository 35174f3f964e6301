import ./examples { change }

test "approving your own change isn't a review, but another's approval of it is" {
  changes = [change("Ana", "Ana Ben", "web/app/a.ts"), change("Ana", "Ana", "web/app/a.ts")]
  expect review_count(changes, "Ana", root) == 0
  expect workload(changes, "Ana") == 0
  expect review_count(changes, "Ben", root) == 1
}

test "a review of many files counts once in each folder above them" {
  changes = [change("Ana", "Ben", "web/app/a.ts web/app/b.ts web/ui/c.ts api/auth/d.go")]
  for path in ["", "web", "web/app", "web/ui", "api", "api/auth"] {
    expect review_count(changes, "Ben", Folder(path)) == 1
  }

  expect review_count(changes, "Ben", Folder("api/billing")) == 0
}

test "approving a change twice is one review" {
  expect review_count([change("Ana", "Ben Ben", "web/a.ts")], "Ben", root) == 1
}

test "a workload is the last 30 days' reviews, in any folder" {
  changes = [
    change("Ana", "Ben", "web/a.ts", days_ago: 0),
    change("Ana", "Ben", "api/b.go", days_ago: 29),
    change("Ana", "Ben", "web/a.ts", days_ago: 30),
  ]
  expect workload(changes, "Ben") == 2
  expect recent_count(changes, "Ben", Folder("web")) == 1
  expect review_count(changes, "Ben", Folder("web")) == 2
}
