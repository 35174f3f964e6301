import ./examples { change }

test "a review's worth halves with each half-life" {
  expect [0, 45, 90, 135, 180, 270].map(age => points(age, 90)) == [1000, 750, 500, 375, 250, 125]
  expect points(364, 30) == 0
}

test "two reviews today outweigh three from half a year ago" {
  fresh = change("Ana", "Ben", "web/a.ts web/b.ts")
  stale = change("Ana", "Ana Cy", "web/a.ts", days_ago: 180)
  changes = [stale, fresh, stale, fresh, stale]
  expect score(changes, "Ben", Folder("web"), 90) == 2000
  expect score(changes, "Cy", Folder("web"), 90) == 750
  expect score(changes, "Ana", Folder("web"), 90) == 0
  expect score(changes, "Ben", Folder("api"), 90) == 0
}

expect [0, 99, 2999, 3000, 12_450].map(total => in_reviews(total))
  == ["0.0", "0.0", "2.9", "3.0", "12.4"]
