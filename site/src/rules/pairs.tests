import ./examples { change, words }

test "a row is an author's, and counts each review in the folder once" {
  changes = [
    change("Ana", "Ben Cy", "web/app/a.ts web/app/b.ts web/ui/c.ts"),
    change("Ana", "Ana Ben", "web/app/a.ts"),
    change("Ben", "Ana", "api/auth/d.go"),
    change("Cy", "Ben", "api/auth/d.go web/ui/c.ts"),
  ]
  rows = grid(History(words("Ana Ben Cy"), changes), Folder("web"))
  expect rows.map(row => row.counts) == [[0, 2, 1], [0, 0, 0], [0, 1, 0]]
}
