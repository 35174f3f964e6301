test "a folder holds itself and what's below it, and nothing else" {
  expect Folder("web").holds(Folder("web"))
  expect Folder("web").holds(Folder("web/app/forms"))
  expect root.holds(Folder("web"))
  expect not Folder("web/app").holds(Folder("web"))
  expect not Folder("web/app").holds(Folder("web/apple"))
  expect not Folder("app").holds(Folder("web/app"))
}

expect Folder("") == root
expect Folder("web/app").parent() == Folder("web")
expect root.parent() == root
expect Folder("web/app").trail().map(step => step.path()) == ["", "web", "web/app"]
