// Helpers for writing small histories by hand.
import ./coverage { Bar, Scoring }
import ./folder { Folder }
import ./ledger { Ledger }
import ./lessons { Entry, Facts }
import ./reviews { Change, File, History }
import ./season { Absence, Calendar, Week }

// `approvers` and `paths` are separated by spaces.
pub fn change(author: Str, approvers: Str, paths: Str, days_ago: Size = 0) -> Change {
  files = words(paths).map(path => file_at(path))
  Change { number: 1, title: "A change", author, approvers: words(approvers), days_ago, files }
}

pub fn words(text: Str) -> List<Text> {
  var found = List<Text>()
  for word in text.words() { found.push(word) }
  found
}

fn file_at(path: Str) -> File {
  (folder, name) = path.cut_last('/')
  File { folder: Folder(folder), name: name else panic("a file needs a folder") }
}

// Ben knows api/auth best, and Ana knows it too. Cy has given one review there, and Dee one that
// has faded to just under 1. Nobody knows api/billing, and Eli only reviews far away. The workloads
// are 2 for Ana, 3 for Ben, 1 for Cy and Dee, and 2 for Eli.
pub fn small_team(away: [(Text, Week)] = [], limit: Int = 10, bar: Bar = 2) -> Facts {
  changes = [
    change("Eli", "Ana Ben Cy", "api/auth/a.go"),
    change("Eli", "Ana Ben", "api/auth/a.go"),
    change("Eli", "Ben Eli", "api/auth/a.go"),
    change("Eli", "Dee", "api/auth/a.go", days_ago: 1),
    change("Eli", "", "api/billing/b.go"),
    change("Ana", "Eli", "web/app/c.ts"),
    change("Ana", "Eli", "web/app/c.ts"),
  ]
  (history, scoring) = (History(words("Ana Ben Cy Dee Eli"), changes), Scoring { bar })
  calendar = Calendar { absences: away.map(((person, week)) => Absence { person, week }) }
  Facts(Ledger(history, scoring), calendar, limit)
}

// Reads entries such as "Cy:api/auth Dee:web/app".
pub fn entries(text: Str) -> List<Entry> {
  words(text).map(word => {
    (person, path) = word.cut(':')
    Entry { person, folder: Folder(path else panic("an entry needs a folder")) }
  })
}
