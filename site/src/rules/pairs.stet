// Who reviews whom in a folder.
import ./folder { Folder }
import ./reviews { Change, History, Person }

// `counts` has a number for each reviewer, in the team's order.
pub data AuthorRow { key author: Person, counts: List<Int> }

pub fn grid(history: History, folder: Folder) -> List<AuthorRow> {
  claim result.map(row => row.author) == history.team

  // A cell takes each of the reviewer's reviews of that author once.
  claim every row in result {
    written = history.changes.filter(change => change.author == row.author)
    row.counts.size == history.team.size and every index, reviewer in history.team {
      row.counts[index] == written.count(change => change.counts_for(reviewer, folder))
    }
  }

  // Nobody is ever shown as having reviewed themselves.
  claim every row in result {
    row.counts.size == history.team.size and every index, reviewer in history.team {
      if reviewer == row.author { row.counts[index] == 0 }
    }
  }

  history.team.map(author => AuthorRow {
    author,
    counts: history.team.map(reviewer => pair_count(history.changes, author, reviewer, folder)),
  })
}

fn pair_count(changes: [Change], author: Str, reviewer: Str, folder: Folder) -> Int {
  changes.count(change => change.author == author and change.counts_for(reviewer, folder))
}
