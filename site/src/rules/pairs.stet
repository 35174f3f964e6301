// Who reviews whom in a folder.
import ./folder { Folder }
import ./reviews { Change, History, Person, review_count }

// `counts` has a number for each reviewer, in the team's order.
pub data AuthorRow { key author: Person, counts: List<Int> }

pub fn grid(history: History, folder: Folder) -> List<AuthorRow> {
  claim result.map(row => row.author) == history.team

  // A cell takes each of the reviewer's reviews of that author once.
  claim every row in result {
    written = history.changes.filter(change => change.author == row.author)
    row.counts.size == history.team.size and every index, reviewer in history.team {
      row.counts[index] == written.count(change => change.counts_for(reviewer, folder))
    }
  }

  // Nobody is ever shown as having reviewed themselves.
  claim every row in result {
    row.counts.size == history.team.size and every index, reviewer in history.team {
      if reviewer == row.author { row.counts[index] == 0 }
    }
  }

  history.team.map(author => AuthorRow {
    author,
    counts: history.team.map(reviewer => pair_count(history.changes, author, reviewer, folder)),
  })
}

fn pair_count(changes: [Change], author: Str, reviewer: Str, folder: Folder) -> Int {
  changes.count(change => change.author == author and change.counts_for(reviewer, folder))
}

// A column adds up to that person's reviews, so no review is lost or shown in two rows.
pub proof fn column_matches_load(history: History, folder: Folder, column: Size) {
  require column < history.team.size
  require every change in history.changes { history.team.has(change.author) }
  claim grid(history, folder).sum(row => row.counts[column])
    == review_count(history.changes, history.team[column], folder)

  authors_share_reviews(history.team, history.changes, history.team[column], folder)
}

proof fn authors_share_reviews(
  authors: [Person],
  changes: [Change],
  reviewer: Str,
  folder: Folder,
) {
  require authors.all_distinct(author => author)
  claim authors.sum(author => pair_count(changes, author, reviewer, folder))
    == changes.count(change => authors.has(change.author) and change.counts_for(reviewer, folder))

  if authors.size > 0 {
    authors_share_reviews(authors[1..], changes, reviewer, folder)
  }
}
