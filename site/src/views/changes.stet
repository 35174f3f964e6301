// The changes behind the selected folder's figures, so that anyone can check them.
import fields
import extra/data_table { Query, column }
import ../choices
import ../dashboard
import ../rules/folder { Folder }
import ../rules/prospects { Prospect }
import ../rules/reviews { Change }
import ./words

data Row {
  number: Int,
  title: Text,
  author: Text,
  reviewed_by: Text,
  is_self_approved: Bool,
  could_review: Text,
  is_stuck: Bool,
  file_count: Int,
  paths: Text,
  days_ago: Int,
}

pub Row is fields.Fields

const columns = [
  column("title", "Change", cell_class: "wrap"),
  column("author", "Author"),
  column("reviewed_by", "Reviewed by", cell_class: "wrap"),
  column("could_review", "Could review", cell_class: "wrap"),
  column("file_count", "Files here"),
  column("days_ago", "Days ago"),
]

fn Row.new(change: Change, folder: Folder, prospect: Prospect) -> Row {
  files = change.files.filter(file => folder.holds(file.folder))
  Row {
    number: change.number,
    title: change.title,
    author: change.author,
    reviewed_by: words.names(change.reviewed_by()),
    is_self_approved: change.approvers.has(change.author),
    could_review: words.could_review(prospect),
    is_stuck: prospect == :nobody,
    file_count: files.size,
    paths: files.map(file => file.path()).join(", "),
    days_ago: change.days_ago,
  }
}

pub view Changes(folder: Folder) {
  var query = Query { page_size: 10 }
  live changes = dashboard.history.changes.filter(change => change.touches(folder))
  live rows = @changes.map(change => {
    Row(
      change,
      folder,
      Prospect(change, dashboard.coverages, dashboard.history.team, dashboard.away),
    )
  })

  live table = data_table.table(
    @rows,
    row => "{row.number}",
    columns,
    @query,
    default_sort: "days_ago",
    on.query: @query = value,
  )

  <section class="panel changes" aria-label="Changes">
    <hgroup>
      <h2>"The changes behind the numbers"</h2>
      <p>
        "{@rows.size.with_noun("change", "changes")} in "
        <b>{words.place(folder)}</b>
        ". Each counts once for a reviewer, however many files it touched."
      </p>
    </hgroup>
    <p class="stuck-count">{words.stuck_count(@rows.count(row => row.is_stuck), choices.week)}</p>
    <data_table.Table table={@table} label="Merged changes">
      view cell(row, field) {
        match field {
          "title" => <span>"{row.title} " <small class="muted">"#{row.number}"</small></span>
          "reviewed_by" => <Approvals row={row}/>
          "could_review" => <span class.stuck={row.is_stuck} class.level-uncovered={row.is_stuck}>
            {row.could_review}
          </span>
          "file_count" => <span class="files" tabindex="0" data-tip="{row.paths}">
            {row.file_count}
          </span>
          else => "{@table.cell_text(row, field)}"
        }
      }
    </data_table.Table>
    <data_table.Footer table={@table}/>
    <p class="note">
      "“Could review” needs every folder that a change touches, and never counts its author."
    </p>
  </section>
}

view Approvals(row: Row) {
  <span>
    "{row.reviewed_by} "
    if row.is_self_approved { <span class="badge">"own approval ignored"</span> }
  </span>
}
