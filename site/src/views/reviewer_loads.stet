// The table of reviewer loads for the selected folder.
import extra/data_table { Column, column }
import ../choices
import ../dashboard
import ../rules/familiarity { fresh_points, in_reviews }
import ../rules/folder { root }
import ../rules/loads { Load, loads_in }
import ../rules/reviews { workload_days }
import ./words

// A column is left out and not just hidden, since a hidden one would go on sorting the rows.
fn columns_for(is_parent: Bool, is_root: Bool) -> List<Column> {
  var columns: List<Column> = [column("person", "Reviewer"), column("familiarity", "Familiarity")]
  if is_parent { columns.push(column("can_review", "Can review")) }
  columns.push(column("reviews", "Year"))

  // For the whole repository, this would only repeat the workload.
  if not is_root { columns.push(column("recent", "{workload_days} days")) }
  columns.push(column("workload", "Workload"))
  columns
}

pub view ReviewerLoads() {
  live rows =
    loads_in(dashboard.history, dashboard.surveyed, dashboard.selected, choices.scoring.half_life)
  live columns = columns_for(dashboard.is_parent_selected, dashboard.selected == root)
  live table = data_table.table(@rows, load => load.person, @columns, default_sort: "-familiarity")

  // A parent has no line, since no score with it as a whole lets someone review it.
  live line = if dashboard.is_parent_selected {
    none
  } else {
    some(choices.scoring.bar * fresh_points)
  }

  live scale = max(@rows.map(load => load.familiarity).max() else 0, @line else 1)

  <section class="panel loads" aria-label="Reviewer loads">
    <hgroup>
      <h2>"Reviewer loads"</h2>
      <p>"Reviews given in " <b>{words.place(dashboard.selected)}</b></p>
    </hgroup>
    <Concentration rows={@rows}/>
    <data_table.Table
      table={@table}
      label="Reviewers"
      empty="Nobody has reviewed this folder."
      cards={false}
    >
      view cell(load, field) {
        match field {
          "person" => <Name load={load}/>
          "familiarity" => <Familiarity load={load} line={@line} scale={@scale}/>
          "can_review" => "{load.can_review} of {dashboard.inside.size}"
          "workload" => <Workload load={load}/>
          else => "{@table.cell_text(load, field)}"
        }
      }
    </data_table.Table>
    <p class="note">
      if dashboard.is_parent_selected {
        "“Can review” counts the folders inside. "
      } else {
        "Whoever reaches the line can review here. "
      }
      "Workload is {workload_days} days of reviews in all folders."
    </p>
  </section>
}

view Concentration(rows: [Load]) {
  busiest = rows.max_by(load => load.reviews) else return
  total = rows.sum(load => load.reviews)

  <p class="concentration">
    <b>"{100 * busiest.reviews / total}%"</b>
    " of the year's {total.with_noun("review", "reviews")} came from {busiest.person}."
  </p>
}

view Name(load: Load) {
  <span class="name">{load.person}</span>
  if dashboard.away.has(load.person) { " " <span class="badge">"away"</span> }
}

view Familiarity(load: Load, line: Int?, scale: Int) {
  <span class="familiarity">
    <span class="track">
      <span
        class="fill"
        class.can-review={line is not none and load.can_review > 0}
        style.width="{100 * load.familiarity / scale}%"
      ></span>
      if line is some(needed) {
        <span class="line" style.left="{100 * needed / scale}%"></span>
      }
    </span>
    {in_reviews(load.familiarity)}
  </span>
}

view Workload(load: Load) {
  if load.workload > choices.max_workload { <span class="badge warning">"over"</span> " " }
  {load.workload}
}
