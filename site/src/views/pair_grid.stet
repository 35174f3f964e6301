// The author-by-reviewer grid for the selected folder.
import ../dashboard
import ../rules/pairs
import ../rules/reviews { Person }
import ./words

pub view PairGrid() {
  live team = dashboard.history.team
  live rows = pairs.grid(dashboard.history, dashboard.selected)
  live most = max(1, @rows.flat_map(row => row.counts).max() else 0)

  <section class="panel" aria-label="Who reviews whom">
    <hgroup>
      <h2>"Who reviews whom"</h2>
      <p>"A year of reviews in " <b>{words.place(dashboard.selected)}</b></p>
    </hgroup>
    <table class="pairs">
      <thead>
        <tr>
          <td>"Reviewer →" <br/> "Author ↓"</td>
          for reviewer in @team {
            <th scope="col" class.away={dashboard.away.has(reviewer)}><span>{reviewer}</span></th>
          }
        </tr>
      </thead>
      <tbody>
        for row in @rows {
          <tr>
            <th scope="row">{row.author}</th>
            for index, count in row.counts key index {
              <Cell author={row.author} reviewer={@team[index]} count={count} most={@most}/>
            }
          </tr>
        }
      </tbody>
      <tfoot>
        <tr>
          <th scope="row">"Total"</th>
          for index in 0..@team.size {
            <td><span>{@rows.sum(row => row.counts[index])}</span></td>
          }
        </tr>
      </tfoot>
    </table>
    <p class="note">"A gray column is away. Approving your own change never counts."</p>
  </section>
}

view Cell(author: Person, reviewer: Person, count: Int, most: Int) {
  if author == reviewer {
    <td class="own" aria-label="Own changes don't count"></td>
  } else {
    <td
      class.away={dashboard.away.has(reviewer)}
      style.--heat={100 * count / most}
      data-tip="{reviewer} reviewed {count} of {author}'s changes"
    >
      if count > 0 { {count} }
    </td>
  }
}
