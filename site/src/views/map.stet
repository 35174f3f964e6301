// The panel round the treemap, with its legend and a line about the selected folder.
import icons { Icon }
import ../choices
import ../dashboard
import ../rules/coverage { Level, count_at }
import ../rules/folder { root }
import ../sample/blueprint { repository_name }
import ./finder { FileFinder }
import ./tiles { Treemap }
import ./words

pub view FolderMap() {
  <section class="panel" aria-label="Map of folders">
    <header>
      <hgroup>
        <h2>"Coverage in the week of {choices.week.label()}"</h2>
        <p>"Larger folders have more files. Click one to filter the reviews below."</p>
      </hgroup>
      <FileFinder/>
    </header>
    <div class="key">
      <Legend/>
      <p class="note">
        <s>"Away"</s>
        <i class="mark-ready">"Ready learner"</i>
        <span class="mark-suggested"><Icon name={icons.graduation_cap}/>" Suggested learner"</span>
      </p>
      <label class="count-plan">
        <input
          type="checkbox"
          role="switch"
          checked={choices.counts_entries}
          on.change={choices.count_plan(checked)}
        />
        "Count the plan"
      </label>
    </div>
    <Treemap/>
    <Selection/>
  </section>
}

view Legend() {
  <ul class="legend" aria-label="Folders at each level">
    for level in Level.all {
      <li>
        <b class="level-{level.name}">{count_at(dashboard.coverages, dashboard.away, level)}</b>
        " {level.label}"
      </li>
    }
  </ul>
}

view Selection() {
  live uncovered = count_at(dashboard.inside, dashboard.away, :uncovered)

  <div class="selection">
    <nav aria-label="Selected folder">
      for step in dashboard.selected.trail() key step.names.size {
        <button
          class="link"
          aria-current={if step == dashboard.selected { "location" }}
          on.click={dashboard.select(step)}
        >
          {step.names.last() else repository_name}
        </button>
      }
    </nav>
    <p role="status">
      if dashboard.is_parent_selected {
        if dashboard.selected != root {
          "{words.parent_verdict(dashboard.selected_coverage, dashboard.away)} "
        }
        "Uncovered inside: {@uncovered} of {dashboard.inside.size} folders."
      } else {
        {words.verdict(dashboard.selected_coverage, dashboard.away)}
      }
    </p>
  </div>
}
