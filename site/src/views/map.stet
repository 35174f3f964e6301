// The panel round the treemap, with its legend and a line about the selected folder.
import icons { Icon }
import ../dashboard
import ../plan
import ../rules/coverage { Level, count_at }
import ../rules/folder { root }
import ../sample/blueprint { repository_name }
import ./finder { FileFinder }
import ./tiles { Treemap }
import ./words

pub view FolderMap() {
  <section class="panel" aria-label="Map of folders">
    <header>
      <hgroup>
        <h2>"Coverage in the week of {plan.week.label()}"</h2>
        <p>"Larger folders have more files. Click one to filter the reviews below."</p>
      </hgroup>
      <FileFinder/>
    </header>
    <div class="key">
      <Legend/>
      <p class="note">
        <s>"Away"</s><span><Icon name={icons.graduation_cap}/>" Suggested learner"</span>
      </p>
    </div>
    <Treemap/>
    <Selection/>
  </section>
}

view Legend() {
  <ul class="legend" aria-label="Folders at each level">
    for level in Level.all {
      <li>
        <b class="level-{level.name}">{count_at(dashboard.folders, dashboard.away, level)}</b>
        " {level.label}"
      </li>
    }
  </ul>
}

view Selection() {
  live inside = dashboard.folders.filter(coverage => dashboard.selected.holds(coverage.folder))

  <div class="selection">
    <nav aria-label="Selected folder">
      for step in dashboard.selected.trail() key step.names.size {
        <button
          class="link"
          aria-current={if step == dashboard.selected { "location" }}
          on.click={dashboard.select(step)}
        >
          {step.names.last() else repository_name}
        </button>
      }
    </nav>
    <p role="status">
      if dashboard.selected != root {
        "{words.verdict(dashboard.selected_coverage, dashboard.away)} "
      }

      // Knowing a parent as a whole doesn't mean knowing each part of it.
      if @inside.size > 1 {
        "Uncovered inside: {count_at(@inside, dashboard.away, :uncovered)} of {@inside.size} folders."
      }
    </p>
  </div>
}
