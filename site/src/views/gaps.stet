// The folders left uncovered, each with a suggested learner.
import avatar { Avatar }
import icons { Icon }
import ../choices
import ../dashboard
import ../rules/familiarity { fresh_points, in_reviews, score }
import ../rules/folder { Folder }
import ../rules/learners { Gap, least_busy_neighbor, neighbors }
import ../rules/reviews { Person, review_count, workload, workload_days }
import ./clipboard { copy_checklist }
import ./words

action copy_list() {
  skip if running

  await copy_checklist(words.checklist(dashboard.gaps, choices.week), "list")
}

pub view Gaps() {
  <section class="panel" aria-label="Uncovered folders">
    <header>
      <hgroup>
        <h2>"Left uncovered"</h2>
        <p>"Who could learn each, before {choices.week.label()}."</p>
      </hgroup>
      <button class="small" disabled={dashboard.gaps.is_empty()} on.click={copy_list()}>
        "Copy list"
      </button>
    </header>
    <WorkloadLimit/>
    if dashboard.gaps.is_empty() {
      <p class="empty"><Icon name={icons.sun}/>"Every folder has a reviewer that week."</p>
    }
    <ul class="gaps">
      for gap in dashboard.gaps { <GapCard gap={gap}/> }
    </ul>
    <p class="note">
      "Learners come from those who review nearby code, in the same parent folder. A bar shows how much of the needed familiarity they already have."
    </p>
  </section>
}

view WorkloadLimit() {
  <label class="slider">
    <span>
      "Workload limit: "
      <b>"{choices.max_workload.with_noun("review", "reviews")} in {workload_days} days"</b>
    </span>
    <input
      type="range"
      aria-label="Workload limit"
      min="0"
      max="40"
      value={choices.max_workload}
      on.input={choices.set_max_workload(value)}
    />
    <small>"Nobody who's over it, or away, is suggested."</small>
  </label>
}

view GapCard(gap: Gap) {
  <li class.selected={gap.folder == dashboard.selected}>
    <header>
      <button
        class="link"
        aria-label="Select {gap.folder.path()}"
        on.click={dashboard.select(gap.folder)}
      >
        {gap.folder.path()}
      </button>
      <span class="cause">{words.cause(gap)}</span>
    </header>
    match gap.learner {
      some(learner) => <Learner person={learner} folder={gap.folder}/>
      none => <NoLearner folder={gap.folder}/>
    }
  </li>
}

view Learner(person: Person, folder: Folder) {
  live nearby = review_count(dashboard.history.changes, person, folder.parent())
  live load = workload(dashboard.history.changes, person)
  live points = score(dashboard.history.changes, person, folder, choices.scoring.half_life)

  <div class="learner">
    <Avatar name={person}/>
    <div>
      <b>{person}</b>
      <small>
        "{@nearby.with_noun("review", "reviews")} in {words.place(folder.parent())} · workload {@load}"
      </small>
    </div>
    <div
      class="readiness"
      data-tip="{person}'s familiarity with this folder, and what it takes to review it"
    >
      <small>"{in_reviews(@points)} of {choices.scoring.bar}"</small>
      <progress
        aria-label="{person}'s familiarity with {folder.path()}"
        value={@points}
        max={choices.scoring.bar * fresh_points}
      ></progress>
    </div>
  </div>
}

// Says what stands in the way, and what would have to change.
view NoLearner(folder: Folder) {
  live least_busy = least_busy_neighbor(dashboard.history, folder, dashboard.away)

  <p class="no-learner">
    <b>"No learner. "</b>
    if @least_busy is some(person) {
      "A workload limit of {workload(dashboard.history.changes, person)} would allow {person}."
    } else if neighbors(dashboard.history, folder).is_empty() {
      "Nobody reviews nearby code."
    } else {
      "Everyone who reviews nearby code is away."
    }
  </p>
}
