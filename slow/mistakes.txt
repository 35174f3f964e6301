# Mistakes that no proof would notice, for plant-mistakes to try on the tests. Each has a heading
# that names its file in site/src, then the text to replace, and then what to put there.

# Eight mistakes got past the first page tests. They weren't written down, so these nine are worked
# back from the checks that commit 828166f added for them.

dashboard.stet: the learners are picked with the first half-life
- @limits, plan.scoring.half_life)
+ @limits, 90)

dashboard.stet: the selected folder's reviewers ignore the scoring
- Coverage(@history, @selected, plan.scoring)
+ Coverage(@history, @selected, coverage.Scoring {})

views/gaps.stet: a learner's familiarity ignores the half-life
- folder, plan.scoring.half_life)
+ folder, 90)

views/gaps.stet: a learner's bar shows their reviews nearby
- value={@points}
+ value={@nearby}

views/map.stet: "Uncovered inside" counts the folders outside too
- count_at(@inside,
+ count_at(dashboard.folders,

views/pair_grid.stet: a cell's heat isn't scaled
- {100 * count / most}
+ {min(count, most)}

views/planner.stet: a week's bar isn't scaled
- {28 * uncovered / worst}
+ {min(uncovered, worst)}

views/reviewers.stet: the loads ignore the half-life
- dashboard.selected, plan.scoring.half_life)
+ dashboard.selected, 90)

views/tiles.stet: a tile is as high as it should be wide
- style.height="{tile.frame.height}%"
+ style.height="{tile.frame.width}%"
