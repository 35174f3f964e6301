# Mistakes that no proof would notice, for plant-mistakes to try on the tests. Each has a heading
# that names its file in site/src, then the text to replace, and then what to put there. They're
# grouped by file.

# What the dashboard gives the rules.

dashboard.stet: the learners are picked with the first half-life
- @limits, choices.scoring.half_life)
+ @limits, 90)

dashboard.stet: the selected folder's reviewers ignore the scoring
- coverage_of(@history, @coverages,
+ coverage_of(@history, coverage.survey(@history, coverage.Scoring {}),

dashboard.stet: the learners come from the first team
- find_gaps(@history,
+ find_gaps(invent.history(4),

dashboard.stet: the map surveys the first team
- @ledger.surveyed
+ coverage.survey(invent.history(4), choices.scoring)

dashboard.stet: the selected folder's reviewers come from the first team
- coverage_of(@history,
+ coverage_of(invent.history(4),

dashboard.stet: only the first team's members can be away
- away = away_in(choices.week)
+ away = choices.calendar.away_in(choices.week, invent.history(4).team)

dashboard.stet: August's learners are picked with July's absences
- away: @away,
+ away: away_in(if choices.week.month == "Aug" { :jul_26 } else { choices.week }),

dashboard.stet: a learner may be one over the limit
- @away, max_workload: choices.max_workload
+ @away, max_workload: choices.max_workload + 1

dashboard.stet: the bars count the learning plan as of the week that's showing
- count_at(coverages_in(week),
+ count_at(coverages_in(choices.week),

# Saving, fresh starts and Undo.

choices.stet: another team resets the workload limit
- @seed = snapshot.seed
+ if @seed != snapshot.seed { @max_workload = 15 }; @seed = snapshot.seed

choices.stet: an entry joins the learning plan of a team that its tab missed
- choices.seed != shown_seed
+ choices.seed < shown_seed

undo.stet: another team keeps the old calendar
- invent.calendar(seed)
+ before.calendar

undo.stet: Undo keeps the new team
- { before } else
+ { Snapshot { ..now, calendar: before.calendar } } else

undo.stet: Undo forgets the absences that were marked by hand
- { kind, before, after:
+ { kind, before: Snapshot { ..before, calendar: invent.calendar(before.seed) }, after:

undo.stet: Undo outlasts an edit
- choices.seed, choices.calendar,
+ choices.seed,

undo.stet: Undo erases an edit that its tab missed
- if now == after
+ if now.seed == after.seed

undo.stet: Undo goes back only once
- _ = @replacements.pop()
+ @replacements = []

undo.stet: Undo outlasts an edit of the learning plan
- choices.calendar, choices.entries
+ choices.calendar

undo.stet: the notice counts the new team's entries
- count = @before.entries.size
+ count = @after.entries.size

undo.stet: the notice of Clear all says that the plan was emptied
- @kind != :next_team or
+ @kind == :emptied or

# What the panels draw.

views/calendar.stet: a week's bar isn't scaled
- {28 * uncovered / worst}
+ {min(uncovered, worst)}

views/calendar.stet: a square can't be unmarked
- week, not is_away)
+ week, true)

views/calendar.stet: the keys that change the browser's tab pick someone out
- press.ctrl or press.alt
+ press.alt

views/changes.stet: an author is named among their own reviewers
- change.reviewed_by()
+ change.approvers

views/changes.stet: Could review leaves out the learning plan
- dashboard.coverages
+ dashboard.surveyed

views/changes.stet: Could review looks only inside the selected folder
- dashboard.coverages
+ dashboard.inside

views/changes.stet: Could review names those who are away
- dashboard.away
+ []

views/changes.stet: Could review marks a change for several people as stuck
- prospect == :nobody
+ prospect is not :named(_)

views/changes.stet: Could review counts the stuck changes on the first page only
- @rows.count(
+ @rows.first_items(10).count(

views/finder.stet: a match ignores who's away
- dashboard.away)
+ [])

views/finder.stet: a file's own name comes last
- file => not text_search
+ file => text_search

views/finder.stet: the search stops at a hundred matches
- options={@matches}
+ options={@matches.first_items(100)}

views/gaps.stet: a learner's familiarity ignores the half-life
- folder, choices.scoring.half_life)
+ folder, 90)

views/gaps.stet: a learner's bar shows their reviews nearby
- value={@points}
+ value={@nearby}

views/gaps.stet: a learner's bar ends at the first setting
- max={choices.scoring.bar * fresh_points}
+ max={2 * fresh_points}

views/gaps.stet: a learner is said to need the first setting
- of {choices.scoring.bar}"
+ of 2"

views/gaps.stet: a higher limit is said to allow someone who's away
- folder, dashboard.away)
+ folder, dashboard.away.filter(_ => dashboard.away.size == 12))

views/gaps.stet: the checklist has only the first folder
- checklist(dashboard.gaps,
+ checklist(dashboard.gaps.first_items(1),

views/gaps.stet: the limit's label doesn't follow its slider
- {choices.max_workload.with_noun(
+ {15.with_noun(

views/learning_plan.stet: the learning plan's panel follows the switch
- agendas(dashboard.facts, dashboard.courses)
+ agendas(dashboard.facts, dashboard.counted)

views/map.stet: "Uncovered inside" counts the folders outside too
- count_at(dashboard.inside,
+ count_at(dashboard.coverages,

views/map.stet: the map's title doesn't follow the week
- {choices.week.label()}
+ {choices.week.month} 26

views/map.stet: a parent's sentence ignores who's away
- parent_verdict(dashboard.selected_coverage, dashboard.away)
+ parent_verdict(dashboard.selected_coverage, [])

views/pair_grid.stet: a cell's heat isn't scaled
- {100 * count / most}
+ {min(count, most)}

views/pair_grid.stet: a cell's tip swaps the author and the reviewer
- {reviewer} reviewed {count} of {author}'s
+ {author} reviewed {count} of {reviewer}'s

views/pair_grid.stet: an absent author's row is grayed, and not their column
-       class.away={dashboard.away.has(reviewer)}
+       class.away={dashboard.away.has(author)}

views/reviewer_loads.stet: the loads ignore the half-life
- dashboard.selected, choices.scoring.half_life)
+ dashboard.selected, 90)

views/reviewer_loads.stet: the line stays at the first setting
- some(choices.scoring.bar *
+ some(2 *

views/reviewer_loads.stet: the scale leaves the line out
- @line else 1)
+ 1)

views/reviewer_loads.stet: a parent's bars mark those who can review some of it
- line is not none and load
+ load

views/reviewer_loads.stet: a parent's count is out of the whole repository
- of {dashboard.inside.size}
+ of {dashboard.coverages.size}

views/reviewer_loads.stet: the headline names the most familiar, and not the busiest
- max_by(load => load.reviews)
+ max_by(load => load.familiarity)

views/reviewer_loads.stet: "over" goes by this folder's reviews alone
- if load.workload >
+ if load.recent >

views/reviewer_loads.stet: the loads count the learning plan
- dashboard.surveyed
+ dashboard.coverages

views/tiles.stet: a tile is as high as it should be wide
- style.height="{tile.frame.height}%"
+ style.height="{tile.frame.width}%"

views/tiles.stet: a tile's tip ignores who's away
- words.verdict(coverage, dashboard.away)
+ words.verdict(coverage, [])

views/tiles.stet: every uncovered tile names the first learner
- gap => gap.folder == coverage.folder
+ _ => coverage.level(dashboard.away) == :uncovered

# The parts of the rules that have no claim.

rules/familiarity.stet: familiarity is rounded up to the bar
- tenths = total /
+ tenths = (total + 50) /

rules/learners.stet: one learner is handed every folder
- gap.learner == person))
+ gap.learner == person and gap.folder == folder))

rules/learners.stet: a start on the folder counts for too little
- head_start_bonus = 4
+ head_start_bonus = 3

rules/lessons.stet: the least familiar reviewer teaches in the learning plan
- subject.reviewers.first_where
+ subject.reviewers.last_where

rules/offers.stet: the learning plan's offers go by workload before lessons
- offer.lessons, offer.workload
+ offer.workload, offer.lessons

rules/reviews.stet: the folders are out of order
- (file.folder.names[..], file.name[..])
+ (file.name[..], file.folder.names[..])

# The style sheet.

../style.css: an uncovered folder is green in the dark
- #cf2f4c
+ #1f7a4c

../style.css: the names on an orange tile can't be read
- #472102
+ #f0d0b0
