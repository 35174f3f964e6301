// A slow, plain version of the rules, which the page tests compare the page with. It shares only
// the types and the invented history with the real code, so keep it from calling the rules.
import random
import ./rules/reviews { Change, File, History }
import ./rules/season { Absence, Week }
import ./sample/blueprint
import ./sample/invent

// A first visit shows this seed's history, in a week when these people are away.
pub const seed = 4
pub const first_away: List<Text> = ["Goran", "Kenji", "Priya", "Rosa", "Zofia"]

pub fn sample() -> History { invent.history(seed) }

// All that the page's figures depend on. The defaults are those of a first visit.
pub data Choices {
  seed: Int = seed,
  absences: List<Absence> = vacations(seed),
  week: Week = :jul_26,
  limit: Int = 15,
  half_life: Int = 90,
  bar: Int = 2,
  path: Text = "",
  entries: List<Entry> = [],
  counts_entries: Bool = true,
}

pub data Entry { person: Text, path: Text }

pub fn vacations(team_seed: Int) -> List<Absence> { invent.calendar(team_seed).absences }

pub fn Choices.history(self) -> History { invent.history(@seed) }

pub fn Choices.away(self) -> List<Text> {
  @absences.filter(it => it.week == @week).map(it => it.person).sorted()
}

expect Choices {}.away() == first_away

// Ticks or unticks someone in the chosen week.
pub fn Choices.toggle(edit self, person: Text) {
  absence = Absence { person, week: @week }
  if @absences.has(absence) {
    @absences.retain(it => it != absence)
  } else {
    @absences.push(absence)
  }
}

pub fn Choices.invent_team(edit self) {
  @seed += 1
  @absences = vacations(@seed)
  @entries = []
}

pub fn paths() -> List<Text> { blueprint.folders.map(entry => entry.0) }

// Every folder that has subfolders, apart from the whole repository.
pub fn parent_paths() -> List<Text> {
  above = paths().flat_map(path => [Text(path.cut('/').0), Text(path.cut_last('/').0)])
  Set.of(above).into_list()
}

expect parent_paths().size == 10

// The path of the whole repository is "".
pub fn is_in(file: File, path: Str) -> Bool {
  path.is_empty() or file.path().starts_with("{path}/")
}

// The paths that a search offers. The blueprint is all in lower case.
pub fn search(typed: Str) -> List<Text> {
  text = typed.trim().lower_ascii()
  every_path = blueprint.files().map(file => file.path()).sorted()
  found = every_path.filter(path => path.contains(text))
  named = found.filter(path => (path.cut_last('/').1 else "").contains(text))
  named + found.filter(path => not named.has(path))
}

pub fn changes_in(history: History, path: Str) -> List<Change> {
  history.changes.filter(change => change.files.any(file => is_in(file, path)))
}

pub fn reviews_by(changes: [Change], person: Str) -> List<Change> {
  changes.filter(change => change.approvers.has(person) and change.author != person)
}

pub fn points(reviews: [Change], half_life: Int = 90) -> Int {
  reviews.sum(
    review => (1000 - 500 * (review.days_ago % half_life) / half_life)
      >> (review.days_ago / half_life)
  )
}

// Everyone on the team and their points in the folder, with the most familiar first.
fn ranking(history: History, path: Str, half_life: Int) -> List<(Text, Int)> {
  changes = changes_in(history, path)
  scores = history.team.map(it => (it, points(reviews_by(changes, it), half_life: half_life)))
  scores.sorted_by(it => -it.1)
}

pub fn reviewers_of(history: History, path: Str, half_life: Int = 90, bar: Int = 2) -> List<Text> {
  ranking(history, path, half_life).filter(it => it.1 >= bar * 1000).map(it => it.0)
}

// Each folder's reviewers and the learners who count in the chosen week, in the order of `paths`.
pub fn Choices.reviewers_of_each_folder(self) -> List<List<Text>> {
  history = @history()
  ready = @studies(history).filter(it => @counts_entries and it.is_ready(Int(@week)))
  paths().map(path => {
    known = reviewers_of(history, path, half_life: @half_life, bar: @bar)
    learners = ready.filter(it => it.path == path).map(it => it.person)
    if learners.is_empty() { return known }
    @team_by_familiarity(history, path).filter(person => known.has(person) or learners.has(person))
  })
}

fn Choices.team_by_familiarity(self, history: History, path: Str) -> List<Text> {
  ranking(history, path, @half_life).map(it => it.0)
}

pub fn Choices.without_plan(self) -> Choices { Choices { ..self, entries: [] } }

// The reviewers of each folder of files below the selected one. It's empty unless that's a parent.
pub fn Choices.reviewers_inside(self) -> List<List<Text>> {
  var inside = List<List<Text>>()
  for index, people in @reviewers_of_each_folder() {
    if @path.is_empty() or paths()[index].starts_with("{@path}/") { inside.push(people) }
  }

  inside
}

pub fn level(reviewers: [Text], away: [Text]) -> Text {
  ["uncovered", "one", "two", "shared"][min(3, reviewers.count(person => not away.has(person)))]
}

pub fn workload(history: History, person: Str) -> Int {
  reviews_by(history.changes, person).count(review => review.days_ago <= 29)
}

// `asked` has a name for each folder that already has a learner.
pub fn learner(history: History, path: Str, free: [Text], asked: [Text], half_life: Int) -> Text? {
  (inside, around) = (changes_in(history, path), changes_in(history, path.cut_last('/').0))
  var best: Text? = none, best_fit = -1
  for person in free {
    nearby = reviews_by(around, person)
    total = points(nearby + reviews_by(inside, person).repeat(4), half_life: half_life)
    fit = total / (1 + asked.count(name => name == person))
    if not nearby.is_empty() and fit > best_fit { (best, best_fit) = (person, fit) }
  }

  best
}

pub fn names(people: [Text]) -> Text {
  if people.size <= 2 { people.join(" and ") } else { "{people[0]}, {names(people[1..])}" }
}

pub fn are_away(people: [Text]) -> Text {
  if people.size == 1 { "{people[0]} is away" } else { "{names(people)} are away" }
}

pub fn verdict(reviewers: [Text], away: [Text]) -> Text {
  (left, gone) = (reviewers.filter(it => not away.has(it)), reviewers.filter(it => away.has(it)))
  match (left.size, gone.size) {
    (0, 0) => "Nobody knows it well enough, even with everyone in."
    (0, _) => "Nobody can review it. {are_away(gone)}."
    (_, 0) => "{names(left)} can review it."
    else => "{names(left)} can review it. {are_away(gone)}."
  }
}

// What's said of the selected folder.
pub fn Choices.answer(self) -> Text {
  away = @away()
  if paths().find(@path) is some(index) { return verdict(@reviewers_of_each_folder()[index], away) }

  inside = @reviewers_inside()
  uncovered = inside.count(it => level(it, away) == "uncovered")
  tally = "Uncovered inside: {uncovered} of {inside.size} folders."
  if @path.is_empty() { return tally }

  able = @team_by_familiarity(@history(), @path).filter(person => inside.all(it => it.has(person)))
  (left, gone) = (able.filter(it => not away.has(it)), able.filter(it => away.has(it)))
  match (left.size, gone.size) {
    (0, 0) => "No one person can review all of it. {tally}"
    (0, _) => "Nobody can review all of it. {are_away(gone)}. {tally}"
    (_, 0) => "{names(left)} can review all of it. {tally}"
    else => "{names(left)} can review all of it. {are_away(gone)}. {tally}"
  }
}

// The "Could review" of each change in the selected folder, with the newest first.
pub fn Choices.could_review(self) -> List<Text> {
  (history, away, all_paths) = (@history(), @away(), paths())
  reviewers = @reviewers_of_each_folder()
  changes_in(history, @path).map(change => {
    by_file = change.files.map(file => {
      index = all_paths.find(file.path().cut_last('/').0) else panic("it's in the blueprint")
      reviewers[index].filter(person => not away.has(person) and person != change.author)
    })

    alone = by_file[0].filter(person => by_file.all(it => it.has(person)))
    if by_file.any(it => it.is_empty()) { return "Nobody" }
    if alone.is_empty() { "Several people" } else { names(alone.sorted()) }
  })
}

// The plan's weeks go by their numbers, from 0 for Jul 5.
const last_week = Int(Week.aug_23)

// An entry, as it works out. One that's on hold has no week when it's ready.
pub data Study { person: Text, path: Text, text: Text, lessons: Int = 0, ready: Int? = none }

fn Study.is_ready(self, week: Int) -> Bool { @ready is some(first) and first <= week }

pub data Offer { person: Text, weeks: List<Text>, lessons: Int, workload: Int }

// A folder in the learning plan's panel.
pub data Listed { path: Text, open: List<Text>, entries: List<Text>, offers: List<Offer> }

fn label(week: Int) -> Text { Week.all[week].label() }

fn Choices.is_in(self, person: Text, week: Int) -> Bool {
  not @absences.any(it => it.person == person and it.week == Week.all[week])
}

fn planned_workload(history: History, studies: [Study], person: Text) -> Int {
  workload(history, person) + studies.filter(it => it.person == person).sum(it => it.lessons)
}

// `here` has the changes in the entry's folder.
fn Choices.study(self, history: History, here: [Change], earlier: [Study], entry: Entry) -> Study {
  (person, path) = (entry.person, entry.path)
  scores = history.team.map(it => (it, points(reviews_by(here, it), half_life: @half_life)))
  reviewers = scores.filter(it => it.1 >= @bar * 1000)
  var missing = @bar * 1000 - points(reviews_by(here, person), half_life: @half_life)
  if missing <= 0 {
    return Study { person, path, text: "{person}: Can already review it." }
  }

  // A lesson in the last week would leave no week to be ready in.
  var lessons = List<Text>(), week = 0
  while missing > 0 and week < last_week {
    teachers = reviewers.filter(it => @is_in(it.0, week)).sorted_by(it => -it.1)
    if @is_in(person, week) and (reviewers.is_empty() or not teachers.is_empty()) {
      company = if reviewers.is_empty() { "alone" } else { "with {teachers[0].0}" }
      lessons.push("{label(week)} {company}")
      missing -= 1000
    }

    week += 1
  }

  if missing > 0 {
    return Study { person, path, text: "{person}: Can't be ready by Aug 23." }
  }

  if planned_workload(history, earlier, person) + lessons.size > @limit {
    return Study { person, path, text: "{person}: Over the workload limit." }
  }

  text = "{person}: {lessons.join(", ")}. Ready {label(week)}."
  Study { person, path, text, lessons: lessons.size, ready: week }
}

pub fn Choices.studies(self, history: History) -> List<Study> {
  var done = List<Study>()
  for entry in @entries {
    done.push(@study(history, changes_in(history, entry.path), done, entry))
  }

  done
}

fn Choices.listed(self, history: History, studies: [Study], path: Text) -> Listed {
  reviewers = reviewers_of(history, path, half_life: @half_life, bar: @bar)
  own = studies.filter(it => it.path == path)
  open = Week.all.map(week => Int(week)).filter(week => {
    able = reviewers + own.filter(it => it.is_ready(week)).map(it => it.person)
    not able.any(person => @is_in(person, week))
  })

  var offers = List<Offer>()
  if not open.is_empty() {
    (here, around) = (changes_in(history, path), changes_in(history, path.cut_last('/').0))
    for person in history.team {
      if reviews_by(around, person).is_empty() or own.any(it => it.person == person) { continue }
      study = @study(history, here, studies, Entry { person, path: copy path })
      weeks = open.filter(week => study.is_ready(week) and @is_in(person, week)).map(label)
      load = planned_workload(history, studies, person) + study.lessons
      if weeks.size > 0 {
        offers.push(Offer { person, weeks, lessons: study.lessons, workload: load })
      }
    }
  }

  offers.sort_by(it => it.person[..])
  offers.sort_by(it => it.workload)
  offers.sort_by(it => it.lessons)
  offers.sort_by(it => -it.weeks.size)
  Listed { path, open: open.map(label), entries: own.map(it => it.text), offers }
}

pub fn Choices.learning_plan(self) -> List<Listed> {
  history = @history()
  studies = @studies(history)
  paths()
    .map(path => @listed(history, studies, path))
    .filter(it => it.open.size + it.entries.size > 0)
}

pub fn Choices.fill(edit self) {
  history = @history()
  var studies = @studies(history)
  for path in paths() {
    while @listed(history, studies, path).offers.first() is some(offer) {
      entry = Entry { person: offer.person, path: copy path }
      studies.push(@study(history, changes_in(history, path), studies, entry))
      @entries.push(entry)
    }
  }
}

// As the page would save them.
pub fn Choices.saved(self) -> Text {
  absences = @absences.map(it => "\{\"person\":\"{it.person}\",\"week\":\"{it.week.name}\"}")
  entries = @entries.map(it => {
    folder = it.path.replace("/", `","`)
    "\{\"person\":\"{it.person}\",\"folder\":\{\"names\":[\"{folder}\"]}}"
  })

  "\{\"seed\":{@seed},\"schedule\":\{\"absences\":[{absences.join(",")}]},"
    + "\"week\":\"{@week.name}\",\"scoring\":\{\"half_life\":{@half_life},\"bar\":{@bar}},"
    + "\"max_workload\":{@limit},\"entries\":[{entries.join(",")}],"
    + "\"counts_entries\":{@counts_entries}}"
}

// Drawn entries keep to a third of the folders, so that several often share one.
const drawn_paths: List<Text> = [
  "infra/alerts", "infra/ci", "infra/deploy", "mobile/android", "mobile/ios", "mobile/sync",
  "server/api/auth", "server/api/billing", "server/api/orders",
]

// Any team, calendar and settings, with entries for a few folders, of which many are on hold.
pub fn drawn_choices(draw: Int) -> Choices {
  var rng = random.new(draw)
  var choices = Choices {
    seed: rng.below(1000),
    absences: [],
    week: Week.all[rng.below(Week.all.size)],
    limit: rng.between(4, 24),
    half_life: 30 * rng.between(1, 12),
    bar: rng.between(1, 5),
  }

  (team, odds) = (choices.history().team, 0.1 + 0.4 * rng.float())
  for person in team {
    for week in Week.all {
      if rng.chance(odds) { choices.absences.push(Absence { person: copy person, week }) }
    }
  }

  for _ in 0..rng.below(30) {
    choices.entries.push_unique(Entry {
      person: team[rng.below(team.size)],
      path: drawn_paths[rng.below(drawn_paths.size)],
    })
  }

  choices
}
