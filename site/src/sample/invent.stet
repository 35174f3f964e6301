// Invents a team and a year of its reviews. The same seed always gives the same history.
import random { Rng }
import ../rules/folder { Folder }
import ../rules/reviews { Change, File, History, Person }
import ../rules/season { Calendar, Week }
import ./blueprint

const team_size = 12
const change_count = 1400
const days = 365

// The odds that a folder has 0, 1, 2, 3, 4 or 5 regular reviewers.
const regular_odds = [0.0, 1.8, 3.0, 3.0, 2.5, 1.0]

// A folder as the inventor sees it. `pace` is how often it changes. The `veteran` did most of its
// reviewing until half a year ago, so the half-life decides whether they still know it.
data Area { folder: Folder, files: List<File>, pace: F64, regulars: List<Person>, veteran: Person? }

// People mostly work near their `home` folder, and some take on more than others.
data Member { name: Person, home: Folder, energy: F64 }

pub fn history(seed: Int) -> History {
  // Chance may leave some code alone all year, and that's the code that nobody knows.
  claim every file in blueprint.files() { result.files().has(file) }

  var rng = random.new(seed)
  members = invent_members(edit rng)
  checkout = blueprint.files()
  areas =
    blueprint.folders.map(((path, _, _)) => invent_area(edit rng, members, Folder(path), checkout))
  changes = List.filled_by(change_count, index => invent_change(edit rng, members, areas, index))
  History(members.map(member => member.name).sorted(), changes, checkout: checkout)
}

// The same team's vacations, of one or two weeks each, which bunch up in the middle of the season.
pub fn calendar(seed: Int) -> Calendar {
  var rng = random.new(seed), booked = Calendar {}
  for member in invent_members(edit rng) {
    start = rng.below(4) + rng.below(4)
    length = if rng.chance(0.7) { 2 } else { 1 }
    for week in Week.all[start..start + length] { booked.mark(member.name, week, true) }
  }

  booked
}

fn invent_members(edit rng: Rng) -> List<Member> {
  claim result.all_distinct(member => member.name)

  names = rng.sample(blueprint.first_names, team_size)
  prove names.all_distinct(name => name)
  var members = List<Member>()
  for index, name in names {
    (home, _, _) = blueprint.folders[index * blueprint.folders.size / team_size]
    members.push(Member { name, home: Folder(home), energy: 0.6 + rng.float() })
  }

  members
}

fn invent_area(edit rng: Rng, members: [Member], folder: Folder, checkout: [File]) -> Area {
  files = checkout.filter(file => file.folder == folder)
  wanted = pick_index(edit rng, regular_odds)
  var regulars = List<Person>()
  while regulars.size < wanted { regulars.push_unique(pick_near(edit rng, members, folder)) }

  is_dormant = rng.chance(0.04)
  pace = if is_dormant { 0.4 } else { F64(wanted + 2) * (0.7 + rng.float()) }
  veteran = if rng.chance(0.3) { some(pick_near(edit rng, members, folder)) } else { none }
  Area { folder, files, pace, regulars, veteran }
}

// Index 0 is the newest change.
fn invent_change(edit rng: Rng, members: [Member], areas: [Area], index: Int) -> Change {
  area = areas[pick_index(edit rng, areas.map(other => other.pace))]
  days_ago = index * days / change_count
  author = pick_near(edit rng, members, area.folder)
  approvers = pick_approvers(edit rng, members, area, author, days_ago)

  var files = pick_files(edit rng, area)
  var title = "{pick(edit rng, blueprint.small_edits)} {files[0].name}"
  if rng.chance(0.04) {
    title = pick(edit rng, blueprint.sweeping_titles)
    for other in areas {
      is_sibling = other.folder != area.folder and area.folder.parent().holds(other.folder)
      if is_sibling and rng.chance(0.6) { files.append(pick_files(edit rng, other)) }
    }
  }

  Change { number: change_count - index, title, author, approvers, days_ago, files }
}

fn pick_approvers(
  edit rng: Rng,
  members: [Member],
  area: Area,
  author: Person,
  days_ago: Int,
) -> List<Person> {
  var approvers = List<Person>()
  for _ in 0..rng.between(1, 2) {
    approvers.push_unique(pick_reviewer(edit rng, members, area, days_ago))
  }

  // An author who's also the usual reviewer mostly finds someone else, but not always.
  if approvers.has(author) and rng.chance(0.7) {
    approvers.retain(person => person != author)
    while approvers.is_empty() {
      substitute = pick_reviewer(edit rng, members, area, days_ago)
      if substitute != author { approvers.push(substitute) }
    }
  }

  approvers
}

fn pick_reviewer(edit rng: Rng, members: [Member], area: Area, days_ago: Int) -> Person {
  if area.veteran is some(veteran) and days_ago > days / 2 and rng.chance(0.5) { return veteran }
  if rng.chance(0.08) {
    pick_near(edit rng, members, area.folder)
  } else {
    pick(edit rng, area.regulars)
  }
}

// Each level of the path that a folder shares with someone's home makes them three times as likely.
fn pick_near(edit rng: Rng, members: [Member], folder: Folder) -> Person {
  odds = members.map(
    member => member.energy * F64(3.pow(member.home.names.common_prefix(folder.names).size))
  )
  members[pick_index(edit rng, odds)].name
}

fn pick_files(edit rng: Rng, area: Area) -> List<File> {
  count = rng.between(1, 4)
  rng.sample(area.files, count)
}

fn pick(edit rng: Rng, choices: [Text]) -> Text { choices[rng.below(choices.size)] }

fn pick_index(edit rng: Rng, odds: [F64]) -> Int {
  rng.weighted(odds) else panic("some choice has to have a chance")
}
