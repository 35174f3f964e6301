import ../model { Choices }
import ../views/words
import ./coverage { Scoring }
import ./examples { entries, small_team }
import ./ledger { Ledger }
import ./season { Calendar }

// Nobody who knows api/auth is in on Jul 12 or Aug 2.
const gaps: List<(Text, Week)> = [
  ("Ana", :jul_12), ("Ben", :jul_12), ("Ana", :aug_2), ("Ben", :aug_2),
]

fn agenda_of(facts: Facts, plan: Str, path: Str) -> Agenda {
  listed = agendas(facts, facts.work_out(entries(plan)))
  listed.first_where(agenda => agenda.folder.path() == path) else panic("it isn't listed")
}

fn offered(facts: Facts, plan: Str, path: Str) -> List<Text> {
  agenda_of(facts, plan, path).offers.map(offer => offer.person)
}

test "the folders with open weeks or entries are listed, even if an entry is on hold" {
  facts = small_team()
  expect agendas(facts, []).map(it => it.folder.path()) == ["api/billing"]
  expect agendas(facts, facts.work_out(entries("Eli:web/app"))).map(it => it.folder.path())
    == ["api/billing", "web/app"]
}

test "an offer has the open weeks for which its learner would be ready and in" {
  expect agenda_of(small_team(away: gaps), "", "api/auth").offers == [
    Offer { person: "Cy", weeks: [:jul_12, :aug_2], lessons: 1, workload: 2 },
    Offer { person: "Dee", weeks: [:aug_2], lessons: 2, workload: 3 },
  ]
}

test "a learner closes only the weeks when they're ready and in" {
  facts = small_team(away: gaps + [("Cy", :aug_2)])
  expect agenda_of(facts, "Dee:api/auth", "api/auth").open == [:jul_12]
  expect agenda_of(facts, "Cy:api/auth", "api/auth").open == [:aug_2]
  expect agenda_of(facts, "Cy:api/billing", "api/auth").open == [:jul_12, :aug_2]
}

test "offers go by weeks, then lessons, then planned workload, then name" {
  expect offered(small_team(), "", "api/billing") == ["Cy", "Dee", "Ana", "Ben"]
  expect offered(small_team(), "Cy:api/auth", "api/billing") == ["Dee", "Ana", "Cy", "Ben"]
  expect offered(small_team(away: [("Cy", :aug_9)]), "", "api/billing")
    == ["Dee", "Ana", "Ben", "Cy"]
  expect offered(small_team(away: gaps[2..]), "Cy:web/app", "api/auth") == ["Cy", "Dee"]
}

test "an offer may reach the limit, but not pass it" {
  expect offered(small_team(limit: 4), "", "api/billing") == ["Cy", "Dee", "Ana"]
  expect offered(small_team(limit: 4), "Cy:web/app", "api/billing") == ["Dee", "Ana"]
  expect offered(small_team(limit: 2), "", "api/billing").is_empty()
}

test "Fill keeps the entries that were there, and adds to a folder until it has no offer" {
  facts = small_team(away: gaps + [("Cy", :aug_2)])
  var plan = entries("Eli:web/app")
  for _ in 0..2 {
    fill(facts, edit plan)
    expect plan == entries("Eli:web/app Cy:api/auth Dee:api/auth Dee:api/billing")
  }
}

fn facts_for(choices: Choices) -> Facts {
  scoring = Scoring { half_life: choices.half_life, bar: choices.bar }
  Facts(Ledger(choices.history(), scoring), Calendar { absences: choices.absences }, choices.limit)
}

fn entries_of(choices: Choices) -> List<Entry> {
  choices.entries.map(it => Entry { person: it.person, folder: Folder(it.path) })
}

fn as_listed(agenda: Agenda) -> model.Listed {
  offers = agenda.offers.map(offer => model.Offer {
    person: offer.person,
    weeks: offer.weeks.map(week => week.label()),
    lessons: offer.lessons,
    workload: offer.workload,
  })

  model.Listed {
    path: agenda.folder.path(),
    open: agenda.open.map(week => week.label()),
    entries: agenda.courses.map(words.entry),
    offers,
  }
}

test "entries, open weeks, offers and Fill agree with the model, for any team and calendar" {
  set_time_limit(120s)
  var choices = model.drawn_choices(each(1..=40))
  facts = facts_for(choices)
  var plan = entries_of(choices)
  expect agendas(facts, facts.work_out(plan)).map(as_listed) == choices.learning_plan()

  fill(facts, edit plan)
  choices.fill()
  expect plan == entries_of(choices)
  expect agendas(facts, facts.work_out(plan)).all(agenda => agenda.offers.is_empty())
}
