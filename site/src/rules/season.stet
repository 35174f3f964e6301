// Who's away in each week of the vacation season.
import ./reviews { Person }

// Each week is named by its Monday. The invented history ends as the first one begins.
pub table Week | month: Str | day: Int {
  jul_5        | "Jul"      | 5
  jul_12       | "Jul"      | 12
  jul_19       | "Jul"      | 19
  jul_26       | "Jul"      | 26
  aug_2        | "Aug"      | 2
  aug_9        | "Aug"      | 9
  aug_16       | "Aug"      | 16
  aug_23       | "Aug"      | 23
}

pub fn Week.label(self) -> Text { "{@month} {@day}" }

// The season's last week has none.
pub fn Week.next(self) -> Week? {
  claim match result {
    some(week) => Int(week) == Int(self) + 1
    none => self == :aug_23
  }

  Week.all.get(Int(self) + 1)
}

pub data Absence { person: Person, week: Week }

pub data Calendar { absences: List<Absence> = [] }

pub fn Calendar.is_away(self, person: Person, week: Week) -> Bool {
  claim result == any absence in @absences { absence.person == person and absence.week == week }

  @absences.has(Absence { person, week })
}

pub fn Calendar.mark(edit self, person: Person, week: Week, is_away: Bool) {
  claim @is_away(person, week) == is_away
  claim every other: Absence {
    other == Absence { person, week } or @absences.has(other) == (old @absences).has(other)
  }

  absence = Absence { person, week }
  @absences.retain(other => other != absence)
  if is_away { @absences.push(absence) }
}

pub fn Calendar.away_in(self, week: Week, team: [Person]) -> List<Person> {
  claim every person: Person {
    result.has(person) == (team.has(person) and @is_away(person, week))
  }

  team.filter(person => @is_away(person, week))
}

test "marking someone twice is undone by unmarking them once, and other weeks stay" {
  var calendar = Calendar {}
  for week in [Week.jul_5, :jul_5, :jul_12] { calendar.mark("Ben", week, true) }
  calendar.mark("Ben", :jul_5, false)
  expect calendar.away_in(:jul_5, ["Ana", "Ben"]).is_empty()
  expect calendar.away_in(:jul_12, ["Ana", "Ben"]) == ["Ben"]
}
