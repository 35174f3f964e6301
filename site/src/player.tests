// Takes each step on the page and in the model at once. sessions.tests and undo.tests choose the
// steps, and compare the two.
import test_tabs { BrowserTab, wait }
import ./model { Choices, Entry }

// The choices that an Undo would go back to, and the notice that offers it.
pub data Replaced { choices: Choices, notice: Text }

// `earlier` has all that Undo should lead back through, with the newest last.
pub data Player { tab: BrowserTab, choices: Choices = Choices {}, earlier: List<Replaced> = [] }

pub fn Player.invent_team(edit self) {
  @start_over("Invent another team", next_team_notice(@choices.entries.size))
  @choices.invent_team()
}

table next_team_notice(entry_count: Int) -> Text {
  0    => "Here's another team."
  1    => "Here's another team. The learning plan of 1 entry was emptied."
  else => "Here's another team. The learning plan of {entry_count} entries was emptied."
}

pub fn Player.clear_all(edit self) {
  @start_over("Clear all", "The calendar is clear.")
  @choices.absences = []
}

pub fn Player.empty(edit self) {
  @start_over("Empty", "The learning plan is empty.")
  @choices.entries = []
}

fn Player.start_over(edit self, button: Str, notice: Text) {
  @tab.click(button)
  @earlier.push(Replaced { choices: @choices, notice })
}

// A tab that missed an edit still offers Undo, which then changes nothing.
pub fn Player.undo(edit self) {
  @tab.click("Undo")
  before = @earlier.pop()?.choices else return
  @choices.seed = before.seed
  @choices.absences = before.absences
  @choices.entries = before.entries
}

pub fn Player.end_undo(edit self) { @earlier = [] }

pub fn Player.tick(edit self, person: Text) {
  @tab.click("{person} is away")
  @choices.toggle(person)
  @end_undo()
}

pub fn Player.add(edit self, entry: Entry) {
  @tab.click("Add {entry.person} to {entry.path}")
  @choices.entries.push(entry)
  @end_undo()
}

pub fn Player.expect_undo_offer(self) {
  wait(500ms)  // A toast takes a moment to leave.
  expect @tab.is_visible("Undo") == not @earlier.is_empty()
}
