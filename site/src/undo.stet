// The three fresh starts, which are Clear all, Empty and Invent another team, and their Undo.
import widgets/toasts
import ./choices { Snapshot }
import ./rules/season { Calendar }
import ./sample/invent

table FreshStart | message: Str {
  cleared        | "The calendar is clear."
  next_team      | "Here's another team."
  emptied        | "The learning plan is empty."
}

fn FreshStart.applied_to(self, before: Snapshot) -> Snapshot {
  match self {
    :cleared => Snapshot { ..before, calendar: Calendar {} }
    :next_team => {
      seed = before.seed +% 1
      Snapshot { seed, calendar: invent.calendar(seed), entries: [] }
    }
    :emptied => Snapshot { ..before, entries: [] }
  }
}

data Replacement { kind: FreshStart, before: Snapshot, after: Snapshot }

// The learning plan is out of sight when another team empties it, so the notice has to say so.
fn Replacement.notice(self) -> Text {
  if @kind != :next_team or @before.entries.is_empty() { return @kind.message }
  count = @before.entries.size.with_noun("entry", "entries")
  "{@kind.message} The learning plan of {count} was emptied."
}

// What Undo leads back through, with the newest last.
var replacements: List<Replacement> = []

pub fn clear_calendar() { start_over(:cleared) }

pub fn empty_plan() { start_over(:emptied) }

pub fn invent_team() { start_over(:next_team) }

fn start_over(kind: FreshStart) {
  before = choices.replace_snapshot(now => kind.applied_to(now))
  @replacements.push(Replacement { kind, before, after: kind.applied_to(before) })
}

// Going back would erase an edit that another tab has saved since, so then this only says why not.
fn go_back(replacement: Replacement) {
  (before, after) = (replacement.before, replacement.after)
  found = choices.replace_snapshot(now => if now == after { before } else { now })
  if found != after {
    changed = if found.entries == after.entries { "calendar" } else { "learning plan" }
    toasts.show("Nothing was undone, since another tab has changed the {changed}.")
  }
}

// Undo is on offer while the snapshot is as the newest replacement left it, whichever tab might
// edit it. Each Undo is followed by an offer of the one before, so a double click loses nothing.
task offer_undo {
  restart on @replacements, choices.seed, choices.calendar, choices.entries

  newest = copy (@replacements.last() else return)
  is_offered = choices.snapshot == newest.after
  if is_offered and await toasts.show_with_button(newest.notice(), "Undo") {
    _ = @replacements.pop()
    go_back(newest)
  } else {
    @replacements = []
  }
}
