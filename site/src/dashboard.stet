// What's being looked at, and the figures that follow from it.
import ./plan
import ./rules/coverage { Coverage, Scoring, survey }
import ./rules/folder { Folder, root }
import ./sample/invent

pub var selected = root

pub live history = invent.history(plan.seed)
pub live files = @history.files()
pub live folders = survey(@history, Scoring {})
pub live selected_coverage = Coverage(@history, @selected, Scoring {})
pub live away = plan.schedule.away_in(plan.week, @history.team)

pub fn select(folder: Folder) { @selected = folder }

// Picking the selected folder again goes back to the whole repository.
pub fn toggle_selected(folder: Folder) {
  @selected = if folder == @selected { root } else { folder }
}
