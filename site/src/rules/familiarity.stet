// How well someone knows a folder. Each of their reviews there earns points, which fade with age.
import ./folder { Folder }
import ./reviews { Change }

// What a review is worth on the day that it's given.
pub const fresh_points = 1000

// The number of days in which a review loses half of its worth.
pub type HalfLife = Int where 30 <= it <= 360

// The worth halves exactly at each half-life, and falls in a straight line in between. Keeping to
// whole numbers makes every total exact, whatever order the reviews are added in.
pub fn points(days_ago: Size, half_life: HalfLife) -> Int {
  decreases days_ago
  claim 0 <= result <= fresh_points

  if days_ago >= half_life { return points(days_ago - half_life, half_life) / 2 }
  fresh_points - fresh_points / 2 * days_ago / half_life
}

pub fn score(changes: [Change], person: Str, folder: Folder, half_life: HalfLife) -> Int {
  changes.sum(change => earned(change, person, folder, half_life))
}

fn earned(change: Change, person: Str, folder: Folder, half_life: HalfLife) -> Int {
  if change.counts_for(person, folder) { points(change.days_ago, half_life) } else { 0 }
}

// Writes points as a number of fresh reviews. It rounds down, so that someone who's just short of
// the bar never seems to have reached it.
pub fn in_reviews(total: Int) -> Text {
  tenths = total / (fresh_points / 10)
  "{tenths / 10}.{tenths % 10}"
}

pub proof fn newer_is_never_worth_less(newer: Size, older: Size, half_life: HalfLife) {
  require newer <= older
  decreases older
  claim points(newer, half_life) >= points(older, half_life)

  if newer >= half_life {
    newer_is_never_worth_less(newer - half_life, older - half_life, half_life)
  }
}

// Without this, a review could keep its whole worth until its first half-life was up.
pub proof fn worth_falls_daily_at_first(newer: Size, older: Size, half_life: HalfLife) {
  require newer < older <= half_life
  claim points(newer, half_life) > points(older, half_life)
}

pub proof fn worth_halves(days_ago: Size, later: Size, half_life: HalfLife) {
  require later == days_ago + half_life
  claim points(0, half_life) == fresh_points
  claim points(later, half_life) == points(days_ago, half_life) / 2
}

// A change adds its points once for each reviewer, however many files it has, and none for its
// author.
pub proof fn change_scores_once(
  changes: [Change],
  change: Change,
  person: Str,
  folder: Folder,
  half_life: HalfLife,
  after: [Change],
) {
  require after == changes + [change]

  spec gain = score(after, person, folder, half_life) - score(changes, person, folder, half_life)
  claim if person == change.author { gain == 0 }
  claim if change.counts_for(person, folder) { gain == points(change.days_ago, half_life) }
  claim if not change.counts_for(person, folder) { gain == 0 }
  claim 0 <= gain <= fresh_points
}
