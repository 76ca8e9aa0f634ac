// Counts a search's work, so that one with too many chance sums can be given up at the same point
// on every machine.
//
// The weights were fitted to timings of many kinds of table. A unit took 1 to 3 ns, and must not
// stand for much less, or a table that takes under a second could be cut short. A count that
// reaches the largest Int stays there.

pub type Work = Int where it >= 0

// This is over a second. A long table gets more, since the rows alone make quadratic work. That
// comes to about 200 for each row squared, in a report with large amounts of both signs.
pub fn default_budget(row_count: Size, allows_differences: Bool) -> Work {
  // With differences, the search that follows takes longer, so this one leaves it more time.
  least = if allows_differences { 1_000_000_000 } else { 1_500_000_000 }
  max(least, row_count.saturating_mul(row_count).saturating_mul(500))
}

// This is for each search for a missed grand total. It's enough for about 1,000 rows.
pub const simpler_budget = 500_000_000

// The work of putting a tree before each of `rests` runs, which left `merged` runs in all.
pub fn of_merging(rests: Size, merged: Size) -> Work { 12 + 4 * rests + merged }

pub fn of_narrowing(runs: Size) -> Work { 15 * runs }

// The work of finding the steps that meet some goals, when each may begin with any of the trees.
pub fn of_steps(goals: Size, trees: Size) -> Work { (10 * goals).saturating_mul(trees) }

// The work of trying a tree as the first child of a difference, with each of `tails` after it.
// Signs are only tried for those whose plain sum `misses` the total.
pub fn of_mixing(tails: Size, misses: Size) -> Work { 15 + 8 * tails + 60 * misses }

pub fn of_tails(possible: Size, kept: Size) -> Work { 12 * possible + 70 * kept }
