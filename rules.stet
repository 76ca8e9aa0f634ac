// What one search may do. searches.stet says which searches are made, and why.

import ./forest { Allowance }
import ./runs { Breadth }
import ./work { Work }

// Where a subtotal may stand, in relation to its children.
pub type Side = above | below | either

// - `:ordinary(budget)` is given up if it takes more work than that.
// - `:cut_short` leaves out most of the trees, where many begin at the same row.
// - `:simpler` doesn't favor a run for having many subtotals.
// - `:simplest` doesn't either, and also leaves out the subtotals that only repeat a neighbor.
// - `:guided(guide)` also tries the reading that has these `contributions`, at any breadth.
pub type SearchKind = ordinary(Work?) | cut_short | simpler | simplest | guided(List<Int>)

// A guide is only one more sum for each stretch, so a search that was afforded needs no new budget.
pub fn SearchKind.budget(self) -> Work? {
  match self {
    :ordinary(budget) => budget
    :simpler | :simplest => work.simpler_budget
    :cut_short | :guided(_) => none
  }
}

pub fn SearchKind.counts_subtotals(self) -> Bool { self is not (:simpler | :simplest) }

pub fn SearchKind.allows_repeats(self) -> Bool { self is not :simplest }

// What the row contributes in the guide, if there is one.
pub fn SearchKind.contribution(self, row: Int) -> Int? {
  if self is :guided(guide) { guide.get(row) } else { none }
}

pub data Rules {
  kind: SearchKind,
  allowance: Allowance,
  side: Side,
  allows_differences: Bool,
  breadth: Breadth,
  // How many tails to keep for each stretch of rows, if a row may be a mix.
  tail_breadth: Breadth,
}

// A difference stands below its children.
pub fn Rules.may_subtract(self) -> Bool { @allows_differences and @side != :above }

pub fn Rules.can_afford(self, spent: Work) -> Bool {
  @kind.budget() is not some(most) or spent <= most
}
