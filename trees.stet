// A row with the rows that it could total, as a search records it.

import ./runs { Backing, Few, Run, fits, most_rows }

// One way to read the rows `start..end` as a single tree. `backing` and `sections` are the most
// that any nesting of its rows has, and `subtotals` is the most of those that meet the most marks.
pub type Tree {
  pub readonly root: Int,
  pub readonly start: Int,
  pub readonly end: Int,
  pub readonly amount: Int,
  // Whether some subtotal in it has several children, or is backed by the hints.
  pub readonly has_evidence: Bool = false,
  // Its children that are subtotals other than zero. They only count if all the rest are zeros.
  pub readonly sections: Few = 0,
  pub readonly backing: Backing = Backing {},
  // This leaves out the subtotals that come to zero.
  pub readonly subtotals: Int = 0,
}
  claim 0 <= @start < @end <= most_rows and (@root == @start or @root == @end - 1)
  claim -4 * (@end - @start) <= @backing.votes <= 4 * (@end - @start)
  claim 0 <= @backing.marks <= @end - @start and 0 <= @subtotals <= @end - @start

pub fn Tree.new(root: Int, start: Int, end: Int, amount: Int) -> Tree {
  proved require 0 <= start < end <= most_rows and (root == start or root == end - 1)

  Tree { root, start, end, amount }
}

pub fn Tree.with_evidence(self) -> Tree { Tree { ..self, has_evidence: true } }

// The tree with what its children bring to it. `own` is the backing of its root alone.
pub fn Tree.over(self, children: Run, own: Backing, counts_subtotals: Bool) -> Tree {
  proved require fits(children, @end - @start - 1) and 0 <= own.marks <= 1 and -4 <= own.votes <= 4

  Tree {
    ..self,
    sections: children.sections else 0,
    backing: children.backing.plus(own),
    subtotals: children.subtotals + Int(@amount != 0 and counts_subtotals),
  }
}

pub fn Tree.is_leaf(self) -> Bool { @end - @start == 1 }

// The children cover `children_start()..children_end()`.
pub fn Tree.children_start(self) -> Int {
  if @root == @start { @start + 1 } else { @start }
}

pub fn Tree.children_end(self) -> Int {
  if @root == @start { @end } else { @root }
}

// How many rows the tree explains. Two equal neighbors are too common to be evidence by themselves.
pub fn Tree.explained(self) -> Int {
  if @has_evidence { @end - @start } else { 0 }
}

// A run's merit is the rows that it explains, and this much for each subtotal. Of the weights that
// were tried on generated reports, those from 3 to 8 best kept the true reading.
const subtotal_merit = 4

pub fn Tree.as_run(self) -> Run {
  merit = @explained() + subtotal_merit * @subtotals
  sections: Few? = if @amount == 0 { 0 } else if @is_leaf() { none } else { 1 }
  Run { sum: @amount, backing: @backing, subtotals: @subtotals, merit, sections }
}
