// Shows that a subtotal's children can be found again, once the search has thrown its columns away.
part of chart

pub spec fn fitting(trees: [Tree], end: Int) -> [Tree] {
  trees[..trees.find_where(tree => tree.end > end) else trees.size]
}

// The column that the chart gives for `start..end`, or none if working it out would panic.
spec fn column_of(chart: Chart, start: Int, end: Int) -> Column? {
  decreases end - start

  claim result is not some(column) or (column.end == end and column.start() == start)

  if not 0 <= start <= end <= chart.amounts.size { return none }
  if start == end { return Column.new(end, chart.may_be_difference(end)) }

  below = try column_of(chart, start + 1, end)
  firsts = fitting(chart.trees[start], end)
  total = chart.matching_sums(end, :below)
  extension(
    below,
    firsts,
    chart.amounts[start],
    chart.marks[start],
    chart.bounds[start],
    total,
    chart.rules,
  )
}

pub spec fn is_column(chart: Chart, start: Int, end: Int, column: Column) -> Bool {
  column_of(chart, start, end) is some(same) and identical(same, column)
}

pub spec fn can_meet(chart: Chart, column: Column, goal: Goal) -> Bool {
  0 <= goal.start < chart.trees.size
    and goal.backing is some(backing)
    and has_run(
      fitting(chart.trees[goal.start], column.end),
      column,
      goal.sums.low,
      goal.sums.high,
      goal.has_evidence,
      backing,
    )
}

proof fn has_step(chart: Chart, column: Column, goal: Goal) {
  require can_meet(chart, column, goal)
  claim any step: Step {
    meets(fitting(chart.trees[goal.start], column.end), column, goal, step)
  }

  firsts = fitting(chart.trees[goal.start], column.end)
  prove any tree, first in firsts {
    0 <= column.end - first.end < column.cells.size
      and any rest in 0..column.cells[column.end - first.end].size {
        meets(firsts, column, goal, Step { tree, rest })
      }
  }
}

// Each of the column's runs from `start` can be taken apart.
pub spec fn is_grounded(chart: Chart, column: Column, start: Int) -> Bool {
  0 <= start < chart.trees.size
    and 0 <= column.end - start < column.cells.size
    and every run in column.cells[column.end - start] {
      has_run(fitting(chart.trees[start], column.end), column, run.sum, run.sum, none, run.backing)
    }
}

// Each of the column's tails from `start` can be taken apart too.
pub spec fn has_linked_tails(chart: Chart, column: Column, start: Int) -> Bool {
  0 <= start < chart.trees.size
    and if 0 <= column.end - start < column.tails.size {
      every tail in column.tails[column.end - start] {
        differences.has_amounts(
          fitting(chart.trees[start], column.end),
          column,
          tail.step,
          tail.amounts,
        )
      }
    } else {
      true
    }
}

// The step names a tree from `start`, and a tail after it.
pub spec fn can_take(chart: Chart, column: Column, start: Int, step: Step) -> Bool {
  0 <= start < chart.trees.size
    and differences.tail_after(fitting(chart.trees[start], column.end), column, step) is not none
}

// The amounts of the step's tree and its tail. There are none at the end of the column.
pub spec fn amounts_from(chart: Chart, column: Column, start: Int, step: Step) -> [Int] {
  if not 0 <= start < min(chart.trees.size, column.end) { return [] }
  firsts = fitting(chart.trees[start], column.end)
  tail = differences.tail_after(firsts, column, step) else return []
  [firsts[step.tree].amount] + tail.amounts
}

pub spec fn is_tree(chart: Chart, id: TreeId) -> Bool {
  0 <= id.start < chart.trees.size and 0 <= id.index < chart.trees[id.start].size
}

pub spec fn amount_of(chart: Chart, id: TreeId) -> Int {
  if is_tree(chart, id) { chart.trees[id.start][id.index].amount } else { 0 }
}

pub spec fn end_of(chart: Chart, id: TreeId) -> Int {
  if is_tree(chart, id) { chart.trees[id.start][id.index].end } else { 0 }
}

// The trees cover `start..end` with no gap.
pub spec fn are_adjacent(chart: Chart, ids: [TreeId], start: Int, end: Int) -> Bool {
  (every id in ids { is_tree(chart, id) and start <= id.start })
    and (every at in 1..ids.size { end_of(chart, ids[at - 1]) == ids[at].start })
    and if ids.is_empty() {
      start == end
    } else {
      ids[0].start == start and end_of(chart, ids[ids.size - 1]) == end
    }
}

// To a proof, an optional result is none if the call doesn't return.
fn found_differences(
  firsts: [Tree],
  column: Column,
  total: Int,
  allowance: Allowance,
) -> List<Difference>? {
  proved require differences.are_firsts(firsts, column)

  differences.find(firsts, column, total, allowance)
}

spec fn differences_of(chart: Chart, column: Column, start: Int) -> List<Difference>? {
  if not 0 <= start < column.end < chart.amounts.size { return none }
  firsts = fitting(chart.trees[start], column.end)
  if not differences.are_firsts(firsts, column) { return none }
  found_differences(firsts, column, chart.amounts[column.end], chart.rules.allowance)
}

spec fn has_difference(chart: Chart, column: Column, start: Int, backing: Backing) -> Bool {
  differences_of(chart, column, start) is some(found)
    and any difference in found { difference.children.backing == backing }
}

// Each choice has the backing of some children of its kind that add up to `amount`.
spec fn are_sums(chart: Chart, column: Column, start: Int, amount: Int, best: Choices) -> Bool {
  if not 0 <= start < chart.trees.size { return false }
  firsts = fitting(chart.trees[start], column.end)
  (low, high) = (amount - chart.rules.allowance, amount + chart.rules.allowance)
  (best.evident is not some(run)
      or (fits(run, column.end - start) and has_run(firsts, column, low, high, true, run.backing)))
    and (best.repeat is not some(run)
      or (fits(run, column.end - start) and has_run(firsts, column, low, high, false, run.backing)))
}

// The best children have the backing of those that were known, or of some difference.
spec fn is_known_or_difference(
  chart: Chart,
  column: Column,
  start: Int,
  known: Run?,
  best: Run?,
) -> Bool {
  run = best else return true
  fits(run, column.end - start)
    and (known?.backing == run.backing or has_difference(chart, column, start, run.backing))
}

// The column has a difference for the tree, with this backing.
pub spec fn can_subtract(chart: Chart, column: Column, tree: Tree, backing: Backing) -> Bool {
  chart.rules.may_subtract()
    and tree.root == column.end
    and tree.has_evidence
    and has_difference(chart, column, tree.start, backing)
}

// The difference's children begin at `start`, and come to the row just below the column.
pub spec fn is_difference(
  chart: Chart,
  column: Column,
  start: Int,
  difference: Difference,
) -> Bool {
  0 <= start < column.end < chart.amounts.size
    and differences.is_sound(
      difference,
      fitting(chart.trees[start], column.end),
      column,
      chart.amounts[column.end],
      chart.rules.allowance,
    )
}

// The tree's column has children for it, with this backing.
spec fn can_total(chart: Chart, tree: Tree, backing: Backing) -> Bool {
  if not is_in_table(tree, chart.amounts, chart.rules.side) { return false }
  start = tree.children_start()
  column = column_of(chart, start + 1, tree.children_end()) else return false
  firsts = fitting(chart.trees[start], column.end)
  allowance = chart.rules.allowance
  has_evidence: Bool? = if chart.is_hinted(tree) { none } else { tree.has_evidence }
  has_run(firsts, column, tree.amount - allowance, tree.amount + allowance, has_evidence, backing)
    or can_subtract(chart, column, tree, backing)
}

pub spec fn has_children(chart: Chart, tree: Tree) -> Bool {
  opaque
  is_in_table(tree, chart.amounts, chart.rules.side)
    and can_total(chart, tree, chart.children_backing(tree))
}

// The search goes down the table by columns, and up each column by rows.
spec fn comes_by(start: Int, end: Int, last_start: Int, last_end: Int) -> Bool {
  end < last_end or (end == last_end and start >= last_start)
}

spec fn is_found_by(chart: Chart, tree: Tree, start: Int, end: Int) -> Bool {
  tree.end == tree.start + 1
    or (has_children(chart, tree)
      and comes_by(tree.children_start(), tree.children_end(), start, end))
}

// Every subtotal has children, and none is from beyond the point where those cover `start..end`.
spec fn is_searched(chart: Chart, start: Int, end: Int) -> Bool {
  every trees in chart.trees {
    every tree in trees { is_found_by(chart, tree, start, end) }
  }
}

// The charts are the same in all that the search has read, up to that point.
spec fn agree_up_to(one: Chart, other: Chart, start: Int, end: Int) -> Bool {
  one.amounts == other.amounts
    and one.marks == other.marks
    and one.rules == other.rules
    and identical(one.hints, other.hints)
    and end <= one.amounts.size
    and (every row in 0..end { one.bounds[row] == other.bounds[row] })
    and every row in 0..end {
      every until in 0..=end {
        if comes_by(row, until, start, end) {
          fitting(one.trees[row], until) == fitting(other.trees[row], until)
        }
      }
    }
}

proof fn columns_agree(one: Chart, other: Chart, start: Int, end: Int) {
  require 0 <= start <= end, agree_up_to(one, other, start, end)
  decreases end - start
  claim identical(column_of(one, start, end), column_of(other, start, end))

  if start < end {
    columns_agree(one, other, start + 1, end)

    // The prover needs to see that `extension` is given the same arguments.
    prove identical(fitting(one.trees[start], end), fitting(other.trees[start], end))
  }
}

proof fn keeps_children(one: Chart, other: Chart, start: Int, end: Int, tree: Tree) {
  require agree_up_to(one, other, start, end), is_found_by(one, tree, start, end)
  claim is_found_by(other, tree, start, end)

  if tree.end != tree.start + 1 {
    // The children are in a column that both charts work out the same.
    columns_agree(one, other, tree.children_start() + 1, tree.children_end())
  }
}

proof fn stays_searched(one: Chart, other: Chart, start: Int, end: Int) {
  require agree_up_to(one, other, start, end), is_searched(one, start, end)
  claim every trees in one.trees {
    every tree in trees { is_found_by(other, tree, start, end) }
  }

  prove every trees in one.trees {
    every tree in trees { is_found_by(other, tree, start, end) }
  } by {
    keeps_children(one, other, start, end, tree)
  }
}
