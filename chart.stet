// Finds every tree that a stretch of the table could form, whether or not it suits its neighbors.
//
// This is chart parsing. For each position in turn, the search goes back up the table and works out
// what the runs of trees that end there can add up to. A row just before or after a run, whose
// amount matches it, makes a new tree that later runs can use.

part chart/children, chart/cut_short, proofs/chart

import ./bounds { Bounds, Range, are_reachable, is_reachable }
import ./columns { Column, Goal, Step, extension, has_run, is_evidence }
import ./differences { Difference }
import ./forest { Allowance, Mark, Row }
import ./hints { Hints }
import ./rules { Rules, Side }
import ./runs { Backing, Run, fits, most_rows }
import ./trees { Tree }
import ./work { Work }

pub type Chart {
  // `trees[start]` has the trees that begin at that row, shortest first.
  pub readonly trees: List<List<Tree>>,
  // False if some tree may be missing, or lack a reading, because runs or trees were left out.
  pub readonly is_exhaustive: Bool = true,
  pub readonly spent: Work = 0,
  pub readonly amounts: List<Int>,
  pub readonly marks: List<Mark?>,
  // These three are about the trees that end at each position.
  bounds: List<Bounds>,
  earliest_starts: List<Int>,
  tree_counts: List<Int>,
  pub readonly rules: Rules,
  hints: Hints,
}
  claim if @rules.kind is :cut_short { not @is_exhaustive }
  claim @trees.size == @amounts.size and @hints.row_count() == @amounts.size
  claim @bounds.size == @amounts.size + 1 and @earliest_starts.size == @amounts.size + 1
  claim @tree_counts.size == @amounts.size + 1 and @marks.size == @amounts.size
  claim every end, bounds in @bounds { are_reachable(bounds, end) }
  claim every start, trees in @trees { trees.first()?.end == start + 1 }
  claim every start, trees in @trees {
    every tree in trees {
      tree.start == start
        and is_in_table(tree, @amounts, @rules.side)
        and (tree.is_leaf() or @marks[tree.root] != :detail)
    }
  }

// The root is a row of the table, at an end of the tree where a subtotal may stand.
pub spec fn is_in_table(tree: Tree, amounts: [Int], side: Side) -> Bool {
  is_above = tree.root == tree.start and (side != :below or tree.end == tree.start + 1)
  is_below = tree.root == tree.end - 1 and side != :above
  0 <= tree.start < tree.end <= amounts.size
    and (is_above or is_below)
    and tree.amount == amounts[tree.root]
}

// Returns none if the budget runs out.
pub fn Chart.of(rows: [Row], rules: Rules, take hints: Hints) -> Chart? {
  proved require hints.row_count() == rows.size
  claim never panics
  claim result is not none or rules.kind.budget() is not none
  claim if result is some(found) {
    found.amounts == rows.map(row => row.amount)
      and found.marks == rows.map(row => row.mark)
      and found.rules == rules
  }

  claim if result is some(found) {
    every trees in found.trees {
      every tree in trees { tree.is_leaf() or has_children(found, tree) }
    }
  }

  var leaves = List<List<Tree>>()
  for root, row in rows {
    invariant leaves.size == root
    invariant every start, trees in leaves {
      trees.size == 1
        and trees[0].start == start
        and trees[0].end == start + 1
        and trees[0].amount == rows[start].amount
    }

    leaves.push([Tree.new(root, root, root + 1, row.amount)])
  }

  var chart = Chart {
    trees: leaves,
    amounts: rows.map(row => row.amount),
    marks: rows.map(row => row.mark),
    bounds: List.filled(rows.size + 1, Bounds {}),
    earliest_starts: List.filled_by(rows.size + 1, end => end),
    tree_counts: List.filled(rows.size + 1, 0),
    is_exhaustive: rules.kind is not :cut_short,
    rules,
    hints,
  }

  for row in 0..rows.size {
    // Every subtotal so far has children, and comes from a column that's finished.
    invariant is_searched(chart, 0, row)

    chart.search_column(row + 1)
    if not rules.can_afford(chart.spent) { return none }
  }

  chart
}

// Adds the trees whose children end at `end`.
fn Chart.search_column(edit self, end: Int) {
  proved require 0 < end <= @amounts.size and is_searched(self, 0, end - 1)
  claim never panics
  claim is_searched(self, 0, end)
    and @amounts == old @amounts
    and @marks == old @marks
    and @rules == old @rules

  @update_bounds(@trees[end - 1][0])
  proof stays_searched(old self, self, end, end)

  // The search stops at `top`, since no tree further up leads to a run that's still of use.
  var column = Column.new(end, @may_be_difference(end)), top = end
  for start in reverse 0..end {
    invariant column.end == end and column.start() == start
    invariant is_searched(self, start, end) and is_column(self, start, end, column)

    if start < min(top, @earliest_starts[end]) { break }
    if @may_total(start - 1, :above) { @add_totals(column, start, start - 1) }
    if @may_total(end, :below) { @add_totals(column, start, end) }
    @extend(edit column)
    if column.goes_on_from(start) { top = min(top, @earliest_starts[start]) }
  }

  spec before = self
  if not column.is_exhaustive { @is_exhaustive = false }
  @spent = @spent.saturating_add(column.spent)
  proof stays_searched(before, self, 0, end)
}

fn Chart.may_total(self, row: Int, side: Side) -> Bool {
  0 <= row < @amounts.size
    and (@rules.side == side or @rules.side == :either)
    and @marks[row] != :detail
}

pub fn Chart.may_be_difference(self, row: Int) -> Bool {
  @rules.may_subtract() and @may_total(row, :below)
}

// The sums that `row` would match, or none if it can't be a subtotal on that side.
fn Chart.matching_sums(self, row: Int, side: Side) -> Range? {
  if @may_total(row, side) { Range.around(@amounts[row], @rules.allowance) } else { none }
}

fn Chart.update_bounds(edit self, tree: Tree) {
  proved require tree.end <= @amounts.size
  claim never panics

  @earliest_starts[tree.end] = min(@earliest_starts[tree.end], tree.start)
  @tree_counts[tree.end] = @tree_counts[tree.end].saturating_add(1)
  @bounds[tree.end].add_tree(
    tree.amount,
    @bounds[tree.start],
    @matching_sums(tree.start - 1, :above),
  )

  if @rules.may_subtract() {
    @bounds[tree.end].add_to_remainders(tree.amount, @bounds[tree.start])
  }
}

// Adds the trees in which `root` totals a run from `start` to the end of the column.
fn Chart.add_totals(edit self, column: Column, start: Int, root: Int) {
  proved require 0 <= start < column.end <= @amounts.size
  proved require (root == start - 1 and @may_total(root, :above))
    or (root == column.end and @may_total(root, :below))
  proved require column.start() == start + 1
  proved require is_searched(self, start, column.end)
    and is_column(self, start + 1, column.end, column)
  claim never panics
  claim is_searched(self, start, column.end) and is_column(self, start + 1, column.end, column)
  claim @amounts == old @amounts and @marks == old @marks and @rules == old @rules

  sums = @best_sums(column, start, @amounts[root])
  evident = if root == column.end and @rules.may_subtract() {
    @improved_by_differences(sums.evident, column, start)
  } else {
    sums.evident
  }

  if evident is none and sums.repeat is none { return }

  tree = Tree.new(root, min(start, root), max(column.end, root + 1), @amounts[root])
  best = @with_repeat_settled(Choices { ..sums, evident }, tree)
  if @rules.kind is :cut_short and not @survives_cut(tree, best, sums, column) { return }

  if best.evident is some(children) { @add(tree.with_evidence(), children) }
  proof columns_agree(old self, self, start + 1, column.end)
  spec between = self
  if best.repeat is some(children) { @add(tree, children) }
  proof columns_agree(between, self, start + 1, column.end)
}

// A row's best children in some stretch. Those that are evidence for a subtotal make one tree, and
// a lone child that only repeats the row makes another.
data Choices { evident: Run? = none, repeat: Run? = none }

fn best_of(known: Run?, children: Run) -> Run { children.improved_by(known else children) }

// The best children that add up to `amount`, from `start` to the end of the column.
inline fn Chart.best_sums(self, column: Column, start: Int, amount: Int) -> Choices {
  proved require 0 <= start < column.end <= @amounts.size and column.start() == start + 1
  claim never panics
  claim are_sums(self, column, start, amount, result)

  var best = Choices {}
  for step in @steps(column, @goal_near(start, amount)) {
    first = @trees[start][step.tree]
    children = first.as_run().followed_by(column.runs_from(first.end)[step.rest])
    edit choice = if is_evidence(first, column) { best.evident } else { best.repeat }
    choice = best_of(choice, children)
  }

  best
}

// A difference has several children, so it's always evidence.
fn Chart.improved_by_differences(self, evident: Run?, column: Column, start: Int) -> Run? {
  proved require 0 <= start < column.end < @amounts.size and column.start() == start + 1
  proved require evident is not some(run) or fits(run, column.end - start)
  claim never panics
  claim is_known_or_difference(self, column, start, evident, result)

  var best = evident
  for difference in @differences(column, start) { best = best_of(best, difference.children) }

  best
}

// A repeat is dropped if the search allows none, and is evidence if the hints are for the tree.
fn Chart.with_repeat_settled(self, best: Choices, tree: Tree) -> Choices {
  proved require is_in_table(tree, @amounts, @rules.side)

  repeat = best.repeat else return best
  if not @rules.kind.allows_repeats() { return Choices { evident: best.evident } }
  if @is_hinted(tree) { Choices { evident: best_of(best.evident, repeat) } } else { best }
}

// Each way in which the row just below the column is a difference of trees from `start`.
fn Chart.differences(self, column: Column, start: Int) -> List<Difference> {
  proved require 0 <= start < column.end
    and column.start() - 1 <= start
    and column.end < @amounts.size
  claim never panics
  claim differences_of(self, column, start) is some(same) and same == result
  claim every difference in result { is_difference(self, column, start, difference) }
  claim every difference in result { fits(difference.children, column.end - start) }

  firsts = ending_by(@trees[start], column.end)
  differences.find(firsts, column, @amounts[column.end], @rules.allowance)
}

fn Chart.add(edit self, tree: Tree, children: Run) {
  spec start = tree.children_start()
  spec end = tree.children_end()
  proved require is_in_table(tree, @amounts, @rules.side) and not tree.is_leaf()
  proved require is_searched(self, start, end) and can_total(self, tree, children.backing)
  proved require fits(children, end - start) and @marks[tree.root] != :detail
  claim never panics
  claim is_searched(self, start, end) and agree_up_to(old self, self, start, end)

  added = tree.over(children, @own_backing(tree), @rules.kind.counts_subtotals())
  @trees[tree.start].push(added)
  @update_bounds(tree)

  // The new tree is beyond all that has been read, so every subtotal's column stays as it was.
  proof keeps_children(old self, self, start, end, added)

  // That goes for the older subtotals too.
  proof stays_searched(old self, self, start, end)
}

fn Chart.is_hinted(self, tree: Tree) -> Bool {
  proved require is_in_table(tree, @amounts, @rules.side)

  @own_backing(tree).votes > 0
}

fn Chart.own_backing(self, tree: Tree) -> Backing {
  proved require is_in_table(tree, @amounts, @rules.side)

  Backing {
    marks: Int(@marks[tree.root] == :subtotal),
    votes: @hints.votes(tree.root, tree.start, tree.end),
  }
}

// Adds the runs that start one row further up.
inline fn Chart.extend(self, edit column: Column) {
  proved require column.end <= @amounts.size
  proved require column.start() > 0 and is_column(self, column.start(), column.end, column)
  claim never panics
  claim column.end == old column.end and is_column(self, column.start(), column.end, column)
  claim column.cells.size == old column.cells.size + 1
    and column.cells[..column.cells.size - 1] == old column.cells
  claim column.tails.is_empty() == old column.tails.is_empty()
  claim column.tails.is_empty() or column.tails[..column.tails.size - 1] == old column.tails
  claim is_grounded(self, column, column.start()) and has_linked_tails(self, column, column.start())

  row = column.start() - 1
  firsts = ending_by(@trees[row], column.end)
  total = @matching_sums(column.end, :below)
  column.extend(firsts, @amounts[row], @marks[row], @bounds[row], total, @rules)
}

fn Chart.goal_near(self, start: Int, amount: Int) -> Goal {
  Goal { start, sums: Range.around(amount, @rules.allowance) }
}

// Each way to meet the goal, beginning with the shortest first tree.
pub fn Chart.steps(self, column: Column, goal: Goal) -> List<Step> {
  proved require column.start() - 1 <= goal.start and 0 <= goal.start < @trees.size
  proved require is_reachable(goal.sums, most_rows + 2)
  claim never panics
  claim every step in result {
    meets(fitting(@trees[goal.start], column.end), column, goal, step)
  }

  claim if can_meet(self, column, goal) { not result.is_empty() }
  claim result.is_empty() or goal.backing is none or can_meet(self, column, goal)

  spec firsts = fitting(@trees[goal.start], column.end)
  var steps = List<Step>()
  for tree, first in @trees[goal.start] {
    invariant tree <= firsts.size
    invariant every step in steps { meets(firsts, column, goal, step) }

    if first.end > column.end { break }
    rests = column.runs_from(first.end)
    if rests.is_empty() { continue }
    if goal.has_evidence is some(has_evidence) and has_evidence != is_evidence(first, column) {
      continue
    }

    for rest in runs.count_below(rests, goal.sums.low - first.amount)..rests.size {
      invariant if steps.is_empty() {
        every step: Step {
          (step.tree, step.rest) >= (tree, rest) or not meets(firsts, column, goal, step)
        }
      }

      if rests[rest].sum + first.amount > goal.sums.high { break }
      if goal.backing is some(backing) and backing != first.backing.plus(rests[rest].backing) {
        continue
      }

      steps.push(Step { tree, rest })
    }
  }

  prove if can_meet(self, column, goal) {
    any step: Step { meets(firsts, column, goal, step) }
  } by {
    has_step(self, column, goal)
  }

  steps
}

// Whether the step meets the goal, where `firsts` are the trees that begin at the goal's start.
pub spec fn meets(firsts: [Tree], column: Column, goal: Goal, step: Step) -> Bool {
  if not 0 <= step.tree < firsts.size { return false }
  first = firsts[step.tree]
  if not 0 <= column.end - first.end < column.cells.size { return false }
  rests = column.cells[column.end - first.end]
  0 <= step.rest < rests.size
    and goal.sums.low <= first.amount + rests[step.rest].sum <= goal.sums.high
    and (goal.backing is not some(backing)
      or backing == first.backing.plus(rests[step.rest].backing))
    and (goal.has_evidence is not some(wanted) or wanted == is_evidence(first, column))
}

// The trees that fit in a column, of those that begin at some row.
fn ending_by(trees: [Tree], end: Int) -> [Tree] {
  trees[..trees.find_where(tree => tree.end > end) else trees.size]
}
