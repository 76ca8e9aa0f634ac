// Finds every tree that a stretch of the table could form, whether or not it suits its neighbors.
//
// This is chart parsing. For each position in turn, the search goes back up the table and works out
// what the runs of trees that end there can add up to. A row just before or after a run, whose
// amount matches it, makes a new tree that later runs can use.

import ./bounds { Bounds, Range }
import ./forest { Allowance, Row }
import ./hints { Hints }
import ./runs { Breadth, Few, Run }

// One way to read the rows `start..end` as a single tree. `votes`, `subtotals` and `sections` are
// the most that any nesting of its rows has.
pub data Tree {
  root: Int,
  start: Int,
  end: Int,
  amount: Int,
  // Whether some subtotal in it has several children, or is backed by the hints.
  has_evidence: Bool = false,
  // Its children that are subtotals other than zero. They only count if all the rest are zeros.
  sections: Few = 0,
  votes: Int = 0,
  // This leaves out the subtotals that come to zero.
  subtotals: Int = 0,
}

pub fn Tree.is_leaf(self) -> Bool { @end - @start == 1 }

// The children cover `children_start()..children_end()`.
pub fn Tree.children_start(self) -> Int {
  if @root == @start { @start + 1 } else { @start }
}

pub fn Tree.children_end(self) -> Int {
  if @root == @start { @end } else { @root }
}

// How many rows the tree explains. Two equal neighbors are too common to be evidence by themselves.
pub fn Tree.explained(self) -> Int {
  if @has_evidence { @end - @start } else { 0 }
}

// A run's merit is the rows that it explains, and this much for each subtotal. Of the weights that
// were tried on generated reports, those from 3 to 8 best kept the true reading.
const subtotal_merit = 4

fn Tree.as_run(self) -> Run {
  merit = @explained() + subtotal_merit * @subtotals
  sections: Few? = if @amount == 0 { 0 } else if @is_leaf() { none } else { 1 }
  Run { sum: @amount, votes: @votes, subtotals: @subtotals, merit, sections }
}

// Where a subtotal may stand, in relation to its children.
pub type Side = above | below | either

pub data Rules { allowance: Allowance, side: Side, breadth: Breadth }

pub type Chart {
  // `trees[start]` has the trees that begin at that row, shortest first.
  pub readonly trees: List<List<Tree>>,
  // False if some tree may be missing, or lack a reading, because runs were left out.
  pub readonly is_complete: Bool = true,
  amounts: List<Int>,
  // These two are about the trees that end at each position.
  bounds: List<Bounds>,
  earliest_starts: List<Int>,
  rules: Rules,
  hints: Hints,
}

// The runs that end at `end`. Those from each start are in order of their sums.
pub type Column {
  end: Int,
  cells: List<List<Run>>,
  // What all its rows so far add up to.
  flat_sum: i128 = 0,
  is_complete: Bool = true,
}

fn Column.new(end: Int) -> Column { Column { end, cells: [[Run {}]] } }

pub fn Column.runs_from(self, start: Int) -> [Run] { @cells[@end - start] }

// Asks for a run from `start` to the end of a column, with one of these sums.
pub data Goal { start: Int, sums: Range, has_evidence: Bool? = none, votes: Int? = none }

// One way to meet a goal: `trees[start][tree]`, and then `runs_from(its end)[rest]`.
pub data Step { tree: Int, rest: Int }

pub fn Chart.new(rows: [Row], rules: Rules, take hints: Hints) -> Chart {
  var chart = Chart {
    trees: List.filled(rows.size, List<Tree>()),
    amounts: rows.map(row => row.amount),
    bounds: List.filled(rows.size + 1, Bounds {}),
    earliest_starts: List.filled_by(rows.size + 1, end => end),
    rules,
    hints,
  }

  for root, row in rows {
    chart.trees[root].push(Tree { root, start: root, end: root + 1, amount: row.amount })
  }

  for end in 1..=rows.size { chart.search_column(end) }
  chart
}

// Adds the trees whose children end at `end`.
fn Chart.search_column(edit self, end: Int) {
  @update_bounds(@trees[end - 1][0])

  // The search stops at `top`, since no tree further up leads to a run that's still of use.
  var column = Column.new(end), top = end
  for start in reverse 0..end {
    if start < min(top, @earliest_starts[end]) { break }
    if @may_total(start - 1, :above) { @add_totals(column, start, start - 1) }
    if @may_total(end, :below) { @add_totals(column, start, end) }
    @extend(edit column)
    if not column.runs_from(start).is_empty() { top = min(top, @earliest_starts[start]) }
  }

  if not column.is_complete { @is_complete = false }
}

fn Chart.may_total(self, row: Int, side: Side) -> Bool {
  0 <= row < @amounts.size and (@rules.side == side or @rules.side == :either)
}

// The sums that `row` would match, or none if it can't be a subtotal on that side.
fn Chart.matching_sums(self, row: Int, side: Side) -> Range? {
  if @may_total(row, side) { Range.around(@amounts[row], @rules.allowance) } else { none }
}

fn Chart.update_bounds(edit self, tree: Tree) {
  @earliest_starts[tree.end] = min(@earliest_starts[tree.end], tree.start)
  @bounds[tree.end].add_tree(
    tree.amount,
    @bounds[tree.start],
    @matching_sums(tree.start - 1, :above),
  )
}

// Adds the trees in which `root` totals a run from `start` to the end of the column.
fn Chart.add_totals(edit self, column: Column, start: Int, root: Int) {
  amount = @amounts[root]
  var best_evident: Run? = none, best_repeat: Run? = none
  @each_step(column, @goal_near(start, amount), step => {
    first = @trees[start][step.tree]
    children = first.as_run().followed_by(column.runs_from(first.end)[step.rest])
    edit best = if is_evidence(first, column) { best_evident } else { best_repeat }
    best = children.improved_by(best else children)
  })

  tree = Tree { root, start: min(start, root), end: max(column.end, root + 1), amount }
  if best_repeat is some(children) and @is_hinted(tree) {
    best_evident = children.improved_by(best_evident else children)
    best_repeat = none
  }

  if best_evident is some(children) { @add(Tree { ..tree, has_evidence: true }, children) }
  if best_repeat is some(children) { @add(tree, children) }
}

fn Chart.add(edit self, tree: Tree, children: Run) {
  votes = children.votes + @own_votes(tree)
  subtotals = if tree.amount == 0 { children.subtotals } else { children.subtotals + 1 }
  @trees[tree.start].push(Tree { ..tree, votes, subtotals, sections: children.sections else 0 })
  @update_bounds(tree)
}

fn Chart.is_hinted(self, tree: Tree) -> Bool { @own_votes(tree) > 0 }

fn Chart.own_votes(self, tree: Tree) -> Int { @hints.votes(tree.root, tree.start, tree.end) }

// Whether children that begin with `first` are evidence for their subtotal, with no hint's help.
fn is_evidence(first: Tree, column: Column) -> Bool { first.end < column.end or first.has_evidence }

// Adds the runs that start one row further up.
fn Chart.extend(self, edit column: Column) {
  start = column.end - column.cells.size
  var found = List<Run>()
  for first in @trees[start] {
    if first.end > column.end { break }
    found = runs.merged(found, first.as_run(), column.runs_from(first.end))
  }

  total = @matching_sums(column.end, :below)
  found.retain(run => @bounds[start].might_use(run.sum, total))
  column.flat_sum += @amounts[start]
  useful = found.size
  runs.narrow(edit found, @rules.breadth, column.flat_sum)
  if found.size < useful { column.is_complete = false }
  column.cells.push(found)
}

// Works out the runs within `start..end` again, since it would take too much memory to keep them.
pub fn Chart.column(self, start: Int, end: Int) -> Column {
  var column = Column.new(end)
  for _ in start..end { @extend(edit column) }
  column
}

fn Chart.goal_near(self, start: Int, amount: Int) -> Goal {
  Goal { start, sums: Range.around(amount, @rules.allowance) }
}

// The goal that a subtotal's children meet.
pub fn Chart.children_goal(self, tree: Tree) -> Goal {
  near = @goal_near(tree.children_start(), tree.amount)
  has_evidence: Bool? = if @is_hinted(tree) { none } else { tree.has_evidence }
  Goal { ..near, has_evidence, votes: tree.votes - @own_votes(tree) }
}

// The goal that's left after a step whose tree ends at `start`.
pub fn Column.rest_goal(self, start: Int, rest: Int) -> Goal {
  run = @runs_from(start)[rest]
  Goal { start, sums: Range { low: run.sum, high: run.sum }, votes: run.votes }
}

// Visits each way to meet the goal, beginning with the shortest first tree.
pub fn Chart.each_step(self, column: Column, goal: Goal, visit: fn(Step)) {
  for tree, first in @trees[goal.start] {
    if first.end > column.end { break }
    if goal.has_evidence is some(has_evidence) and has_evidence != is_evidence(first, column) {
      continue
    }

    rests = column.runs_from(first.end)
    for rest in rests.partition_point(run => run.sum + first.amount < goal.sums.low)..rests.size {
      if rests[rest].sum + first.amount > goal.sums.high { break }
      if goal.votes is some(votes) and votes != first.votes + rests[rest].votes { continue }
      visit(Step { tree, rest })
    }
  }
}
