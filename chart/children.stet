// Finds a subtotal's children again, for choosing a reading and finding its ties. The chart only
// records that it has some, and what backs the best of them.
part of chart

// Works out the runs within `start..end` again, since it would take too much memory to keep them.
pub fn Chart.column(self, start: Int, end: Int) -> Column {
  proved require 0 <= start <= end <= @amounts.size
  claim never panics
  claim result.end == end and result.start() == start and is_column(self, start, end, result)
  claim every row in start..end { is_grounded(self, result, row) }
  claim every row in start..end { has_linked_tails(self, result, row) }

  var column = Column.new(end, @may_be_difference(end))
  for row in reverse start..end {
    invariant column.end == end and column.start() == row and is_column(self, row, end, column)
    invariant every done in row..end { is_grounded(self, column, done) }
    invariant every done in row..end { has_linked_tails(self, column, done) }

    @extend(edit column)
  }

  column
}

// The differences that give a subtotal its backing. The column is the one where its children end.
pub fn Chart.best_differences(self, column: Column, tree: Tree) -> List<Difference> {
  proved require is_in_table(tree, @amounts, @rules.side) and not tree.is_leaf()
  proved require column.end == tree.children_end() and column.start() - 1 <= tree.children_start()
  claim never panics
  claim result.is_empty() or (@rules.may_subtract() and tree.root == column.end)
  claim every difference in result { is_difference(self, column, tree.start, difference) }
  claim if can_subtract(self, column, tree, @children_backing(tree)) { not result.is_empty() }

  if not @rules.may_subtract() or tree.root != column.end or not tree.has_evidence { return [] }

  backing = @children_backing(tree)
  var found = @differences(column, tree.start)
  found.retain(difference => difference.children.backing == backing)
  found
}

// Names `trees[start][index]` in a chart.
pub data TreeId { start: Int, index: Int }

// The children of a mix, which begin at `start` with this step.
pub fn Chart.mixed_trees(self, column: Column, start: Int, first_step: Step) -> List<TreeId> {
  proved require 0 <= start < column.end <= @trees.size
    and can_take(self, column, start, first_step)
  proved require every row in start + 1..column.end { has_linked_tails(self, column, row) }
  claim never panics
  claim terminates
  claim are_adjacent(self, result, start, column.end)
  claim result.map(id => amount_of(self, id)) == amounts_from(self, column, start, first_step)

  var found = List<TreeId>(), row = start, step = first_step
  while row < column.end {
    invariant start <= row <= column.end and are_adjacent(self, found, start, row)
    invariant row == column.end or can_take(self, column, row, step)
    invariant found.map(id => amount_of(self, id)) + amounts_from(self, column, row, step)
      == amounts_from(self, column, start, first_step)
    decreases column.end - row

    found.push(TreeId { start: row, index: step.tree })
    row = @trees[row][step.tree].end
    step = column.tails_from(row)[step.rest].step
  }

  found
}

// The goal that a subtotal's children meet, if it's their sum.
pub fn Chart.children_goal(self, tree: Tree) -> Goal {
  proved require is_in_table(tree, @amounts, @rules.side)
  claim never panics
  claim result.start == tree.children_start() and is_reachable(result.sums, 2)
  claim if has_children(self, tree) {
    column_of(self, tree.children_start() + 1, tree.children_end()) is some(column)
      and (can_meet(self, column, result)
        or can_subtract(self, column, tree, @children_backing(tree)))
  }

  near = @goal_near(tree.children_start(), tree.amount)
  has_evidence: Bool? = if @is_hinted(tree) { none } else { tree.has_evidence }
  Goal { ..near, has_evidence, backing: @children_backing(tree) }
}

fn Chart.children_backing(self, tree: Tree) -> Backing {
  proved require is_in_table(tree, @amounts, @rules.side)

  tree.backing.minus(@own_backing(tree))
}

pub fn Chart.work_of_differences(self, column: Column, start: Int) -> Work {
  proved require 0 <= start < @trees.size and column.start() - 1 <= start
  claim never panics

  firsts = ending_by(@trees[start], column.end)
  differences.work_of_finding(firsts, column, @matching_sums(column.end, :below))
}

// How many trees from `start` have a run after them. `steps` passes over the others at little cost.
pub fn Chart.count_firsts(self, column: Column, start: Int) -> Size {
  proved require column.start() - 1 <= start and 0 <= start < @trees.size
  claim never panics

  ending_by(@trees[start], column.end).count(first => not column.runs_from(first.end).is_empty())
}
