// Says which trees are kept by a search that's cut short.
part of chart

// These two bound the work for each stretch of rows, in a search that's cut short. On generated
// reports with small amounts, larger values were slower and misread about as many rows.
pub const cut_short_breadth = 2
const cut_short_subtotals_per_start = 4

// A result has a tree from each earlier result of its statement, and this leaves room for those.
const cut_short_trees_per_difference = 12

// Each tree makes new sums, which make more trees, so a low breadth isn't enough to stop chance
// sums from multiplying. A search that's cut short keeps only the shortest few from each row, any
// grand total, the sections of a plain report, and those that the hints or a mark back.
fn Chart.keeps(self, tree: Tree, children: Run, column: Column, is_sum: Bool) -> Bool {
  proved require is_in_table(tree, @amounts, @rules.side) and not tree.is_leaf()
  proved require column.start() == tree.children_start() + 1
  claim never panics

  if @rules.kind is not :cut_short { return true }

  subtotals_so_far = @trees[tree.start].size - 1
  subtotals_so_far < cut_short_subtotals_per_start
    or tree.end - tree.start == @amounts.size
    or @is_plain_section(tree, column)
    or (@has_room(tree, is_sum) and @is_backed(tree, children, column))
}

// Whether the tree could total positive items in even levels. A row has only a few such trees,
// since the rows beside it add up to more with each one.
fn Chart.is_plain_section(self, tree: Tree, column: Column) -> Bool {
  proved require is_in_table(tree, @amounts, @rules.side) and not tree.is_leaf()
  claim never panics

  runs.has_even_levels(tree.amount, column.kept.flat + @amounts[tree.children_start()])
    and @amounts[tree.start..tree.end].all(amount => amount > 0)
}

// A labeled or marked total matches many runs by chance, so its own backing says little. No other
// run of the same rows may have more marks, nor more votes unless the total is marked.
fn Chart.is_backed(self, tree: Tree, children: Run, column: Column) -> Bool {
  proved require is_in_table(tree, @amounts, @rules.side) and not tree.is_leaf()
  proved require column.start() == tree.children_start() + 1
  claim never panics

  is_marked = @marks[tree.root] == :subtotal
  if not is_marked and not @is_hinted(tree) { return false }

  ending_by(@trees[tree.children_start()], column.end).all(first => {
    column.runs_from(first.end).all(rest => {
      other = first.backing.plus(rest.backing)
      if is_marked { other.marks <= children.backing.marks } else { other <= children.backing }
    })
  })
}

// With small amounts, a labeled row is a difference of nearly any stretch above it. So a label
// alone only backs the row's shortest differences, and the one from the top of the table. Where
// most rows are labeled, it would back chance sums everywhere, and so backs just that last tree.
fn Chart.has_room(self, tree: Tree, is_sum: Bool) -> Bool {
  proved require is_in_table(tree, @amounts, @rules.side)

  stands_out = not @hints.is_mostly_labeled or @marks[tree.root] == :subtotal
  (stands_out and (is_sum or @tree_counts[tree.end] < cut_short_trees_per_difference))
    or tree.start == 0
    or @hints.depth_vote(tree.root, tree.start, tree.end) > 0
}
