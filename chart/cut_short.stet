// Says which trees are kept by a search that's cut short. Each tree makes new sums, which make
// more trees, so a low breadth isn't enough to stop chance sums from multiplying.
part of chart

// These two bound the work for each stretch of rows, in a search that's cut short. On generated
// reports with small amounts, larger values were slower and misread about as many rows.
pub const cut_short_breadth = 2
const cut_short_subtotals_per_start = 4

// A result has a tree from each earlier result of its statement, and this leaves room for those.
const cut_short_trees_per_difference = 12

// Keeps the shortest few trees from each row, any grand total, the sections of a plain report, and
// those that the hints or a mark back. `sums` is what `best` was with plain sums alone.
fn Chart.survives_cut(self, tree: Tree, best: Choices, sums: Choices, column: Column) -> Bool {
  proved require is_in_table(tree, @amounts, @rules.side) and not tree.is_leaf()
  proved require column.start() == tree.children_start() + 1
  claim never panics

  is_among_shortest = @trees[tree.start].size - 1 < cut_short_subtotals_per_start
  is_grand_total = tree.end - tree.start == @amounts.size
  if is_among_shortest or is_grand_total or @is_plain_section(tree, column) { return true }

  // The two choices are kept or left out together, and either may be the one that meets more marks.
  (best.evident is some(evident)
      and @trusts_backing(tree, counts_as_sum(evident, sums))
      and @is_backed(tree, evident, column))
    or (best.repeat is some(repeat)
      and @trusts_backing(tree, is_sum: true)
      and @is_backed(tree, repeat, column))
}

// Whether the tree could total positive items in even levels. A row has only a few such trees,
// since the rows beside it add up to more with each one.
fn Chart.is_plain_section(self, tree: Tree, column: Column) -> Bool {
  proved require is_in_table(tree, @amounts, @rules.side) and not tree.is_leaf()
  claim never panics

  runs.has_even_levels(tree.amount, column.kept.flat + @amounts[tree.children_start()])
    and @amounts[tree.start..tree.end].all(amount => amount > 0)
}

// The same rows can be both a sum and a difference, and one Run stands for both, with the better
// backing. It's that backing which would have the tree kept, so the children count as a sum just if
// the plain sums already had it. A hinted repeat that outdoes them is treated as a difference is.
fn counts_as_sum(evident: Run, sums: Choices) -> Bool {
  evident.backing == (sums.evident else sums.repeat)?.backing
}

// Whether the tree's label or mark is a reason to keep it. Where most rows are labeled, a label
// would back chance sums everywhere. And with small amounts, a row is a difference of nearly any
// stretch above it, so only its shortest differences are trusted. Neither doubt applies to a tree
// from the top of the table, or one that its depth votes for.
fn Chart.trusts_backing(self, tree: Tree, is_sum: Bool) -> Bool {
  proved require is_in_table(tree, @amounts, @rules.side)

  stands_out = not @hints.is_mostly_labeled or @marks[tree.root] == :subtotal
  (stands_out and (is_sum or @tree_counts[tree.end] < cut_short_trees_per_difference))
    or tree.start == 0
    or @hints.depth_vote(tree.root, tree.start, tree.end) > 0
}

// A labeled or marked total matches many runs by chance, so its own backing says little. No other
// run of the same rows may have more marks, nor more votes unless the total is marked.
fn Chart.is_backed(self, tree: Tree, children: Run, column: Column) -> Bool {
  proved require is_in_table(tree, @amounts, @rules.side) and not tree.is_leaf()
  proved require column.start() == tree.children_start() + 1
  claim never panics

  is_marked = @marks[tree.root] == :subtotal
  if not is_marked and not @is_hinted(tree) { return false }

  ending_by(@trees[tree.children_start()], column.end).all(first => {
    column.runs_from(first.end).all(rest => {
      other = first.backing.plus(rest.backing)
      if is_marked { other.marks <= children.backing.marks } else { other <= children.backing }
    })
  })
}
