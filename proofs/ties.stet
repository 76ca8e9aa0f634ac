// What the search for ties keeps true, so that none of its indexes is out of range.
part of ties

// The walk has the chart's shape, and holds only its subtotals.
spec fn is_for(walk: Walk, chart: Chart) -> Bool {
  size = chart.trees.size
  walk.is_used.size == size
    and walk.chosen.size == size
    and walk.others.size == size
    and walk.subtotals_by_end.size == size + 1
    and (every row, other in walk.others { other != walk.chosen[row] })
    and (every start, trees in chart.trees { walk.is_used[start].size == trees.size })
    and every end, trees in walk.subtotals_by_end {
      every tree in trees { is_subtotal_to(chart, tree, end) }
    }
}

spec fn is_subtotal_to(chart: Chart, tree: Tree, end: Int) -> Bool {
  is_in_table(tree, chart.amounts, chart.rules.side)
    and not tree.is_leaf()
    and tree.children_end() == end
}

// Each subtotal waits at the row where its children start.
spec fn are_waiting(chart: Chart, waiting: [List<Tree>], end: Int) -> Bool {
  every offset, trees in waiting {
    every tree in trees {
      is_subtotal_to(chart, tree, end) and tree.children_start() == end - waiting.size + offset
    }
  }
}

// There's an entry for each of the column's runs, from its top row down.
spec fn has_shape(reached: [List<Parents?>], column: Column) -> Bool {
  reached.size == column.cells.size and every offset, parents in reached {
    parents.size == column.cells[reached.size - 1 - offset].size
  }
}

// The column reaches up to the first child of each subtotal that's waiting for it.
spec fn are_within(walk: Walk, column: Column) -> Bool {
  column.end < walk.subtotals_by_end.size
    and every tree in walk.subtotals_by_end[column.end] { tree.children_start() >= column.start() }
}

// Each set names some of the column's runs, from its top row down.
spec fn are_runs(sets: [Set<Int>], column: Column) -> Bool {
  sets.size == column.cells.size and every offset, rests in sets {
    every rest in rests { 0 <= rest < column.cells[sets.size - 1 - offset].size }
  }
}
