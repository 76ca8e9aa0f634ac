// Shows that the reading which is chosen nests the rows in order, and adds up.
part of reading

// Each row has some openings, and they're all trees that begin there.
pub spec fn are_openings(chart: Chart, openings: [List<Int>]) -> Bool {
  openings.size == chart.trees.size and every start, indexes in openings {
    not indexes.is_empty() and every index in indexes { 0 <= index < chart.trees[start].size }
  }
}

// The score is no larger than the rows from `start` down could make it, which rules out overflow.
spec fn is_possible(score: Score, all_groups: [Group], start: Int) -> Bool {
  are_by_start(all_groups)
    and 0 <= score.marks <= most_rows - start
    and 0 <= score.explained <= most_rows - start
    and -4 * (most_rows - start) <= score.votes <= 4 * (most_rows - start)
    and 0 <= score.whole_groups <= all_groups.size - groups.count_before(all_groups, start)
}

spec fn is_charted(chart: Chart, tree: Tree) -> Bool {
  is_in_table(tree, chart.amounts, chart.rules.side) and chart.trees[tree.start].has(tree)
}

spec fn are_in_order(trees: [Tree]) -> Bool {
  every later, tree in trees {
    every earlier in 0..later { trees[earlier].end <= tree.start }
  }
}

// The trees are the chart's, and cover `start..end` with no gap.
spec fn is_run(chart: Chart, trees: [Tree], start: Int, end: Int) -> Bool {
  are_in_order(trees)
    and (every tree in trees {
      is_charted(chart, tree) and start <= tree.start and tree.end <= end
    })
    and (every at in 1..trees.size { trees[at - 1].end == trees[at].start })
    and (trees.first()?.start else end) == start
    and (trees.last()?.end else start) == end
}

// What the child gives to its parent.
spec fn share(child: Child) -> Int {
  if child.is_subtracted { -child.tree.amount } else { child.tree.amount }
}

spec fn are_well_signed(children: [Child]) -> Bool {
  every at, child in children {
    if child.is_subtracted { at > 0 and child.tree.amount != 0 }
  }
}

spec fn are_children(chart: Chart, parent: Tree, children: [Child]) -> Bool {
  gap = children.sum(child => share(child)) - parent.amount
  may_subtract = chart.rules.may_subtract() and parent.root != parent.start
  is_run(chart, children.map(child => child.tree), parent.children_start(), parent.children_end())
    and are_well_signed(children)
    and (every child in children { may_subtract or not child.is_subtracted })
    and (children.is_empty() or is_within(gap, chart.rules.allowance))
}

spec fn covers(trees: [Tree], row: Int) -> Bool {
  any tree in trees { tree.start <= row < tree.end }
}

spec fn has_span(nodes: [Node], tree: Tree) -> Bool {
  0 <= tree.root < nodes.size
    and nodes[tree.root].start == tree.start
    and nodes[tree.root].end == tree.end
}

spec fn has_sign(nodes: [Node], child: Child, parent_sign: Sign) -> Bool {
  0 <= child.tree.root < nodes.size
    and nodes[child.tree.root].is_subtracted == child.is_subtracted
    and (nodes[child.tree.root].sign != parent_sign) == child.is_subtracted
}

pub spec fn is_plain(node: Node) -> Bool { not node.is_subtracted and node.sign == :plus }

spec fn share_at(chart: Chart, nodes: [Node], row: Int) -> Int {
  if not 0 <= row < min(nodes.size, chart.amounts.size) { return 0 }
  if nodes[row].is_subtracted { -chart.amounts[row] } else { chart.amounts[row] }
}

// Each tree's root has been placed, but not the rows under it. Until then, a row's `end` is 0.
spec fn are_waiting(chart: Chart, nodes: [Node], trees: [Tree]) -> Bool {
  nodes.size == chart.amounts.size and are_in_order(trees) and every tree in trees {
    is_charted(chart, tree)
      and has_span(nodes, tree)
      and every row in tree.start..tree.end { row == tree.root or nodes[row].end == 0 }
  }
}

// The row has all its children, on a side that's allowed, and they add up.
pub spec fn is_settled(chart: Chart, nodes: [Node], row: Int) -> Bool {
  opaque
  if nodes.size != chart.amounts.size or not is_nested(nodes, row) { return false }
  node = nodes[row]
  sum = node.children.sum(child => share_at(chart, nodes, child))
  wrong_side: Side = if row == node.start { :below } else { :above }
  (every child in node.children { nodes[child].end != 0 })
    and follow_sign(nodes, node.children, node.sign)
    and (every at, child in node.children {
      if nodes[child].is_subtracted { at > 0 and row != node.start and chart.amounts[child] != 0 }
    })
    and (node.children.is_empty()
      or (is_within(sum - chart.amounts[row], chart.rules.allowance)
        and chart.rules.side != wrong_side
        and chart.marks[row] != :detail))
}

proof fn run_covers(chart: Chart, trees: [Tree], start: Int, end: Int) {
  require is_run(chart, trees, start, end)
  claim every row in start..end { covers(trees, row) }
  claim trees.sum(tree => tree.end - tree.start) == end - start

  if trees.last() is some(last) {
    run_covers(chart, trees[..trees.size - 1], start, last.start)
  }
}

proof fn becomes_settled(chart: Chart, nodes: [Node], tree: Tree, children: [Child]) {
  require nodes.size == chart.amounts.size, is_charted(chart, tree), has_span(nodes, tree)
  require are_children(chart, tree, children)
  require nodes[tree.root].children == children.map(child => child.tree.root)
  require every child in children {
    has_span(nodes, child.tree)
      and nodes[child.tree.root].parent == tree.root
      and has_sign(nodes, child, nodes[tree.root].sign)
  }

  claim is_settled(chart, nodes, tree.root)

  rows = nodes[tree.root].children
  prove is_nested(nodes, tree.root)
  prove rows.sum(child => share_at(chart, nodes, child)) == children.sum(child => share(child))
}

// Of the rows that had been placed, only `parent` has changed, and only in its children.
spec fn is_filled_in(before: [Node], after: [Node], parent: Int) -> Bool {
  before.size == after.size and every row, node in before {
    if node.end != 0 {
      after[row].parent == node.parent
        and after[row].start == node.start
        and after[row].end == node.end
        and after[row].is_subtracted == node.is_subtracted
        and after[row].sign == node.sign
        and (row == parent or after[row].children == node.children)
    }
  }
}

proof fn stays_settled(chart: Chart, before: [Node], after: [Node], parent: Int, row: Int) {
  require is_filled_in(before, after, parent), is_settled(chart, before, row), row != parent
  claim is_settled(chart, after, row)
}

pub proof fn keeps_to_amounts(chart: Chart, rows: [forest.Row], nodes: [Node], row: Int) {
  require is_settled(chart, nodes, row), chart.amounts == rows.map(each => each.amount)
  claim nodes[row].children.is_empty() or forest.adds_up(rows, nodes, row, chart.rules.allowance)

  children = nodes[row].children
  prove children.sum(child => share_at(chart, nodes, child))
    == children.sum(child => forest.share_at(rows, nodes, child))
}

pub spec fn is_on_side(nodes: [Node], row: Int, side: Side) -> Bool {
  0 <= row < nodes.size and every child in nodes[row].children {
    side != if child < row { Side.above } else { Side.below }
  }
}

pub proof fn keeps_to_side(chart: Chart, nodes: [Node], row: Int) {
  require is_settled(chart, nodes, row), every index in 0..nodes.size { is_nested(nodes, index) }
  claim is_on_side(nodes, row, chart.rules.side)
}

pub proof fn keeps_to_mark(chart: Chart, nodes: [Node], row: Int) {
  require is_settled(chart, nodes, row)
  claim nodes[row].children.is_empty() or chart.marks[row] != :detail
}
