// Chooses the trees of a chart that cover the table and explain the most.

part proofs/reading

import ./bounds { is_reachable }
import ./chart {
  Chart, TreeId, amount_of, are_adjacent, can_meet, end_of, has_children, has_linked_tails,
  is_difference, is_grounded, is_in_table,
}
import ./columns { Column, Goal }
import ./differences { Difference }
import ./forest { Node, Sign, follow_sign, is_nested, is_nesting, is_within, tiles }
import ./groups { Group, are_by_start }
import ./mixes { Signs }
import ./rules { Side }
import ./runs { most_rows }
import ./trees { Tree }

// The fields are compared in order, so nothing makes up for a mark that isn't met. Nor does any
// number of votes make up for one unexplained row, or for one subtotal of subtotals that's split.
data Score { marks: Int = 0, explained: Int = 0, whole_groups: Int = 0, votes: Int = 0 }
Score is Ordered

fn Score.plus(self, tree: Tree, all_groups: [Group]) -> Score {
  proved require are_by_start(all_groups) and is_possible(self, all_groups, tree.end)
  claim never panics
  claim is_possible(result, all_groups, tree.start)

  whole_groups = if tree.has_evidence { groups.count_within(all_groups, tree) } else { 0 }
  Score {
    marks: @marks + tree.backing.marks,
    explained: @explained + tree.explained(),
    whole_groups: @whole_groups + whole_groups,
    votes: @votes + tree.backing.votes,
  }
}

// For each row, the trees that begin a best reading of the table from that row down. They're given
// by their positions in `chart.trees[row]`.
pub fn best_openings(chart: Chart) -> List<List<Int>> {
  claim never panics
  claim are_openings(chart, result)

  size = chart.trees.size
  all_groups = groups.find(chart)
  var best = List.filled(size + 1, Score {}), openings = List.filled(size, List<Int>())
  for start in reverse 0..size {
    invariant every row, score in best { is_possible(score, all_groups, row) }
    invariant every row, indexes in openings {
      every index in indexes { 0 <= index < chart.trees[row].size }
    }

    scores = chart.trees[start].map(tree => best[tree.end].plus(tree, all_groups))
    best[start] = scores.max() else panic("a row is a tree by itself")
    for tree, score in scores {
      invariant not openings[start].is_empty() or not scores[..tree].has(best[start])

      if score == best[start] { openings[start].push(tree) }
    }
  }

  openings
}

pub data Reading { nodes: List<Node>, roots: List<Int> }

// Returns one of the best readings. Where there's a choice it takes one tree that explains every
// row, so that a grand total is kept. Then it takes the most subtotals, so that a row is nested
// over a subtotal that it repeats. Then it takes the shortest tree, so that zeros and equal
// neighbors tend to stay details.
pub fn choose(chart: Chart, openings: [List<Int>]) -> Reading {
  proved require are_openings(chart, openings)
  proved require every trees in chart.trees {
    every tree in trees { tree.is_leaf() or has_children(chart, tree) }
  }

  claim never panics
  claim terminates
  claim result.nodes.size == chart.amounts.size and is_nesting(result.nodes, result.roots)
  claim every row in 0..result.nodes.size { is_settled(chart, result.nodes, row) }
  claim every root in result.roots { is_plain(result.nodes[root]) }
  claim chart.rules.may_subtract() or every node in result.nodes { is_plain(node) }

  var nodes = List.filled(chart.trees.size, Node { parent: none, children: [], start: 0, end: 0 })
  var pending = choose_roots(chart, openings)
  roots = place(edit nodes, pending.map(tree => Child { tree }), none, :plus)
  proof run_covers(chart, pending, 0, nodes.size)
  spec var unvisited = nodes.size
  while pending.pop() is some(tree) {
    invariant nodes.size == chart.amounts.size
    invariant tiles(nodes, roots, none, 0, nodes.size)
    invariant every root in roots { nodes[root].end != 0 and is_plain(nodes[root]) }
    invariant chart.rules.may_subtract() or every node in nodes { is_plain(node) }
    invariant are_waiting(chart, nodes, pending)
    invariant every row in 0..nodes.size { is_settled(chart, nodes, row) or covers(pending, row) }
    invariant unvisited == pending.sum(each => each.end - each.start) and unvisited >= 0
    decreases unvisited

    spec before = nodes
    spec others = pending
    chosen = choose_children(chart, tree)
    children = chosen.map(child => child.tree)
    rows = place(edit nodes, chosen, tree.root, nodes[tree.root].sign)
    nodes[tree.root].children = rows
    pending.extend(children)
    proof becomes_settled(chart, nodes, tree, chosen)
    prove is_filled_in(before, nodes, tree.root)
    prove every row in 0..nodes.size {
      if is_settled(chart, before, row) and row != tree.root { is_settled(chart, nodes, row) }
    } by {
      stays_settled(chart, before, nodes, tree.root, row)
    }

    proof run_covers(chart, children, tree.children_start(), tree.children_end())
    spec unvisited -= 1
    prove every row in 0..nodes.size {
      if covers(others, row) or covers(children, row) { covers(pending, row) }
    }
  }

  Reading { nodes, roots }
}

data Child { tree: Tree, is_subtracted: Bool = false }

// Gives each tree's root its parent, its span and its sign, and returns those roots.
fn place(edit nodes: List<Node>, children: [Child], parent: Int?, parent_sign: Sign) -> List<Int> {
  spec siblings = children.map(child => child.tree)
  proved require are_in_order(siblings)
  proved require every tree in siblings { 0 <= tree.start <= tree.root < tree.end <= nodes.size }
  claim never panics
  claim result == siblings.map(tree => tree.root) and nodes.size == old nodes.size
  claim every tree in siblings { has_span(nodes, tree) and nodes[tree.root].parent == parent }
  claim every child in children { has_sign(nodes, child, parent_sign) }
  claim every row, node in nodes { node == (old nodes)[row] or result.has(row) }

  for Child { tree, is_subtracted } in children {
    sign = parent_sign.of_child(is_subtracted)
    nodes[tree.root] = Node {
      parent,
      children: [],
      start: tree.start,
      end: tree.end,
      is_subtracted,
      sign,
    }
  }

  children.map(child => child.tree.root)
}

// Chooses among equally good readings, by their first trees. The fields are compared in order.
data Preference { explains_all: Bool, subtotals: Int }
Preference is Ordered

fn choose_roots(chart: Chart, openings: [List<Int>]) -> List<Tree> {
  proved require are_openings(chart, openings)
  claim never panics
  claim is_run(chart, result, 0, chart.amounts.size)

  // How many subtotals the preferred reading has from each row down, and its first tree.
  var most = List.filled(openings.size + 1, 0), firsts = List.filled(openings.size, 0)
  for start in reverse 0..openings.size {
    invariant every row, count in most { 0 <= count <= openings.size - row }

    preferences = openings[start].map(index => {
      tree = chart.trees[start][index]
      subtotals = if tree.has_evidence { most[tree.end] + tree.subtotals } else { most[tree.end] }
      Preference { explains_all: tree.explained() == openings.size, subtotals }
    })

    best = preferences.find_max_by(preference => preference) else panic("some reading is best")
    most[start] = preferences[best].subtotals
    firsts[start] = openings[start][best]
  }

  var roots = List<Tree>(), start = 0
  while start < chart.trees.size {
    invariant is_run(chart, roots, 0, start) and start <= chart.amounts.size

    root = chart.trees[start][firsts[start]]
    roots.push(root)
    start = root.end
  }

  roots
}

fn choose_children(chart: Chart, parent: Tree) -> List<Child> {
  proved require is_charted(chart, parent) and (parent.is_leaf() or has_children(chart, parent))
  claim never panics
  claim are_children(chart, parent, result)

  if parent.is_leaf() { return [] }

  column = chart.column(parent.children_start() + 1, parent.children_end())
  goal = chart.children_goal(parent)
  differences = chart.best_differences(column, parent)
  if differences.is_empty() { return choose_run(chart, column, goal) }

  var choices = List<List<Child>>()
  for difference in differences {
    invariant every choice in choices { are_children(chart, parent, choice) }

    choices.push(children_of(chart, column, goal.start, difference))
  }

  if not chart.steps(column, goal).is_empty() { choices.push(choose_run(chart, column, goal)) }
  choices.min_by(order_of) else panic("there's a difference")
}

// The most subtotals come first, then the shortest trees, those with their totals below, and last
// the earliest rows that are added.
fn order_of(children: [Child]) -> (i128, List<(Int, Int)>, List<Bool>) {
  (
    -children.sum(child => i128(child.tree.subtotals)),
    children.map(child => (child.tree.end, -child.tree.root)),
    children.map(child => child.is_subtracted),
  )
}

fn children_of(chart: Chart, column: Column, start: Int, difference: Difference) -> List<Child> {
  proved require is_difference(chart, column, start, difference) and column.start() == start + 1
  proved require every row in start + 1..column.end {
    is_grounded(chart, column, row) and has_linked_tails(chart, column, row)
  }

  claim never panics
  claim is_run(chart, result.map(child => child.tree), start, column.end)
    and are_well_signed(result)
  claim is_within(
    result.sum(child => share(child)) - chart.amounts[column.end],
    chart.rules.allowance,
  )

  if difference.signs is some(signs) {
    return with_signs(chart, chart.mixed_trees(column, start, difference.step), signs)
  }

  first = chart.trees[start][difference.step.tree]
  others = choose_run(chart, column, column.rest_goal(first.end, difference.step.rest))
  [Child { tree: first }]
    + others.map(child => Child { ..child, is_subtracted: child.tree.amount != 0 })
}

fn with_signs(chart: Chart, ids: [TreeId], signs: Signs) -> List<Child> {
  proved require 0 < ids.size <= mixes.most_children
  spec start = ids[0].start
  spec end = end_of(chart, ids[ids.size - 1])
  spec amounts = ids.map(id => amount_of(chart, id))
  proved require are_adjacent(chart, ids, start, end)
  claim never panics
  claim result.size == ids.size and is_run(chart, result.map(child => child.tree), start, end)
  claim result.sum(child => share(child)) == mixes.outcome(signs, amounts, ids.size)
  claim every at, child in result {
    child.tree.amount == amounts[at] and child.is_subtracted == mixes.subtracts(signs, at)
  }

  var children = List<Child>()
  for at, id in ids {
    invariant children.size == at
    invariant is_run(chart, children.map(child => child.tree), start, ids.get(at)?.start else end)
    invariant children.sum(child => share(child)) == mixes.outcome(signs, amounts, at)

    tree = chart.trees[id.start][id.index]
    children.push(Child { tree, is_subtracted: mixes.subtracts(signs, at) })
  }

  children
}

// Returns children that add up to the goal.
fn choose_run(chart: Chart, column: Column, whole: Goal) -> List<Child> {
  proved require column.start() - 1 <= whole.start <= column.end
    and is_reachable(whole.sums, most_rows)
  proved require if whole.start == column.end {
    whole.sums.low == 0 and whole.sums.high == 0
  } else {
    can_meet(chart, column, whole)
  }

  proved require every row in whole.start + 1..column.end { is_grounded(chart, column, row) }
  claim never panics
  claim is_run(chart, result.map(child => child.tree), whole.start, column.end)
  claim whole.sums.low <= result.sum(child => child.tree.amount) <= whole.sums.high
  claim every child in result { not child.is_subtracted }

  var children = List<Child>(), goal = whole
  while goal.start < column.end {
    invariant is_run(chart, children.map(child => child.tree), whole.start, goal.start)
    invariant goal.start == column.end or can_meet(chart, column, goal)
    invariant goal.start <= column.end and is_reachable(goal.sums, most_rows)
    invariant children.sum(child => child.tree.amount) + goal.sums.low >= whole.sums.low
    invariant children.sum(child => child.tree.amount) + goal.sums.high <= whole.sums.high
    invariant if goal.start == column.end { goal.sums.low == 0 and goal.sums.high == 0 }

    steps = chart.steps(column, goal)
    prove not steps.is_empty()
    step = steps.max_by(each => {
      tree = chart.trees[goal.start][each.tree]
      tree.subtotals + column.runs_from(tree.end)[each.rest].subtotals
    }) else panic("a tree is only in the chart if it has children that add up")

    next = chart.trees[goal.start][step.tree]
    children.push(Child { tree: next })
    goal = column.rest_goal(next.end, step.rest)
  }

  children
}
