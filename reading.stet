// Chooses the trees of a chart that cover the table and explain the most.

import ./chart { Chart, Step, Tree }
import ./forest { Node }
import ./groups { Group }

// The fields are compared in order, so no number of votes makes up for one unexplained row, or for
// one subtotal of subtotals that's split.
data Score { explained: Int = 0, whole_groups: Int = 0, votes: Int = 0 }
Score is Ordered

fn Score.plus(self, tree: Tree, all_groups: [Group]) -> Score {
  whole_groups = if tree.has_evidence { groups.count_within(all_groups, tree) } else { 0 }
  Score {
    explained: @explained + tree.explained(),
    whole_groups: @whole_groups + whole_groups,
    votes: @votes + tree.votes,
  }
}

// For each row, the trees that begin a best reading of the table from that row down. They're given
// by their positions in `chart.trees[row]`.
pub fn best_openings(chart: Chart) -> List<List<Int>> {
  size = chart.trees.size
  all_groups = groups.find(chart)
  var best = List.filled(size + 1, Score {}), openings = List.filled(size, List<Int>())
  for start in reverse 0..size {
    scores = chart.trees[start].map(tree => best[tree.end].plus(tree, all_groups))
    best[start] = scores.max() else panic("a row is a tree by itself")
    for tree, score in scores {
      if score == best[start] { openings[start].push(tree) }
    }
  }

  openings
}

pub data Reading { nodes: List<Node>, roots: List<Int> }

// Returns one of the best readings. Where there's a choice it takes the one with the most
// subtotals, so that a row is nested over a subtotal that it repeats. Then it takes the shortest
// tree, so that zeros and equal neighbors tend to stay details.
pub fn choose(chart: Chart, openings: [List<Int>]) -> Reading {
  roots = choose_roots(chart, openings)
  var nodes = List.filled(chart.trees.size, Node { parent: none, children: [], start: 0, end: 0 })
  var pending = copy roots
  while pending.pop() is some(tree) {
    nodes[tree.root].start = tree.start
    nodes[tree.root].end = tree.end
    for child in choose_children(chart, tree) {
      nodes[tree.root].children.push(child.root)
      nodes[child.root].parent = tree.root
      pending.push(child)
    }
  }

  Reading { nodes, roots: roots.map(tree => tree.root) }
}

fn choose_roots(chart: Chart, openings: [List<Int>]) -> List<Tree> {
  // The most subtotals that a best reading has from each row down, and its first tree.
  var most = List.filled(openings.size + 1, 0), firsts = List.filled(openings.size, 0)
  for start in reverse 0..openings.size {
    counts = openings[start].map(index => {
      tree = chart.trees[start][index]
      if tree.has_evidence { most[tree.end] + tree.subtotals } else { most[tree.end] }
    })

    best = counts.find_max_by(count => count) else panic("some reading is best")
    most[start] = counts[best]
    firsts[start] = openings[start][best]
  }

  var roots = List<Tree>(), start = 0
  while start < chart.trees.size {
    root = chart.trees[start][firsts[start]]
    roots.push(root)
    start = root.end
  }

  roots
}

fn choose_children(chart: Chart, parent: Tree) -> List<Tree> {
  if parent.is_leaf() { return [] }

  column = chart.column(parent.children_start(), parent.children_end())
  var children = List<Tree>(), goal = chart.children_goal(parent)
  while goal.start < parent.children_end() {
    var best: Step? = none, most = -1
    chart.each_step(column, goal, step => {
      tree = chart.trees[goal.start][step.tree]
      count = tree.subtotals + column.runs_from(tree.end)[step.rest].subtotals
      if count > most {
        best = step
        most = count
      }
    })

    step = best else panic("a tree is only in the chart if it has children that add up")
    child = chart.trees[goal.start][step.tree]
    children.push(child)
    goal = column.rest_goal(child.end, step.rest)
  }

  children
}
