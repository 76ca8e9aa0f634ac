// Chooses the trees of a chart that cover the table and explain the most.

import ./chart { Chart, Step, Tree }
import ./forest { Node }

// The fields are compared in order, so no number of votes makes up for one unexplained row.
data Score { explained: Int = 0, votes: Int = 0 }
Score is Ordered

fn Score.plus(self, tree: Tree) -> Score {
  Score { explained: @explained + tree.explained(), votes: @votes + tree.votes }
}

// For each row, the trees that begin a best reading of the table from that row down. They're given
// by their positions in `chart.trees[row]`.
pub fn best_openings(chart: Chart) -> List<List<Int>> {
  size = chart.trees.size
  var best = List.filled(size + 1, Score {}), openings = List.filled(size, List<Int>())
  for start in reverse 0..size {
    scores = chart.trees[start].map(tree => best[tree.end].plus(tree))
    best[start] = scores.max() else panic("a row is a tree by itself")
    for tree, score in scores {
      if score == best[start] { openings[start].push(tree) }
    }
  }

  openings
}

pub data Reading { nodes: List<Node>, roots: List<Int> }

// Returns one of the best readings. Where there's a choice it takes the shortest tree, so that
// doubtful rows tend to stay details.
pub fn choose(chart: Chart, openings: [List<Int>]) -> Reading {
  var roots = List<Tree>(), start = 0
  while start < chart.trees.size {
    root = chart.trees[start][openings[start][0]]
    roots.push(root)
    start = root.end
  }

  var nodes = List.filled(chart.trees.size, Node { parent: none, children: [], start: 0, end: 0 })
  var pending = copy roots
  while pending.pop() is some(tree) {
    nodes[tree.root].start = tree.start
    nodes[tree.root].end = tree.end
    for child in choose_children(chart, tree) {
      nodes[tree.root].children.push(child.root)
      nodes[child.root].parent = tree.root
      pending.push(child)
    }
  }

  Reading { nodes, roots: roots.map(tree => tree.root) }
}

fn choose_children(chart: Chart, parent: Tree) -> List<Tree> {
  if parent.is_leaf() { return [] }

  column = chart.column(parent.children_start(), parent.children_end())
  var children = List<Tree>(), goal = chart.children_goal(parent)
  while goal.start < parent.children_end() {
    var first: Step? = none
    chart.each_step(column, goal, step => if first is none { first = step })
    step = first else panic("a tree is only in the chart if it has children that add up")
    child = chart.trees[goal.start][step.tree]
    children.push(child)
    goal = column.rest_goal(child.end, step.rest)
  }

  children
}
