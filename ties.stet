// Finds the rows that the best readings disagree about.
//
// There can be exponentially many such readings, so they aren't listed. This goes down from their
// roots instead, and marks each tree and run that one of them uses.

import ./chart { Chart, Tree }
import ./forest { Node }

// Where a reading puts a row. `start..end` is the row itself and everything under it.
pub data Placement { parent: Int?, start: Int, end: Int }

// A row that another reading, as good as the chosen one, places differently.
pub data Tie { row: Int, other: Placement }

// Returns a tie for each uncertain row, in order.
pub fn find(chart: Chart, openings: [List<Int>], chosen: [Node]) -> List<Tie> {
  var marks = Marks {
    is_used: chart.trees.map(trees => List.filled(trees.size, false)),
    subtotals_by_end: List.filled(chosen.size + 1, List<Tree>()),
    chosen: chosen.map(node => Placement { parent: node.parent, start: node.start, end: node.end }),
    others: List.filled(chosen.size, none),
  }

  marks.mark_roots(chart, openings)
  for end in reverse 1..chosen.size + 1 { marks.mark_children(chart, end) }

  var ties = List<Tie>()
  for row, placement in marks.others {
    if placement is some(other) { ties.push(Tie { row, other }) }
  }

  ties
}

type Marks {
  // This has the same shape as the chart's trees.
  is_used: List<List<Bool>>,
  // The used subtotals whose children aren't marked yet, by where those children end.
  subtotals_by_end: List<List<Tree>>,
  chosen: List<Placement>,
  others: List<Placement?>,
}

// Notes that a best reading has `chart.trees[start][index]` under this parent.
fn Marks.mark(edit self, chart: Chart, start: Int, index: Int, parent: Int?) {
  tree = chart.trees[start][index]
  placement = Placement { parent, start, end: tree.end }
  if @others[tree.root] is none and placement != @chosen[tree.root] {
    @others[tree.root] = placement
  }

  if @is_used[start][index] { return }

  @is_used[start][index] = true
  if not tree.is_leaf() { @subtotals_by_end[tree.children_end()].push(tree) }
}

fn Marks.mark_roots(edit self, chart: Chart, openings: [List<Int>]) {
  var is_boundary = List.filled_by(openings.size + 1, start => start == 0)
  for start, indexes in openings {
    if not is_boundary[start] { continue }
    for index in indexes {
      @mark(chart, start, index, none)
      is_boundary[chart.trees[start][index].end] = true
    }
  }
}

// The subtotals whose children can finish with some run. Two are enough, since at most one of them
// is a row's chosen parent.
data Parents { first: Int, second: Int? = none }

fn joined(known: Parents?, more: Parents) -> Parents {
  parents = known else return more
  if parents.second is not none { return parents }
  Parents { ..parents, second: if more.first != parents.first { more.first } else { more.second } }
}

// Marks the children of all the used subtotals whose children end at `end`, in one pass.
fn Marks.mark_children(edit self, chart: Chart, end: Int) {
  top = @subtotals_by_end[end].map(tree => tree.children_start()).min() else return
  column = chart.column(top, end)

  // `reached[start - top]` has the parents of each run from `start`, if it has any.
  var reached = List.filled_by(end - top + 1, offset => {
    List<Parents?>.filled(column.runs_from(top + offset).size, none)
  })

  var waiting = List.filled(end - top, List<Tree>())
  for start in top..end {
    // A last child that has its total above it joins the list during the pass, further down.
    while @subtotals_by_end[end].pop() is some(tree) {
      waiting[tree.children_start() - top].push(tree)
    }

    var goals =
      waiting[start - top].map(tree => (chart.children_goal(tree), Parents { first: tree.root }))
    for rest, known in reached[start - top] {
      if known is some(parents) { goals.push((column.rest_goal(start, rest), parents)) }
    }

    for (goal, parents) in goals {
      for step in chart.steps(column, goal) {
        @mark(chart, start, step.tree, parents.first)
        if parents.second is some(second) { @mark(chart, start, step.tree, second) }
        edit next = reached[chart.trees[start][step.tree].end - top][step.rest]
        next = joined(next, parents)
      }
    }
  }
}
