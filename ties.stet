// Finds the rows that the best readings disagree about.
//
// There can be exponentially many such readings, so they aren't listed. This goes down from their
// roots instead, and visits each tree and run that one of them uses.

part proofs/ties

import ./bounds { is_reachable }
import ./chart { Chart, has_linked_tails, is_in_table }
import ./columns { Column }
import ./forest { Node }
import ./mixes
import ./reading { are_openings }
import ./runs { most_rows }
import ./trees { Tree }
import ./work { Work }

// Where a reading puts a row. `start..end` is the row itself and everything under it.
pub data Placement { parent: Int?, start: Int, end: Int, is_subtracted: Bool = false }

fn placement_of(node: Node) -> Placement {
  Placement {
    parent: node.parent,
    start: node.start,
    end: node.end,
    is_subtracted: node.is_subtracted,
  }
}

// A row that another reading, as good as the chosen one, places differently.
pub data Tie { row: Int, other: Placement }

pub spec fn are_in_order(ties: [Tie]) -> Bool {
  every later, tie in ties {
    every earlier in 0..later { ties[earlier].row < tie.row }
  }
}

pub spec fn differs(tie: Tie, chosen: [Node]) -> Bool {
  chosen.get(tie.row) is some(node)
    and tie.other != Placement {
      parent: node.parent,
      start: node.start,
      end: node.end,
      is_subtracted: node.is_subtracted,
    }
}

// Returns a tie for each uncertain row, in order, or none if the rest of the budget runs out.
// Where most readings tie, this takes several times as long as the chart did.
pub fn find(chart: Chart, openings: [List<Int>], chosen: [Node]) -> List<Tie>? {
  proved require chosen.size == chart.trees.size and are_openings(chart, openings)
  claim never panics
  claim result is not none or chart.rules.kind.budget() is not none
  claim if result is some(found) {
    are_in_order(found) and every tie in found { differs(tie, chosen) }
  }

  var walk = Walk {
    is_used: chart.trees.map(trees => List.filled(trees.size, false)),
    subtotals_by_end: List.filled(chosen.size + 1, List<Tree>()),
    chosen: chosen.map(placement_of),
    others: List.filled(chosen.size, none),
  }

  walk.visit_roots(chart, openings)
  var spent = chart.spent
  for end in reverse 1..chosen.size + 1 {
    spent = spent.saturating_add(walk.visit_children(chart, end))
    if not chart.rules.can_afford(spent) { return none }
  }

  var ties = List<Tie>()
  for row, placement in walk.others {
    if placement is some(other) { ties.push(Tie { row, other }) }
  }

  ties
}

// What has been seen so far, on the way down from the roots of the best readings.
type Walk {
  // This has the same shape as the chart's trees.
  is_used: List<List<Bool>>,
  // The used subtotals whose children aren't visited yet, by where those children end.
  subtotals_by_end: List<List<Tree>>,
  chosen: List<Placement>,
  others: List<Placement?>,
}

// Notes that a best reading has `chart.trees[start][index]` under this parent.
fn Walk.visit(
  edit self,
  chart: Chart,
  start: Int,
  index: Int,
  parent: Int?,
  is_subtracted: Bool = false,
) {
  proved require is_for(self, chart)
  proved require 0 <= start < chart.trees.size and 0 <= index < chart.trees[start].size
  claim never panics
  claim is_for(self, chart)
  claim every end, trees in @subtotals_by_end {
    every tree in trees {
      tree.start == start or (old @subtotals_by_end)[end].has(tree)
    }
  }

  tree = chart.trees[start][index]
  placement = Placement { parent, start, end: tree.end, is_subtracted }
  if @others[tree.root] is none and placement != @chosen[tree.root] {
    @others[tree.root] = placement
  }

  if @is_used[start][index] { return }

  @is_used[start][index] = true
  if not tree.is_leaf() { @subtotals_by_end[tree.children_end()].push(tree) }
}

fn Walk.visit_roots(edit self, chart: Chart, openings: [List<Int>]) {
  proved require is_for(self, chart) and are_openings(chart, openings)
  claim never panics
  claim is_for(self, chart)

  var is_boundary = List.filled_by(openings.size + 1, start => start == 0)
  for start, indexes in openings {
    if not is_boundary[start] { continue }
    for index in indexes {
      @visit(chart, start, index, none)
      is_boundary[chart.trees[start][index].end] = true
    }
  }
}

// The subtotals whose children can finish with some run. Two are enough, since at most one of them
// is a row's chosen parent.
data Parents { first: Int, second: Int? = none }

fn joined(known: Parents?, more: Parents) -> Parents {
  parents = known else return more
  if parents.second is not none { return parents }
  Parents { ..parents, second: if more.first != parents.first { more.first } else { more.second } }
}

// Visits the children of all the used subtotals whose children end at `end`, in one pass. Returns
// the work that it took.
fn Walk.visit_children(edit self, chart: Chart, end: Int) -> Work {
  proved require is_for(self, chart) and 0 < end <= chart.trees.size
  claim never panics
  claim is_for(self, chart)

  top = @subtotals_by_end[end].map(tree => tree.children_start()).min() else return 0
  column = chart.column(top, end)
  var spent: Work = column.spent
  if chart.rules.may_subtract() {
    spent = spent.saturating_add(@visit_differences(chart, column))
  }

  // `reached[start - top]` has the parents of each run from `start`, if it has any.
  var reached = List<List<Parents?>>()
  for start in top..=end {
    reached.push(List.filled(column.runs_from(start).size, none))
  }

  var waiting = List.filled(end - top, List<Tree>())
  for start in top..end {
    invariant is_for(self, chart) and are_waiting(chart, waiting, end) and waiting.size == end - top
    invariant every tree in @subtotals_by_end[end] { tree.children_start() >= top }
    invariant has_shape(reached, column)

    // A last child that has its total above it joins the list during the pass, further down.
    while @subtotals_by_end[end].pop() is some(tree) {
      invariant is_for(self, chart)
        and are_waiting(chart, waiting, end)
        and waiting.size == end - top
      invariant every tree in @subtotals_by_end[end] { tree.children_start() >= top }
      invariant has_shape(reached, column)

      waiting[tree.children_start() - top].push(tree)
    }

    prove every tree in waiting[start - top] { is_subtotal_to(chart, tree, end) }
    var goals =
      waiting[start - top].map(tree => (chart.children_goal(tree), Parents { first: tree.root }))
    for rest, known in reached[start - top] {
      invariant every (goal, _) in goals {
        goal.start == start and is_reachable(goal.sums, most_rows)
      }

      if known is some(parents) { goals.push((column.rest_goal(start, rest), parents)) }
    }

    spent = spent.saturating_add(work.of_steps(goals.size, chart.count_firsts(column, start)))
    for (goal, parents) in goals {
      invariant is_for(self, chart) and has_shape(reached, column)
      invariant every tree in @subtotals_by_end[end] { tree.children_start() >= top }

      for step in chart.steps(column, goal) {
        invariant is_for(self, chart) and has_shape(reached, column)
        invariant every tree in @subtotals_by_end[end] { tree.children_start() >= top }

        @visit(chart, start, step.tree, parents.first)
        if parents.second is some(second) { @visit(chart, start, step.tree, second) }
        edit next = reached[chart.trees[start][step.tree].end - top][step.rest]
        next = joined(next, parents)
      }
    }
  }

  spent
}

// Visits the children of all the used differences that the row just below the column can be.
// Returns the work that it took.
fn Walk.visit_differences(edit self, chart: Chart, column: Column) -> Work {
  proved require is_for(self, chart) and column.end <= chart.trees.size
  proved require every row in column.start()..column.end { has_linked_tails(chart, column, row) }
  proved require are_within(self, column)
  claim never panics
  claim is_for(self, chart) and are_within(self, column)

  parent = column.end
  top = column.start()
  var spent: Work = 0

  // `subtracted[start - top]` has the runs from `start` that one of the differences subtracts.
  var subtracted = List.filled(column.cells.size, Set<Int>())
  for tree in @subtotals_by_end[parent].filter(subtotal => subtotal.root == parent) {
    invariant is_for(self, chart) and are_within(self, column)
    invariant are_runs(subtracted, column)

    spent = spent.saturating_add(chart.work_of_differences(column, tree.start))
    for difference in chart.best_differences(column, tree) {
      invariant is_for(self, chart) and are_within(self, column)
      invariant are_runs(subtracted, column)

      step = difference.step
      if difference.signs is some(signs) {
        for at, child in chart.mixed_trees(column, tree.start, step) {
          invariant is_for(self, chart) and are_within(self, column)

          @visit(chart, child.start, child.index, parent, mixes.subtracts(signs, at))
        }
      } else {
        @visit(chart, tree.start, step.tree, parent)
        subtracted[chart.trees[tree.start][step.tree].end - top].add(step.rest)
      }
    }
  }

  for start in top..column.end {
    invariant is_for(self, chart) and are_within(self, column)
    invariant are_runs(subtracted, column)

    rests = subtracted[start - top].keys()
    spent = spent.saturating_add(work.of_steps(rests.size, chart.count_firsts(column, start)))
    for rest in rests {
      invariant is_for(self, chart) and are_within(self, column)
      invariant are_runs(subtracted, column)

      for step in chart.steps(column, column.rest_goal(start, rest)) {
        invariant is_for(self, chart) and are_within(self, column)
        invariant are_runs(subtracted, column)

        tree = chart.trees[start][step.tree]
        @visit(chart, start, step.tree, parent, is_subtracted: tree.amount != 0)
        subtracted[tree.end - top].add(step.rest)
      }
    }
  }

  spent
}
