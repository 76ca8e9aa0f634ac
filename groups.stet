// Finds the groups of rows that belong in one tree, since they could be a subtotal of subtotals.
//
// Loose subtotals explain their own rows, so counting rows gives no reason to put them under their
// total. A reading that doesn't leaves that total among the details, where it's counted twice.
// Putting them under it keeps one more group whole, so such a reading is never a best one.

import ./chart { Chart }
import ./trees { Tree }

pub data Group { start: Int, end: Int }

// Returns the groups in order of their starts.
pub fn find(chart: Chart) -> List<Group> {
  claim never panics
  claim are_by_start(result)

  across = sections_across(chart)
  upper_totals(chart).map(tree => group_of(tree, across)).sorted_by(group => group.start)
}

pub spec fn are_by_start(groups: [Group]) -> Bool {
  every later, group in groups {
    every earlier in 0..later { groups[earlier].start <= group.start }
  }
}

// How many of the groups lie within the tree.
pub fn count_within(groups: [Group], tree: Tree) -> Int {
  proved require are_by_start(groups)
  claim never panics
  claim 0 <= result <= count_before(groups, tree.end) - count_before(groups, tree.start)

  first = count_before(groups, tree.start)
  groups[first..count_before(groups, tree.end)].count(group => group.end <= tree.end)
}

// How many of the groups start before this row.
pub fn count_before(groups: [Group], row: Int) -> Int {
  proved require are_by_start(groups)
  claim never panics
  claim 0 <= result <= groups.size
    and every at, group in groups { (at < result) == (group.start < row) }

  groups.partition_point(group => group.start < row)
}

// It's for the hints to say whether a row that only repeats a subtotal is its total. So a group
// goes out from the tree's root, and stops where it would join two such rows.
fn group_of(tree: Tree, across: [Int]) -> Group {
  proved require tree.end < across.size
  claim never panics

  var start = tree.root, end = tree.root + 1
  while start > tree.start and across[start] != 1 { start -= 1 }
  while end < tree.end and across[end] != 1 { end += 1 }
  Group { start, end }
}

// The shortest tree in which a row totals several subtotals, for each row and side that has one. A
// longer one could take in zeros, which are also for the hints to place.
fn upper_totals(chart: Chart) -> List<Tree> {
  claim never panics
  claim every tree in result { tree.end <= chart.trees.size }

  var shortest = Map<(Int, Bool), Tree>()
  for trees in chart.trees {
    invariant every _, known in shortest { known.end <= chart.trees.size }

    for tree in trees {
      if tree.sections < 2 { continue }
      edit known = shortest.get_or_insert((tree.root, tree.root == tree.start), tree)
      if tree.end - tree.start < known.end - known.start { known = tree }
    }
  }

  shortest.values()
}

// For each position, the most subtotals that a row could total across it. That row is right beside
// the position, or only trees that come to zero lie between them.
fn sections_across(chart: Chart) -> List<Int> {
  claim never panics
  claim result.size == chart.trees.size + 1

  // These are for totals that are below the position, and for those above it.
  size = chart.trees.size
  var below = List.filled(size + 1, 0), above = List.filled(size + 1, 0)
  for start, trees in chart.trees {
    for tree in trees {
      edit most = if tree.root == start { above[start + 1] } else { below[tree.root] }
      most = max(most, tree.sections)
      if tree.amount == 0 { above[tree.end] = max(above[tree.end], above[start]) }
    }
  }

  for start in reverse 0..size {
    for tree in chart.trees[start] {
      if tree.amount == 0 { below[start] = max(below[start], below[tree.end]) }
    }
  }

  List.filled_by(size + 1, at => max(below[at], above[at]))
}
