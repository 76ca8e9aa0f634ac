// Finds the places where a reading shouldn't end one root and begin the next, because that would
// cut through a subtotal of subtotals.
//
// Loose subtotals explain their own rows, so counting rows gives no reason to put them under their
// total. A reading that doesn't leaves that total among the details, where it's counted twice.
// Putting them under it removes a bad break and adds none, so such a reading is never a best one.

import ./chart { Chart, Tree }

// Whether a break counts against a reading, for each position from 0 to the table's size.
pub fn find_bad(chart: Chart) -> List<Bool> {
  var is_bad = List.filled(chart.trees.size + 1, false)
  for tree in upper_totals(chart) { is_bad[tree.start + 1..tree.end].fill(true) }

  // It's for the hints to say whether a row that only repeats a subtotal is its total.
  for position, sections in sections_across(chart) {
    if sections == 1 { is_bad[position] = false }
  }

  is_bad
}

// The shortest tree in which a row totals several subtotals, for each row and side that has one. A
// longer one could take in zeros, which are also for the hints to place.
fn upper_totals(chart: Chart) -> List<Tree> {
  var shortest = Map<(Int, Bool), Tree>()
  for trees in chart.trees {
    for tree in trees {
      if tree.sections < 2 { continue }
      edit known = shortest.get_or_insert((tree.root, tree.root == tree.start), tree)
      if tree.end - tree.start < known.end - known.start { known = tree }
    }
  }

  shortest.values()
}

// For each position, the most subtotals that a row could total across it. That row is right beside
// the position, or only trees that come to zero lie between them.
fn sections_across(chart: Chart) -> List<Int> {
  // These are for totals that are below the position, and for those above it.
  size = chart.trees.size
  var below = List.filled(size + 1, 0), above = List.filled(size + 1, 0)
  for start, trees in chart.trees {
    for tree in trees {
      edit most = if tree.root == start { above[start + 1] } else { below[tree.root] }
      most = max(most, tree.sections)
      if tree.amount == 0 { above[tree.end] = max(above[tree.end], above[start]) }
    }
  }

  for start in reverse 0..size {
    for tree in chart.trees[start] {
      if tree.amount == 0 { below[start] = max(below[start], below[tree.end]) }
    }
  }

  List.filled_by(size + 1, at => max(below[at], above[at]))
}
