// Finds the rows whose hints or marks a forest has overruled. The rules are in the same order as in
// NOTES.md's list of conflicts.

import ./bounds { Range }
import ./differences
import ./forest { Forest, Node }
import ./hints { Hints }

// `no_sum` is a detail row that looks like a subtotal, as a mistyped total does. `against_hints` is
// a subtotal that doesn't look like one, as a chance sum does.
pub type ConflictKind = no_sum | against_hints

// A row whose hints or mark were overruled by the amounts.
pub data Conflict { row: Int, kind: ConflictKind }

// Returns the conflicts in the order of their rows.
pub fn find(hints: Hints, found: Forest, may_subtract: Bool) -> List<Conflict> {
  proved require found.rows.size == hints.row_count()
  claim never panics
  claim every row, node in found.nodes {
    if hints.says_total[row] or (hints.says_net[row] and found.roots.size > 1) {
      node.is_subtotal()
        or found.rows[row].mark == :detail
        or result.has(Conflict { row, kind: :no_sum })
    }
  }

  claim every conflict in result {
    found.rows.get(conflict.row) is some(row)
      and (row.mark is none
        or (row.mark == :subtotal and not found.nodes[conflict.row].is_subtotal()))
  }

  claim every row, node in found.nodes {
    if found.rows[row].mark == :subtotal {
      node.is_subtotal() or result.has(Conflict { row, kind: :no_sum })
    }
  }

  is_unclear =
    List.filled_by(found.nodes.size, row => has_unclear_depth(hints, row, found.nodes[row]))
  var conflicts = List<Conflict>()
  for row, node in found.nodes {
    if found.rows[row].mark is some(mark) {
      if mark == :subtotal and not node.is_subtotal() {
        conflicts.push(Conflict { row, kind: :no_sum })
      }
    } else if not node.is_subtotal() {
      if must_be_total(hints, found, row) or has_deeper_sibling_beside(hints, found, row) {
        conflicts.push(Conflict { row, kind: :no_sum })
      }
    } else if hints.votes(row, node.start, node.end) < 0
        or (may_subtract and may_swallow_statement(hints, found, row))
        or may_be_item(hints, found, row, is_unclear, may_subtract) {
      conflicts.push(Conflict { row, kind: :against_hints })
    }
  }

  conflicts
}

// A row such as "Other income" is often a detail, so a net word is let off in a single tree.
fn must_be_total(hints: Hints, found: Forest, row: Int) -> Bool {
  hints.says_total[row] or (hints.says_net[row] and found.roots.size > 1)
}

fn has_deeper_sibling_beside(hints: Hints, found: Forest, row: Int) -> Bool {
  [row - 1, row + 1].any(
    other => hints.is_deeper(other, row) and found.nodes[other].parent == found.nodes[row].parent
  )
}

// Whether a subtotal below its rows would still add up without a labeled subtotal among its
// children, and those before it. They could then be a statement of their own.
fn may_swallow_statement(hints: Hints, found: Forest, row: Int) -> Bool {
  proved require 0 <= row < found.rows.size and found.rows.size == hints.row_count()
  claim never panics

  node = found.nodes[row]
  if row == node.start { return false }

  amounts = child_amounts(found, row)
  for at, child in node.children {
    later = amounts[at + 1..]
    may_be_result =
      hints.is_labeled(child) and found.nodes[child].is_subtotal() and amounts[at] != 0
    if may_be_result and later.size >= 2 and matches(found, row, later, may_subtract: true) {
      return true
    }
  }

  false
}

// Whether an unlabeled subtotal could be an item that has been given the rows of a labeled total.
// Its votes wouldn't show that, since depths vote for any row at the end of a section. The labeled
// total could be the row at the other end, or anywhere if the depths are unclear.
fn may_be_item(
  hints: Hints,
  found: Forest,
  row: Int,
  is_unclear: [Bool],
  may_subtract: Bool,
) -> Bool {
  node = found.nodes[row]
  lacks_label = hints.uses_labels and not hints.is_labeled(row)
  lacks_label
    and (is_difference(found, row)
      or lacks_depth_beyond(hints, found, row)
      or is_unclear[node.start..node.end].has(true)
      or has_rival(hints, found, row, may_subtract))
}

// The last item of any section with its total above is that total less the other items.
fn is_difference(found: Forest, row: Int) -> Bool {
  found.nodes[row].children.any(child => found.nodes[child].is_subtracted)
}

fn lacks_depth_beyond(hints: Hints, found: Forest, row: Int) -> Bool {
  row_beyond(found, row) is some(beyond) and hints.depths[beyond] is none
}

// The row has no depth, or is a labeled subtotal whose depth doesn't vote for it.
fn has_unclear_depth(hints: Hints, row: Int, node: Node) -> Bool {
  hints.depths[row] is none
    or (hints.is_labeled(row)
      and node.is_subtotal()
      and hints.depth_vote(row, node.start, node.end) <= 0)
}

// Whether a labeled row at the other end of the subtotal's children could as well be their total.
fn has_rival(hints: Hints, found: Forest, row: Int, may_subtract: Bool) -> Bool {
  row_beyond(found, row) is some(rival)
    and hints.is_labeled(rival)
    and hints.depths[rival] == hints.depths[row]
    and matches(found, rival, child_amounts(found, row), may_subtract and rival > row)
}

// The row just past the far end of a subtotal's children, if the table goes on.
fn row_beyond(found: Forest, row: Int) -> Int? {
  node = found.nodes[row]
  beyond = if row == node.start { node.end } else { node.start - 1 }
  if 0 <= beyond < found.rows.size { beyond } else { none }
}

fn child_amounts(found: Forest, row: Int) -> List<Int> {
  found.nodes[row].children.map(child => found.rows[child].amount)
}

// Whether the row is the sum of these amounts, or a difference of them if it may subtract.
fn matches(found: Forest, row: Int, amounts: [Int], may_subtract: Bool) -> Bool {
  proved require 0 <= row < found.rows.size
  claim never panics

  total = found.rows[row].amount
  Range.around(total, found.allowance).has(amounts.sum(amount => i128(amount)))
    or (may_subtract and differences.matches(amounts, total, found.allowance))
}
