// Turns depths and labels into votes for or against a subtotal. They have no say in what adds up.

import text_search
import ./bounds { Range }
import ./differences
import ./forest { Forest, Node, Row }

// A hint for a subtotal outweighs a hint against it. Many reports don't indent their "Total" rows,
// and many others indent their subtotals but don't label them.
const vote_for = 2
const vote_against = -1

pub type Hints {
  depths: List<Int?>,
  // Whether each label has a total word, and whether it has a net word.
  pub readonly says_total: List<Bool>,
  pub readonly says_net: List<Bool>,
  // A depth or a plain label only means something if other rows differ.
  uses_depths: Bool,
  uses_labels: Bool,
  // Over three quarters of the rows have a word, which is too many for them to be a report's
  // totals.
  pub readonly is_mostly_labeled: Bool,
}
  claim @says_total.size == @depths.size and @says_net.size == @depths.size

pub fn Hints.row_count(self) -> Int { @depths.size }

pub fn Hints.new(rows: [Row], total_words: [Text], net_words: [Text] = []) -> Hints {
  claim never panics
  claim result.row_count() == rows.size
  claim every at, row in rows {
    result.says_total[at] == has_any_word(row.label, total_words)
      and result.says_net[at] == has_any_word(row.label, net_words)
  }

  says_total = labels_with(rows, total_words)
  says_net = labels_with(rows, net_words)
  known_depths = rows.filter_map(row => row.depth)
  labeled = List.filled_by(rows.size, row => says_total[row] or says_net[row]).count(says => says)
  Hints {
    depths: rows.map(row => row.depth),
    uses_depths: known_depths.min() != known_depths.max(),
    uses_labels: labeled > 0,
    is_mostly_labeled: 4 * labeled > 3 * rows.size,
    says_total,
    says_net,
  }
}

fn Hints.is_labeled(self, row: Int) -> Bool { @says_total[row] or @says_net[row] }

// Whether each row's label has one of the words.
fn labels_with(rows: [Row], words: [Text]) -> List<Bool> {
  claim result.size == rows.size
  claim every at, row in rows { result[at] == has_any_word(row.label, words) }

  folded_words = folded(words)
  rows.map(row => has_folded_word(row.label, folded_words))
}

// This is for claims. `labels_with` only folds the words once.
pub fn has_any_word(label: Str, words: [Text]) -> Bool { has_folded_word(label, folded(words)) }

fn folded(words: [Text]) -> List<Text> { words.map(word => text_search.fold(word)) }

fn has_folded_word(label: Str, folded_words: [Text]) -> Bool {
  if folded_words.is_empty() { return false }

  folded_label = text_search.fold(label)
  folded_words.any(word => has_word(folded_label, word))
}

// Only ASCII letters continue a word, so that this also suits scripts that have no spaces.
fn has_word(label: [u8], word: [u8]) -> Bool {
  if word.is_empty() { return false }
  for start in 0..=label.size - word.size {
    is_joined = is_letter_at(label, start - 1) or is_letter_at(label, start + word.size)
    if not is_joined and label[start..].starts_with(word) { return true }
  }

  false
}

fn is_letter_at(label: [u8], at: Int) -> Bool { label.get(at) is some(byte) and byte.is_letter() }

// The votes for `root` being the subtotal of the other rows in `start..end`.
pub fn Hints.votes(self, root: Int, start: Int, end: Int) -> Int {
  proved require 0 <= start <= root < end <= @row_count()
  claim never panics
  claim -2 <= result <= 4

  @label_vote(root) + @depth_vote(root, start, end)
}

fn Hints.label_vote(self, root: Int) -> Int {
  if @is_labeled(root) { vote_for } else if @uses_labels { vote_against } else { 0 }
}

pub fn Hints.depth_vote(self, root: Int, start: Int, end: Int) -> Int {
  if not @uses_depths or @depths[root] is none { return 0 }

  var covers_deeper = false
  for row in start..end {
    if row == root or @depths[row] is none { continue }
    if not @is_deeper(row, root) { return vote_against }
    covers_deeper = true
  }

  stops_short = @is_deeper(if root == start { end } else { start - 1 }, root)
  if covers_deeper and not stops_short { vote_for } else { 0 }
}

// `no_sum` is a detail row that looks like a subtotal, as a mistyped total does. `against_hints` is
// a subtotal that doesn't look like one, as a chance sum does.
pub type ConflictKind = no_sum | against_hints

// A row whose hints or mark were overruled by the amounts.
pub data Conflict { row: Int, kind: ConflictKind }

pub fn Hints.conflicts(self, found: Forest, may_subtract: Bool) -> List<Conflict> {
  proved require found.rows.size == @row_count()
  claim never panics
  claim every row, node in found.nodes {
    if @says_total[row] or (@says_net[row] and found.roots.size > 1) {
      node.is_subtotal()
        or found.rows[row].mark == :detail
        or result.has(Conflict { row, kind: :no_sum })
    }
  }

  claim every conflict in result {
    found.rows.get(conflict.row) is some(row)
      and (row.mark is none
        or (row.mark == :subtotal and not found.nodes[conflict.row].is_subtotal()))
  }

  claim every row, node in found.nodes {
    if found.rows[row].mark == :subtotal {
      node.is_subtotal() or result.has(Conflict { row, kind: :no_sum })
    }
  }

  is_unclear = List.filled_by(found.nodes.size, row => @has_unclear_depth(row, found.nodes[row]))
  var conflicts = List<Conflict>()
  for row, node in found.nodes {
    if found.rows[row].mark is some(mark) {
      if mark == :subtotal and not node.is_subtotal() {
        conflicts.push(Conflict { row, kind: :no_sum })
      }
    } else if node.is_subtotal() {
      if @votes(row, node.start, node.end) < 0
          or @may_be_item(row, found, is_unclear, may_subtract)
          or (may_subtract and @may_swallow_statement(row, found)) {
        conflicts.push(Conflict { row, kind: :against_hints })
      }
    } else if @must_be_total(row, found) or @has_deeper_sibling_beside(row, found.nodes) {
      conflicts.push(Conflict { row, kind: :no_sum })
    }
  }

  conflicts
}

// A row such as "Other income" is often a detail, so a net word is let off in a single tree.
fn Hints.must_be_total(self, row: Int, found: Forest) -> Bool {
  @says_total[row] or (@says_net[row] and found.roots.size > 1)
}

// Whether a subtotal with no total word could be an item that has been given the rows of a labeled
// total. Its votes wouldn't show that, since depths vote for any row at the end of a section. The
// labeled total could be the row at the other end, or anywhere if the depths are unclear.
fn Hints.may_be_item(
  self,
  row: Int,
  found: Forest,
  is_unclear: [Bool],
  may_subtract: Bool,
) -> Bool {
  if not @uses_labels or @is_labeled(row) { return false }

  // The last item of any section with its total above is that total less the other items.
  node = found.nodes[row]
  if node.children.any(child => found.nodes[child].is_subtracted) { return true }
  if is_unclear[node.start..node.end].has(true) { return true }

  beyond = if row == node.start { node.end } else { node.start - 1 }
  if not 0 <= beyond < found.rows.size { return false }

  depth = @depths[beyond] else return true
  if not @is_labeled(beyond) or depth != @depths[row] { return false }
  if found.matches_children(beyond, row) { return true }

  may_subtract
    and beyond > row
    and differences.matches(
      node.children.map(child => found.rows[child].amount),
      found.rows[beyond].amount,
      found.allowance,
    )
}

// Whether a subtotal below its rows would still add up without a labeled subtotal among its
// children, and those before it. They could then be a statement of their own.
fn Hints.may_swallow_statement(self, row: Int, found: Forest) -> Bool {
  proved require 0 <= row < found.rows.size and found.rows.size == @row_count()
  claim never panics

  node = found.nodes[row]
  if row == node.start { return false }

  total = found.rows[row].amount
  amounts = node.children.map(child => found.rows[child].amount)
  for at, child in node.children {
    later = amounts[at + 1..]
    may_be_result = @is_labeled(child) and found.nodes[child].is_subtotal() and amounts[at] != 0
    if not may_be_result or later.size < 2 { continue }

    is_sum = Range.around(total, found.allowance).has(later.sum(amount => i128(amount)))
    if is_sum or differences.matches(later, total, found.allowance) { return true }
  }

  false
}

// The row has no depth, or is a labeled subtotal whose depth doesn't vote for it.
fn Hints.has_unclear_depth(self, row: Int, node: Node) -> Bool {
  @depths[row] is none
    or (@is_labeled(row) and node.is_subtotal() and @depth_vote(row, node.start, node.end) <= 0)
}

fn Hints.has_deeper_sibling_beside(self, row: Int, nodes: [Node]) -> Bool {
  [row - 1, row + 1].any(
    other => @is_deeper(other, row) and nodes[other].parent == nodes[row].parent
  )
}

// This is false if `row` is outside the table, or either depth is unknown.
fn Hints.is_deeper(self, row: Int, other: Int) -> Bool {
  0 <= row < @depths.size
    and @depths[row] is some(depth)
    and @depths[other] is some(other_depth)
    and depth > other_depth
}
