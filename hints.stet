// Turns depths and labels into votes for or against a subtotal. They have no say in what adds up.

import text_search
import ./forest { Row }

// A hint for a subtotal outweighs a hint against it. Many reports don't indent their "Total" rows,
// and many others indent their subtotals but don't label them.
const vote_for = 2
const vote_against = -1

pub type Hints {
  pub readonly depths: List<Int?>,
  // Whether each label has a total word, and whether it has a net word.
  pub readonly says_total: List<Bool>,
  pub readonly says_net: List<Bool>,
  // A depth or a plain label only means something if other rows differ.
  uses_depths: Bool,
  pub readonly uses_labels: Bool,
  // Over three quarters of the rows have a word, which is too many for them to be a report's
  // totals.
  pub readonly is_mostly_labeled: Bool,
}
  claim @says_total.size == @depths.size and @says_net.size == @depths.size

pub fn Hints.row_count(self) -> Int { @depths.size }

pub fn Hints.new(rows: [Row], total_words: [Text], net_words: [Text] = []) -> Hints {
  claim never panics
  claim result.row_count() == rows.size
  claim every at, row in rows {
    result.says_total[at] == has_any_word(row.label, total_words)
      and result.says_net[at] == has_any_word(row.label, net_words)
  }

  says_total = labels_with(rows, total_words)
  says_net = labels_with(rows, net_words)
  known_depths = rows.filter_map(row => row.depth)
  labeled = List.filled_by(rows.size, row => says_total[row] or says_net[row]).count(says => says)
  Hints {
    depths: rows.map(row => row.depth),
    uses_depths: known_depths.min() != known_depths.max(),
    uses_labels: labeled > 0,
    is_mostly_labeled: 4 * labeled > 3 * rows.size,
    says_total,
    says_net,
  }
}

pub fn Hints.is_labeled(self, row: Int) -> Bool { @says_total[row] or @says_net[row] }

// Whether each row's label has one of the words.
fn labels_with(rows: [Row], words: [Text]) -> List<Bool> {
  claim result.size == rows.size
  claim every at, row in rows { result[at] == has_any_word(row.label, words) }

  folded_words = folded(words)
  rows.map(row => has_folded_word(row.label, folded_words))
}

// This is for claims. `labels_with` only folds the words once.
pub fn has_any_word(label: Str, words: [Text]) -> Bool { has_folded_word(label, folded(words)) }

fn folded(words: [Text]) -> List<Text> { words.map(word => text_search.fold(word)) }

fn has_folded_word(label: Str, folded_words: [Text]) -> Bool {
  if folded_words.is_empty() { return false }

  folded_label = text_search.fold(label)
  folded_words.any(word => has_word(folded_label, word))
}

// Only ASCII letters continue a word, so that this also suits scripts that have no spaces.
fn has_word(label: [u8], word: [u8]) -> Bool {
  if word.is_empty() { return false }
  for start in 0..=label.size - word.size {
    is_joined = is_letter_at(label, start - 1) or is_letter_at(label, start + word.size)
    if not is_joined and label[start..].starts_with(word) { return true }
  }

  false
}

fn is_letter_at(label: [u8], at: Int) -> Bool { label.get(at) is some(byte) and byte.is_letter() }

// The votes for `root` being the subtotal of the other rows in `start..end`.
pub fn Hints.votes(self, root: Int, start: Int, end: Int) -> Int {
  proved require 0 <= start <= root < end <= @row_count()
  claim never panics
  claim -2 <= result <= 4

  @label_vote(root) + @depth_vote(root, start, end)
}

fn Hints.label_vote(self, root: Int) -> Int {
  if @is_labeled(root) { vote_for } else if @uses_labels { vote_against } else { 0 }
}

pub fn Hints.depth_vote(self, root: Int, start: Int, end: Int) -> Int {
  if not @uses_depths or @depths[root] is none { return 0 }

  var covers_deeper = false
  for row in start..end {
    if row == root or @depths[row] is none { continue }
    if not @is_deeper(row, root) { return vote_against }
    covers_deeper = true
  }

  stops_short = @is_deeper(if root == start { end } else { start - 1 }, root)
  if covers_deeper and not stops_short { vote_for } else { 0 }
}

// This is false if `row` is outside the table, or either depth is unknown.
pub fn Hints.is_deeper(self, row: Int, other: Int) -> Bool {
  0 <= row < @depths.size
    and @depths[row] is some(depth)
    and @depths[other] is some(other_depth)
    and depth > other_depth
}
