// Rebuilds the hidden hierarchy of a flat list of figures, by finding which rows total their
// neighbors.

pub module

import ./conflicts
import ./forest
import ./hints { has_any_word }
import ./rules
import ./runs
import ./searches
import ./ties { are_in_order, differs }

pub type Row = forest.Row
pub type Mark = forest.Mark
pub type Allowance = forest.Allowance
pub type Sign = forest.Sign
pub type Node = forest.Node
pub type Forest = forest.Forest
pub type Side = rules.Side
pub type Breadth = runs.Breadth
pub type Placement = ties.Placement
pub type Tie = ties.Tie
pub type Conflict = conflicts.Conflict
pub type ConflictKind = conflicts.ConflictKind

const tab_width = 8

// Makes a row whose depth is the width of the space before its label, which is then left out.
pub fn indented_row(label: Str, amount: Int) -> Row {
  claim never panics

  var depth = 0, start = 0
  for char in label.chars {
    invariant 0 <= start <= label.size
      and label.bytes[start..] == _rest.bytes
      and 0 <= depth <= tab_width * start

    if not char.is_space() { break }
    depth += if char == '\t' { tab_width - depth % tab_width } else { 1 }
    start += char.utf8_size()
  }

  Row { label: label[start..], amount, depth }
}

pub data Options {
  // How far a subtotal may be from what its children come to, for tables that were rounded.
  allowance: Allowance = 0,
  // Where subtotals may stand, in relation to their children. With :either, each may differ.
  side: Side = :either,
  // A label that has one of these words, in any case, hints that its row is a subtotal.
  total_words: List<Text> = ["total", "totals", "subtotal", "subtotals"],
  // How many different sums to try for each stretch of rows. More is slower, and lets more chance
  // sums through. The default goes by the table's length, and is at least 32. If this is set, the
  // search is never cut short, however long it takes, and it applies to mixes too.
  breadth: Breadth? = none,
  // Whether a subtotal below its children may subtract some of them, as in an income statement.
  allows_differences: Bool = false,
  // With differences allowed, these count as total words too. But a detail that has one is no
  // conflict, if the whole table is one tree.
  net_words: List<Text> = [
    "net", "gross", "profit", "loss", "income", "earnings", "margin", "surplus", "deficit",
  ],
}

pub data Recovery {
  forest: Forest,
  // The rows that total nothing, in order. These are the ones to add up, each with its sign.
  details: List<Int>,
  // One for each uncertain row, in order.
  ties: List<Tie>,
  // The rows whose hints or marks were overruled by the amounts, in order.
  conflicts: List<Conflict>,
  // False if some stretch of rows had too many sums to try them all. The forest and the ties then
  // only take account of the readings that were tried.
  is_exhaustive: Bool,
  // True if there were so many chance sums that the search saved time by trying far fewer readings.
  // The forest is then a guess unless hints or marks back it, and some ties may be missing.
  is_cut_short: Bool,
}

// Whether an equally good reading gives this row another parent, has other rows under it, or
// differs on whether its parent subtracts it.
pub fn Recovery.is_uncertain(self, row: Int) -> Bool {
  claim never panics
  claim if are_in_order(@ties) { result == @ties.any(tie => tie.row == row) }

  @ties.get(@ties.partition_point(tie => tie.row < row))?.row == row
}

// Returns the nesting that meets the most marks, and then explains the most rows. Rows are named by
// their positions, from 0.
pub fn recover(rows: [Row], options: Options = Options {}) -> Recovery {
  claim never panics
  claim terminates
  claim result.forest.rows == rows and result.forest.allowance == options.allowance
  claim result.details == result.forest.details()
  claim every row, node in result.forest.nodes {
    every child in node.children {
      options.side != if child < row { Side.above } else { Side.below }
    }
  }

  // A row that's marked as a detail never comes back as a subtotal.
  claim every at, row in rows {
    if row.mark == :detail {
      result.forest.nodes[at].children.is_empty() and result.details.has(at)
    }
  }

  // A marked row is a conflict just if it doesn't come back as it was marked.
  claim every at, row in rows {
    if row.mark is some(mark) {
      result.conflicts.any(conflict => conflict.row == at)
        == (result.details.has(at) != (mark == :detail))
    }
  }

  // Unless differences are allowed, adding up the details as they stand is still right.
  claim options.allows_differences
    or every node in result.forest.nodes { not node.is_subtracted and node.sign == :plus }

  // A difference stands below its children, and subtracts neither the first one nor a zero.
  claim every row, node in result.forest.nodes {
    every at, child in node.children {
      if result.forest.nodes[child].is_subtracted {
        row != node.start and at > 0 and rows[child].amount != 0
      }
    }
  }

  // A row that's labeled as a total is never added up with the details without a warning, unless
  // it's marked as one of them.
  claim every row in result.details {
    if has_any_word(rows[row].label, options.total_words) and rows[row].mark != :detail {
      result.conflicts.has(Conflict { row, kind: :no_sum })
    }
  }

  claim if options.allows_differences and result.forest.roots.size > 1 {
    every row in result.details {
      if has_any_word(rows[row].label, options.net_words) and rows[row].mark != :detail {
        result.conflicts.has(Conflict { row, kind: :no_sum })
      }
    }
  }

  claim every tie in result.ties { differs(tie, result.forest.nodes) }
  claim are_in_order(result.ties)
  claim every row: Int {
    result.is_uncertain(row) == result.ties.any(tie => tie.row == row)
  }

  claim if result.is_cut_short { options.breadth is none and not result.is_exhaustive }

  searches.answer(rows, options).found
}
