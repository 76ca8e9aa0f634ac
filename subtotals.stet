// Rebuilds the hidden hierarchy of a flat list of figures, by finding which rows total their
// neighbors.

pub module

import ./chart { Chart, Rules }
import ./differences
import ./forest
import ./hints { Hints, has_any_word }
import ./reading
import ./runs
import ./ties { are_in_order, differs }
import ./work

pub type Row = forest.Row
pub type Mark = forest.Mark
pub type Allowance = forest.Allowance
pub type Sign = forest.Sign
pub type Node = forest.Node
pub type Forest = forest.Forest
pub type Side = chart.Side
pub type Breadth = runs.Breadth
pub type Placement = ties.Placement
pub type Tie = ties.Tie
pub type Conflict = hints.Conflict
pub type ConflictKind = hints.ConflictKind

const tab_width = 8

// Makes a row whose depth is the width of the space before its label, which is then left out.
pub fn indented_row(label: Str, amount: Int) -> Row {
  claim never panics

  var depth = 0, start = 0
  for char in label.chars {
    invariant 0 <= start <= label.size
      and label.bytes[start..] == _rest.bytes
      and 0 <= depth <= tab_width * start

    if not char.is_space() { break }
    depth += if char == '\t' { tab_width - depth % tab_width } else { 1 }
    start += char.utf8_size()
  }

  Row { label: label[start..], amount, depth }
}

pub data Options {
  // How far a subtotal may be from what its children come to, for tables that were rounded.
  allowance: Allowance = 0,
  // Where subtotals may stand, in relation to their children. With :either, each may differ.
  side: Side = :either,
  // A label that has one of these words, in any case, hints that its row is a subtotal.
  total_words: List<Text> = ["total", "totals", "subtotal", "subtotals"],
  // How many different sums to try for each stretch of rows. More is slower, and lets more chance
  // sums through. The default goes by the table's length, and is at least 32. If this is set, the
  // search is never cut short, however long it takes, and it applies to mixes too.
  breadth: Breadth? = none,
  // Whether a subtotal below its children may subtract some of them, as in an income statement.
  allows_differences: Bool = false,
  // With differences allowed, these count as total words too. But a detail that has one is no
  // conflict, if the whole table is one tree.
  net_words: List<Text> = [
    "net", "gross", "profit", "loss", "income", "earnings", "margin", "surplus", "deficit",
  ],
}

internal fn Options.hints_of(self, rows: [Row]) -> Hints {
  if @allows_differences {
    Hints.new(rows, @total_words, @net_words)
  } else {
    Hints.new(rows, @total_words)
  }
}

fn Options.rules_for(self, row_count: Size) -> Rules {
  Rules {
    allowance: @allowance,
    side: @side,
    breadth: @breadth else runs.default_breadth(row_count),
    allows_differences: @allows_differences,
    tail_breadth: @breadth else differences.default_tail_breadth(row_count),
    budget: if @breadth is none {
      work.default_budget(row_count, @allows_differences)
    } else {
      none
    },
  }
}

pub data Recovery {
  forest: Forest,
  // The rows that total nothing, in order. These are the ones to add up, each with its sign.
  details: List<Int>,
  // One for each uncertain row, in order.
  ties: List<Tie>,
  // The rows whose hints or marks were overruled by the amounts, in order.
  conflicts: List<Conflict>,
  // False if some stretch of rows had too many sums to try them all. The forest and the ties then
  // only take account of the readings that were tried.
  is_exhaustive: Bool,
  // True if there were so many chance sums that the search saved time by trying far fewer readings.
  // The forest is then a guess unless hints or marks back it, and some ties may be missing.
  is_cut_short: Bool,
}

// Whether an equally good reading gives this row another parent, has other rows under it, or
// differs on whether its parent subtracts it.
pub fn Recovery.is_uncertain(self, row: Int) -> Bool {
  claim never panics
  claim if are_in_order(@ties) { result == @ties.any(tie => tie.row == row) }

  @ties.get(@ties.partition_point(tie => tie.row < row))?.row == row
}

// Returns the nesting that meets the most marks, and then explains the most rows. Rows are named by
// their positions, from 0.
pub fn recover(rows: [Row], options: Options = Options {}) -> Recovery {
  claim never panics
  claim terminates
  claim result.forest.rows == rows and result.forest.allowance == options.allowance
  claim result.details == result.forest.details()
  claim every row, node in result.forest.nodes {
    every child in node.children {
      options.side != if child < row { Side.above } else { Side.below }
    }
  }

  // A row that's marked as a detail never comes back as a subtotal.
  claim every at, row in rows {
    if row.mark == :detail {
      result.forest.nodes[at].children.is_empty() and result.details.has(at)
    }
  }

  // A marked row is a conflict just if it doesn't come back as it was marked.
  claim every at, row in rows {
    if row.mark is some(mark) {
      result.conflicts.any(conflict => conflict.row == at)
        == (result.details.has(at) != (mark == :detail))
    }
  }

  // Unless differences are allowed, adding up the details as they stand is still right.
  claim options.allows_differences
    or every node in result.forest.nodes { not node.is_subtracted and node.sign == :plus }

  // A difference stands below its children, and subtracts neither the first one nor a zero.
  claim every row, node in result.forest.nodes {
    every at, child in node.children {
      if result.forest.nodes[child].is_subtracted {
        row != node.start and at > 0 and rows[child].amount != 0
      }
    }
  }

  // A row that's labeled as a total is never added up with the details without a warning, unless
  // it's marked as one of them.
  claim every row in result.details {
    if has_any_word(rows[row].label, options.total_words) and rows[row].mark != :detail {
      result.conflicts.has(Conflict { row, kind: :no_sum })
    }
  }

  claim if options.allows_differences and result.forest.roots.size > 1 {
    every row in result.details {
      if has_any_word(rows[row].label, options.net_words) and rows[row].mark != :detail {
        result.conflicts.has(Conflict { row, kind: :no_sum })
      }
    }
  }

  claim every tie in result.ties { differs(tie, result.forest.nodes) }
  claim are_in_order(result.ties)
  claim every row: Int {
    result.is_uncertain(row) == result.ties.any(tie => tie.row == row)
  }

  claim if result.is_cut_short { options.breadth is none and not result.is_exhaustive }

  settle(rows, options, found => missed_tree(rows, options, found))
}

// Searches once, and then again if that ran out of budget, or was limited and missed a single tree.
fn settle(rows: [Row], options: Options, find_missed: pure fn(Recovery) -> Forest?) -> Recovery {
  rules = options.rules_for(rows.size)
  row_hints = options.hints_of(rows)
  second_rules = if search(rows, rules, row_hints) is some(found) {
    if found.is_exhaustive { return found }
    rules.guided_by(find_missed(found) else return found)
  } else {
    // This starts again, since the chance trees that were found would slow every later column.
    rules.cut_short()
  }

  search(rows, second_rules, row_hints) else panic("a search with no budget isn't given up")
}

// A reading of the whole table as one tree of sums, of which `found` shows no sign. Chance
// differences can crowd out its runs, so this looks for it without them.
internal fn missed_tree(rows: [Row], options: Options, found: Recovery) -> Forest? {
  claim never panics

  if not options.allows_differences { return missed_grand_total(rows, options, found) }

  adding = Options { ..options, allows_differences: false }
  plain = settle(rows, adding, first => missed_grand_total(rows, adding, first)).forest
  [root] = plain.roots else return none
  is_known = found.forest.roots is [own] and (own == root or found.is_uncertain(root))
  if is_known { none } else { plain }
}

// If the table is in pieces and its largest row is at one end, this looks for a tree under that
// row. It does so with far fewer chance sums, first with no sections of one row, and then with
// them.
fn missed_grand_total(rows: [Row], options: Options, found: Recovery) -> Forest? {
  claim never panics

  if found.forest.roots.size == 1 { return none }

  // The hints already point at the trouble, as they do in a mistyped report.
  if found.conflicts.any(conflict => rows.get(conflict.row)?.mark is none) { return none }

  side = try end_with_largest(rows)
  if options.side != :either and options.side != side { return none }

  var rules = Rules {
    ..options.rules_for(rows.size),
    side,
    counts_subtotals: false,
    budget: work.guide_budget,
  }

  row_hints = options.hints_of(rows)
  for allows_repeats in [false, true] {
    rules.allows_repeats = allows_repeats
    simpler = try search(rows, rules, row_hints)
    if simpler.forest.roots.size == 1 { return simpler.forest }
  }

  none
}

// Which end of the table, if either, has a row that's further from zero than any other.
fn end_with_largest(rows: [Row]) -> Side? {
  sizes = rows.map(row => i128(row.amount).abs())
  largest = try sizes.max()
  if sizes.find_last_where(size => size == largest) == 0 { return :above }
  if sizes.find(largest) == rows.size - 1 { :below } else { none }
}

// Returns none if the budget runs out.
internal fn search(rows: [Row], rules: Rules, row_hints: Hints) -> Recovery? {
  proved require row_hints.row_count() == rows.size
  claim never panics
  claim result is not none or rules.budget is not none

  // This spares `recover` from proving it for each of its searches.
  claim if result is some(found) {
    every row, node in found.forest.nodes {
      every at, child in node.children {
        rules.side != (if child < row { Side.above } else { Side.below })
          and (not found.forest.nodes[child].is_subtracted
            or (row != node.start and at > 0 and rows[child].amount != 0))
      }
    }
  }

  candidates = try Chart.of(rows, rules, row_hints)
  openings = reading.best_openings(candidates)
  chosen = reading.choose(candidates, openings)

  // So the check below always passes.
  prove forest.is_sound(rows, chosen.nodes, chosen.roots, rules.allowance)
  prove every row in 0..rows.size { reading.is_on_side(chosen.nodes, row, rules.side) } by {
    reading.keeps_to_side(candidates, chosen.nodes, row)
  }

  prove every at, row in rows { chosen.nodes[at].children.is_empty() or row.mark != :detail } by {
    reading.keeps_to_mark(candidates, chosen.nodes, at)
  }

  found = forest.checked(rows, chosen.nodes, chosen.roots, rules.allowance)
    else panic("the search proposed a forest that doesn't add up")

  Recovery {
    details: found.details(),
    ties: try ties.find(candidates, openings, found.nodes),
    conflicts: row_hints.conflicts(found, rules.may_subtract()),
    is_exhaustive: candidates.is_exhaustive,
    is_cut_short: rules.is_cut_short,
    forest: found,
  }
}
