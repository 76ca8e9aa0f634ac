// Decides which searches a call makes, and runs them.

import ./chart { Chart }
import ./conflicts
import ./differences
import ./forest { Forest, Row }
import ./hints { Hints }
import ./reading
import ./rules { Rules, SearchKind, Side }
import ./runs
import ./subtotals { Options, Recovery }
import ./ties
import ./work

// What a search found, and which kind of search it was.
pub data Answer { kind: SearchKind, found: Recovery }

fn Answer.is_limited(self) -> Bool { not @found.is_exhaustive and not @found.is_cut_short }

// This is the whole plan. Most calls make one search, and none makes more than six. The later ones
// are there since a limited search can miss a tree that covers the table, and so count rows twice.
pub fn answer(rows: [Row], options: Options) -> Answer {
  // 1. Search with differences, if they're allowed. Unless that search is limited, it's the last,
  // since a full one misses nothing, and one that's cut short has used up the time.
  var with_differences: Answer? = none
  if options.allows_differences {
    first = ordinary_or_cut_short(rows, options)
    if not first.is_limited() { return first }
    with_differences = first
  }

  // 2. Search without them. If they're allowed, that's because chance differences can crowd out
  // the runs of a tree of plain sums.
  adding = Options { ..options, allows_differences: false }
  var plain = ordinary_or_cut_short(rows, adding)

  // 3 and 4. If that seems to have missed a grand total, look for it among far fewer chance sums.
  // Where amounts repeat, those have many subtotals, and most are rows that only equal a neighbor.
  // Search 3 leaves those out. Search 4 lets them back in, since a section can have just one row.
  if side_of_missed_total(rows, options, plain) is some(side) {
    one_sided = Options { ..adding, side }
    for kind in [SearchKind.simplest, SearchKind.simpler] {
      tried = search(rows, one_sided, kind) else break
      if tried.forest.roots.size != 1 { continue }

      // 5. Repeat search 2 with that tree as a guide, so that it's the caller's own rules which
      // choose the reading and find its ties.
      plain = guided(rows, adding, tried.forest)
      break
    }
  }

  // 6. If search 1 missed the tree that was found without differences, repeat it likewise.
  first = with_differences else return plain
  tree = plain.found.forest
  if has_missed(first.found, tree) { guided(rows, options, tree) } else { first }
}

// A search that runs out of budget starts again, cut short, since the chance trees that it found
// would slow every later column. There's no budget if the caller has set the breadth.
fn ordinary_or_cut_short(rows: [Row], options: Options) -> Answer {
  budget = work.default_budget(rows.size, options.allows_differences)
  kind = SearchKind.ordinary(if options.breadth is none { budget } else { none })
  found = search(rows, options, kind) else return without_budget(rows, options, :cut_short)
  Answer { kind, found }
}

fn guided(rows: [Row], options: Options, guide: Forest) -> Answer {
  without_budget(rows, options, :guided(guide.contributions()))
}

fn without_budget(rows: [Row], options: Options, take kind: SearchKind) -> Answer {
  proved require kind.budget() is none
  claim never panics

  found = search(rows, options, kind) else panic("a search with no budget isn't given up")
  Answer { kind, found }
}

// Where the grand total would be, if a limited search has left the table in pieces for want of it.
fn side_of_missed_total(rows: [Row], options: Options, plain: Answer) -> Side? {
  claim never panics

  if not plain.is_limited() or plain.found.forest.roots.size == 1 { return none }

  // The hints already point at the trouble, as they do in a mistyped report.
  if plain.found.conflicts.any(conflict => rows.get(conflict.row)?.mark is none) { return none }

  side = try end_with_largest(rows)
  if options.side == :either or options.side == side { side } else { none }
}

// Which end of the table, if either, has a row that's further from zero than any other.
fn end_with_largest(rows: [Row]) -> Side? {
  sizes = rows.map(row => i128(row.amount).abs())
  largest = try sizes.max()
  if sizes.find_last_where(size => size == largest) == 0 { return :above }
  if sizes.find(largest) == rows.size - 1 { :below } else { none }
}

// Whether `known` is one tree, of which `found` shows no sign.
fn has_missed(found: Recovery, known: Forest) -> Bool {
  claim never panics

  [root] = known.roots else return false
  [own] = found.forest.roots else return true
  own != root and not found.is_uncertain(root)
}

// Makes one search. Returns none if its budget runs out.
pub fn search(rows: [Row], options: Options, kind: SearchKind) -> Recovery? {
  claim never panics
  claim result is not none or kind.budget() is not none

  // These spare `recover` from proving them for each of its searches.
  claim if result is some(found) {
    every at, row in rows {
      is_detail = found.forest.nodes[at].children.is_empty()
      is_conflict = found.conflicts.any(conflict => conflict.row == at)
      (row.mark != :detail or (is_detail and not is_conflict))
        and (row.mark != :subtotal or is_conflict == is_detail)
    }
  }

  claim if result is some(found) {
    every row, node in found.forest.nodes {
      every at, child in node.children {
        options.side != (if child < row { Side.above } else { Side.below })
          and (not found.forest.nodes[child].is_subtracted
            or (row != node.start and at > 0 and rows[child].amount != 0))
      }
    }
  }

  rules = rules_for(kind, options, rows.size)
  row_hints = hints_of(rows, options)
  candidates = try Chart.of(rows, rules, row_hints)
  openings = reading.best_openings(candidates)
  chosen = reading.choose(candidates, openings)

  // So the check below always passes.
  prove every row, node in chosen.nodes {
    node.children.is_empty() or forest.adds_up(rows, chosen.nodes, row, rules.allowance)
  } by {
    reading.keeps_to_amounts(candidates, rows, chosen.nodes, row)
  }

  prove forest.is_sound(rows, chosen.nodes, chosen.roots, rules.allowance)
  prove every row in 0..rows.size { reading.is_on_side(chosen.nodes, row, rules.side) } by {
    reading.keeps_to_side(candidates, chosen.nodes, row)
  }

  prove every at, row in rows { chosen.nodes[at].children.is_empty() or row.mark != :detail } by {
    reading.keeps_to_mark(candidates, chosen.nodes, at)
  }

  found = forest.checked(rows, chosen.nodes, chosen.roots, rules.allowance)
    else panic("the search proposed a forest that doesn't add up")

  Recovery {
    details: found.details(),
    ties: try ties.find(candidates, openings, found.nodes),
    conflicts: conflicts.find(row_hints, found, rules.may_subtract()),
    is_exhaustive: candidates.is_exhaustive,
    is_cut_short: kind is :cut_short,
    forest: found,
  }
}

fn rules_for(kind: SearchKind, options: Options, row_count: Size) -> Rules {
  breadth = if kind is :cut_short { chart.cut_short_breadth } else { options.breadth }
  Rules {
    kind,
    allowance: options.allowance,
    side: options.side,
    allows_differences: options.allows_differences,
    breadth: breadth else runs.default_breadth(row_count),
    tail_breadth: breadth else differences.default_tail_breadth(row_count),
  }
}

pub fn hints_of(rows: [Row], options: Options) -> Hints {
  if options.allows_differences {
    Hints.new(rows, options.total_words, options.net_words)
  } else {
    Hints.new(rows, options.total_words)
  }
}
