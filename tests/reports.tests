import subtotals { Conflict, Options, Recovery, Side }
import ./helpers { expect_best_of, rows_of, totals_several }
import ./model { Listing, Spot }

// The rows whose subtrees aren't the size that the report gave them.
fn misread_rows(report: Report, found: Recovery) -> List<Int> {
  var rows = List<Int>()
  for row, node in found.forest.nodes {
    if node.end - node.start != report.spans[row] { rows.push(row) }
  }

  rows
}

// These have too many readings to try them all at a breadth of 32.
fn styles(has_hints: Bool) -> List<Style> {
  plain = Style { fanouts: [15, 3], has_hints }
  [
    plain,
    Style { ..plain, side: :above },
    Style { ..plain, largest_amount: 100 },
    Style { ..plain, negative_share: 0.5, largest_amount: 100_000 },
    Style { ..plain, fanouts: [3, 6, 3], negative_share: 0.1, zero_share: 0.1 },
  ]
}

// The stretches that were misread. Each is as short as it can be without cutting a tree, in the
// report or in the forest.
fn misread_stretches(report: Report, found: Recovery) -> List<(Int, Int)> {
  var true_ends = List<Int>(), end = report.rows.size
  while end > 0 {
    true_ends.push(end)
    end -= report.spans[end - 1]
  }

  misread = misread_rows(report, found)
  var stretches = List<(Int, Int)>(), start = 0
  for root in found.forest.roots {
    end = found.forest.nodes[root].end
    if not true_ends.has(end) { continue }
    if misread.any(row => start <= row < end) { stretches.push((start, end)) }
    start = end
  }

  stretches
}

// Returns whether a sum overruled the hints. If none did, the report must come back exactly.
fn is_overruled(report: Report, found: Recovery) -> Bool {
  if misread_rows(report, found).is_empty() {
    expect found.ties.is_empty() and found.conflicts.is_empty()
    return false
  }

  // The conflicts are just the rows that were wrongly put in the details, or left out of them.
  wrong_kinds = List
    .filled_by(report.rows.size, row => row)
    .filter(row => found.details.has(row) != (report.spans[row] == 1))
  expect found.conflicts.map(conflict => conflict.row) == wrong_kinds
  expect found.conflicts.any(conflict => conflict.kind == :against_hints)

  // The true reading explains every row, and has no ties.
  expect model.explained(report.rows, model.reading_of(found.forest)) == report.rows.size
  stretches = misread_stretches(report, found)
  expect found.ties.all(tie => stretches.any(((start, end)) => start <= tie.row < end))
  true
}

// Expects that the model, given just a misread stretch, would overrule its hints in the same way.
fn expect_best_in_each_stretch(report: Report, found: Recovery) {
  for (start, end) in misread_stretches(report, found) {
    within = model.reading_of(found.forest)[start..end].map(spot => Spot {
      parent: spot.parent.map(parent => parent - start),
      start: spot.start - start,
      end: spot.end - start,
    })

    expect Listing.new(report.rows[start..end], Options {}).best_readings().has(within)
  }
}

fn search_at_low_breadth(report: Report) -> Recovery {
  subtotals.recover(report.rows, Options { breadth: 32 })
}

test "a report with true hints is recovered exactly, and with no doubts" (
  seed: Int,
  has_grand_total: Bool,
) {
  for style in styles(true) {
    // With small amounts, a row can equal several loose sections by chance, as in the tests below.
    may_be_overruled = not has_grand_total and style.largest_amount <= 100_000
    report = generate(Style { ..style, has_grand_total }, seed)
    expect not is_overruled(report, search_at_low_breadth(report)) or may_be_overruled
  }
}

fn short_sections(count: Int, seed: Int) -> Report {
  style = Style { fanouts: [count, 2], has_hints: true, has_grand_total: false, largest_amount: 20 }
  generate(style, seed)
}

test "in a short report, true hints are overruled just as the model has it" (seed: Int) {
  set_time_limit(120s)
  report = short_sections(4, seed)
  expect_best_of(Listing.new(report.rows, Options {}), subtotals.recover(report.rows))
}

// A stretch can also be overruled by a sum that begins outside it, as in the next test. That's
// rare, so these are fixed samples.
test "in sample reports with many chance sums, each misread stretch is a best reading" {
  set_time_limit(120s)
  var overruled = 0
  for seed in 0..1000 {
    report = short_sections(8, seed)
    found = search_at_low_breadth(report)
    if is_overruled(report, found) { overruled += 1 }
    expect_best_in_each_stretch(report, found)
  }

  expect overruled > 20
}

// 46 could be 15 + 15 + 16. That stops short at the second 15, which could repeat the first, and
// what's left of it counts as whole in any tree that has those rows.
test "a chance sum of subtotals can overrule hints without being in the forest" {
  var rows = rows_of([8, 4, 3, 15, 1, 14, 15, 1, 1, 14, 5, 11, 16, 46])
  for total in [3, 6, 8, 13] { rows[total].label = "Total" }
  found = subtotals.recover(rows)
  expect_best_of(Listing.new(rows, Options {}), found)
  expect found.forest.roots == [3, 13]
  expect found.conflicts == [Conflict { row: 12, kind: :against_hints }]
}

// Whether a section begins with a row that equals the last few sections.
fn has_chance_total(report: Report) -> Bool {
  var sections = List<Int>()
  for at, row in report.rows[..report.rows.size - 1] {
    if row.depth != 1 { continue }
    sections.insert(0, row.amount)
    if totals_several(report.rows[at + 1].amount, sections, 0) { return true }
  }

  false
}

// Rarer chance sums of subtotals can do it too, such as a total that equals the sections after it.
// With amounts up to 100 that's about one report in 1,500, so these are fixed samples.
test "in sample reports, true hints are overruled just where a detail equals loose sections" {
  set_time_limit(120s)
  style = Style { ..styles(true)[each(2, 3)], has_grand_total: false }
  for seed in 0..1000 {
    report = generate(style, seed)
    found = search_at_low_breadth(report)
    expect is_overruled(report, found) == has_chance_total(report)
    expect_best_in_each_stretch(report, found)
  }
}

// A limited search doesn't promise this of every report, so these are fixed samples.
test "without hints, the rows that are misread in sample reports are uncertain" {
  report = generate(styles(false)[each(0..5)], each(0..10))
  found = search_at_low_breadth(report)
  expect misread_rows(report, found).all(row => found.is_uncertain(row))
}

// A section of one row could have its total on either side, unless the side is given.
fn expect_whole_nesting(style: Style, seed: Int, is_exhaustive: Bool) {
  report = generate(style, seed)
  for side in [style.side, Side.either] {
    found = subtotals.recover(report.rows, Options { side })
    expect found.is_exhaustive == is_exhaustive and found.forest.roots.size == 1
    expect found.details.sum(row => report.rows[row].amount)
      == report.rows[found.forest.roots[0]].amount
    expect misread_rows(report, found).all(row => side == :either and found.is_uncertain(row))
  }
}

test "without hints, the details of reports with several levels add up to the grand total" {
  style = Style {
    fanouts: each([2, 2, 2], [3, 3, 3], [2, 2, 2, 2]),
    side: each(Side.below, Side.above),
  }

  for seed in 0..200 { expect_whole_nesting(style, seed, is_exhaustive: true) }
}

// Chance sums may be nested in place of the true ones, but the column still has to add up.
test "without hints, the details add up to the grand total, however small the amounts" (seed: Int) {
  for side in Side.all {
    for largest_amount in [3, 10, 30] {
      report = generate(Style { fanouts: [6, 2], side, largest_amount }, seed)
      found = subtotals.recover(report.rows)
      expect found.is_exhaustive
      expect found.details.sum(row => report.rows[row].amount)
        == report.rows.map(row => row.amount).max()
    }
  }
}

test "a limited search finds the whole nesting of long reports without hints" {
  style = Style {
    fanouts: each([6, 8, 3], [30, 2, 3], [4, 4, 4, 3]),
    side: each(Side.below, Side.above),
  }

  for seed in 0..5 { expect_whole_nesting(style, seed, is_exhaustive: false) }
}

test "a search that leaves sums out says so" {
  rows = generate(Style { fanouts: [8, 3] }, 1).rows
  expect not subtotals.recover(rows, Options { breadth: 4 }).is_exhaustive
  expect subtotals.recover(rows).is_exhaustive
}

test "the most limited search still finds the total of a list that's full of chance sums" {
  items = List.filled_by(60, at => at % 3 + 1)
  found = subtotals.recover(rows_of([1000, 5000, 6000] + items + [120]), Options { breadth: 1 })
  expect not found.is_exhaustive
  expect found.forest.roots == [2, 63] and found.details.size == 62
}

test "the most limited search still tries the reading that the hints give" {
  // The second section's details have chance sums, and a real subtotal among them.
  amounts = [70_000, 800_000, 870_000, 1, 2, 3, 10, 20, 30, 100, 200, 300, 4000, 5000, 9000, 9666]
  var rows = rows_of(amounts)
  for total in [2, 14, 15] { rows[total].label = "Total" }
  found = subtotals.recover(rows, Options { breadth: 1 })
  expect not found.is_exhaustive
  expect found.forest.roots == [2, 15] and found.details.size == 13
}
