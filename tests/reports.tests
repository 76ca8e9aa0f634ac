import subtotals { Options, Side }
import ./helpers { rows_of, totals_several }

// The rows whose subtrees aren't the size that the report gave them.
fn misread_rows(report: Report, found: subtotals.Recovery) -> List<Int> {
  var rows = List<Int>()
  for row, node in found.forest.nodes {
    if node.end - node.start != report.spans[row] { rows.push(row) }
  }

  rows
}

// These have too many readings to try them all at a breadth of 32.
fn styles(has_hints: Bool) -> List<Style> {
  plain = Style { fanouts: [15, 3], has_hints }
  [
    plain,
    Style { ..plain, side: :above },
    Style { ..plain, largest_amount: 100 },
    Style { ..plain, negative_share: 0.5, largest_amount: 100_000 },
    Style { ..plain, fanouts: [3, 6, 3], negative_share: 0.1, zero_share: 0.1 },
  ]
}

// Returns whether a sum overruled the hints. If none did, the report must come back exactly.
fn is_overruled(report: Report) -> Bool {
  found = subtotals.recover(report.rows, Options { breadth: 32 })
  if found.conflicts.any(conflict => conflict.kind == :against_hints) { return true }

  expect misread_rows(report, found).is_empty()
  expect found.ties.is_empty() and found.conflicts.is_empty()
  false
}

test "a report with true hints is recovered exactly, and with no doubts" (
  seed: Int,
  has_grand_total: Bool,
) {
  for style in styles(true) {
    // With small amounts, a row can equal several loose sections by chance, as in the next test.
    may_be_overruled = not has_grand_total and style.largest_amount <= 100_000
    expect not is_overruled(generate(Style { ..style, has_grand_total }, seed)) or may_be_overruled
  }
}

// Whether a section begins with a row that equals the last few sections.
fn has_chance_total(report: Report) -> Bool {
  var sections = List<Int>()
  for at, row in report.rows[..report.rows.size - 1] {
    if row.depth != 1 { continue }
    sections.insert(0, row.amount)
    if totals_several(report.rows[at + 1].amount, sections, 0) { return true }
  }

  false
}

// Rarer chance sums of subtotals can do it too, such as a total that equals the sections after it.
// With amounts up to 100 that's about one report in 1,500, so these are fixed samples.
test "in sample reports, true hints are overruled just where a detail equals loose sections" {
  set_time_limit(120s)
  style = Style { ..styles(true)[each(2, 3)], has_grand_total: false }
  for seed in 0..1000 {
    report = generate(style, seed)
    expect is_overruled(report) == has_chance_total(report)
  }
}

// A narrow search doesn't promise this of every report, so these are fixed samples.
test "without hints, the rows that are misread in sample reports are marked as uncertain" {
  report = generate(styles(false)[each(0..5)], each(0..10))
  found = subtotals.recover(report.rows, Options { breadth: 32 })
  expect misread_rows(report, found).all(row => found.is_uncertain(row))
}

// A section of one row could have its total on either side, unless the side is given.
fn expect_whole_nesting(style: Style, seed: Int, is_exhaustive: Bool) {
  report = generate(style, seed)
  for side in [style.side, Side.either] {
    found = subtotals.recover(report.rows, Options { side })
    expect found.is_exhaustive == is_exhaustive and found.forest.roots.size == 1
    expect found.details.sum(row => report.rows[row].amount)
      == report.rows[found.forest.roots[0]].amount
    expect misread_rows(report, found).all(row => side == :either and found.is_uncertain(row))
  }
}

test "without hints, the details of reports with several levels add up to the grand total" {
  style = Style {
    fanouts: each([2, 2, 2], [3, 3, 3], [2, 2, 2, 2]),
    side: each(Side.below, Side.above),
  }

  for seed in 0..200 { expect_whole_nesting(style, seed, is_exhaustive: true) }
}

test "a limited search finds the whole nesting of long reports without hints" {
  style = Style {
    fanouts: each([6, 8, 3], [30, 2, 3], [4, 4, 4, 3]),
    side: each(Side.below, Side.above),
  }

  for seed in 0..5 { expect_whole_nesting(style, seed, is_exhaustive: false) }
}

test "a search that leaves sums out says so" {
  rows = generate(Style { fanouts: [8, 3] }, 1).rows
  expect not subtotals.recover(rows, Options { breadth: 4 }).is_exhaustive
  expect subtotals.recover(rows).is_exhaustive
}

test "the narrowest search still finds the total of a list that's full of chance sums" {
  items = List.filled_by(60, at => at % 3 + 1)
  found = subtotals.recover(rows_of([1000, 5000, 6000] + items + [120]), Options { breadth: 1 })
  expect not found.is_exhaustive
  expect found.forest.roots == [2, 63] and found.details.size == 62
}

test "the narrowest search still tries the reading that the hints give" {
  // The second section's details have chance sums, and a real subtotal among them.
  amounts = [70_000, 800_000, 870_000, 1, 2, 3, 10, 20, 30, 100, 200, 300, 4000, 5000, 9000, 9666]
  var rows = rows_of(amounts)
  for total in [2, 14, 15] { rows[total].label = "Total" }
  found = subtotals.recover(rows, Options { breadth: 1 })
  expect not found.is_exhaustive
  expect found.forest.roots == [2, 15] and found.details.size == 13
}
