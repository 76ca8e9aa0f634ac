// A search that can't try every reading must still not lose a report's grand total.
import random
import subtotals { Mark, Options, Row, Side }
import ./helpers { layered_style, rows_of }
import ./reports { Style }
import ./samples { draws, subtracting }

fn expect_one_tree(rows: [Row], options: Options, root: Int, total: Int) {
  found = subtotals.recover(rows, options)
  expect found.forest.signed_total() == total
  expect found.forest.roots == [root] and found.conflicts.is_empty()
}

// The grand total comes first, and each section's total is above its four items.
fn headed_report(sections: Size) -> List<Row> {
  items = draws(4 * sections).map(draw => 1 + draw % 1_000_000)
  var amounts: List<Int> = [items.sum()]
  for section in items.chunks(4) { amounts += [section.sum()] + section }
  rows_of(amounts)
}

test "with differences, a report with totals above ties with its reading upside down" {
  rows = headed_report(12)
  expect rows[..6] == rows_of([24447236, 1769592, 48272, 605795, 394887, 720638])
  found = subtotals.recover(rows, subtracting)
  expect found.forest.roots.size == 1 and [0, 56, 60].all(row => found.is_uncertain(row))

  longer = subtotals.recover(headed_report(30), subtracting)
  expect longer.forest.rows[0].amount == 60_649_497 and longer.forest.roots.size == 1
  expect longer.forest.roots == [0] or longer.is_uncertain(0)
}

test "with differences, marking a grand total above its rows gives it all of them" {
  var rows = headed_report(12)
  rows[0].mark = :subtotal
  expect_one_tree(rows, subtracting, 0, 24_447_236)
}

fn expect_differences_keep_the_tree(rows: [Row], options: Options) {
  [root] = subtotals.recover(rows, options).forest.roots else return
  var marked = copy rows
  marked[root].mark = :subtotal
  for given in [copy rows, marked] {
    found = subtotals.recover(given, Options { ..options, allows_differences: true })
    if found.is_cut_short { continue }

    expect found.forest.roots.size == 1
    expect found.forest.roots == [root] or found.is_uncertain(root)
  }
}

test "a table that's one tree stays one with differences, and its root is kept or uncertain" (
  seed: Int,
) {
  set_time_limit(120s)
  var rng = random.new(seed)
  short = Style { ..layered_style(edit rng), has_hints: false, has_grand_total: true }
  shapes: List<List<Int>> = [[14, 2], [4, 4, 2]]
  long = Style { ..short, fanouts: shapes[rng.below(2)], largest_amount: 1_000_000 }
  for style in [short, long] {
    // One row may be out by the allowance.
    var rows = reports.generate(style, seed).rows
    allowance = rng.below(2)
    rows[rng.below(rows.size)].amount += allowance
    options = Options { allowance, side: if rng.chance(0.3) { style.side } else { Side.either } }
    expect_differences_keep_the_tree(rows, options)
    expect_differences_keep_the_tree(rows, Options { ..options, breadth: rng.between(1, 8) })
  }
}

// Each nine items are followed by their total, and the last section by the grand total.
fn report_of(items: [Int]) -> List<Row> {
  var amounts = List<Int>()
  for section in items.chunks(9) { amounts += section + [section.sum()] }
  rows_of(amounts + [items.sum()])
}

test "a report of repeated or round amounts is one tree, with its grand total marked or not" {
  set_time_limit(120s)
  prices = draws(900).map(draw => [999, 1999, 4999][draw % 3])
  round = draws(360).map(draw => 500 * (1 + draw % 10))
  expect prices[..4] == [1999, 999, 999, 1999] and round[..4] == [1000, 2500, 3500, 4000]

  options = Options { side: each(Side.either, Side.below) }
  mark = each<Mark?>(none, :subtotal)
  for (items, root, total) in [(prices, 1000, 2_329_100), (round, 400, 1_004_000)] {
    var rows = report_of(items)
    rows[root].mark = mark
    expect_one_tree(rows, options, root, total)
  }
}

// A limited search doesn't promise this of every such report, so these are fixed samples.
test "sample reports of repeated amounts are one tree, though their items are at uneven levels" {
  set_time_limit(120s)
  prices = reports.price_lists[each(0..reports.price_lists.size)]
  style = Style { fanouts: [5, 10, 4], early_detail_share: 0.2, prices, fewest_items: each(1, 2) }
  report = reports.generate(style, each(0..4))
  root = report.rows.size - 1
  expect_one_tree(report.rows, Options {}, root, report.rows[root].amount)
}

// Each five items are followed by their total, and then by an item that's in no section.
test "a report of refunds at uneven levels is one tree" {
  set_time_limit(120s)
  items = draws(240).map(draw => [-999, -1999, -4999][draw % 3])
  var amounts = List<Int>()
  for six in items.chunks(6) { amounts += six[..5] + [six[..5].sum(), six[5]] }
  expect amounts[..7] == [-1999, -999, -999, -1999, -1999, -7995, -4999]

  found = subtotals.recover(rows_of(amounts + [items.sum()]))
  expect found.forest.roots == [280] and found.forest.signed_total() == -647_760
  expect found.conflicts.is_empty() and not found.is_exhaustive and not found.is_cut_short
}
