// A search that can't try every reading must still not lose a report's grand total.
import random
import subtotals { Options, Row, Side }
import ./helpers { layered_style, rows_of }
import ./reports { Style }
import ./samples { draws }

const subtracting = Options { allows_differences: true }

fn expect_one_tree(rows: [Row], options: Options, root: Int, total: Int) {
  found = subtotals.recover(rows, options)
  expect found.forest.signed_total() == total
  expect found.forest.roots == [root] and found.conflicts.is_empty()
}

// The grand total comes first, and each section's total is above its four items.
fn headed_report(sections: Size) -> List<Row> {
  items = draws(4 * sections).map(draw => 1 + draw % 1_000_000)
  var amounts: List<Int> = [items.sum()]
  for section in items.chunks(4) { amounts += [section.sum()] + section }
  rows_of(amounts)
}

test "with differences, a report with totals above ties with its reading upside down" {
  rows = headed_report(12)
  expect rows[..6] == rows_of([24447236, 1769592, 48272, 605795, 394887, 720638])
  found = subtotals.recover(rows, subtracting)
  expect found.forest.roots.size == 1 and [0, 56, 60].all(row => found.is_uncertain(row))

  longer = subtotals.recover(headed_report(30), subtracting)
  expect longer.forest.rows[0].amount == 60_649_497 and longer.forest.roots.size == 1
  expect longer.forest.roots == [0] or longer.is_uncertain(0)
}

test "with differences, marking a grand total above its rows gives it all of them" {
  var rows = headed_report(12)
  rows[0].mark = :subtotal
  expect_one_tree(rows, subtracting, 0, 24_447_236)
}

fn expect_differences_keep_the_tree(rows: [Row], options: Options) {
  [root] = subtotals.recover(rows, options).forest.roots else return
  var marked = copy rows
  marked[root].mark = :subtotal
  for given in [copy rows, marked] {
    found = subtotals.recover(given, Options { ..options, allows_differences: true })
    if found.is_cut_short { continue }

    expect found.forest.roots.size == 1
    expect found.forest.roots == [root] or found.is_uncertain(root)
  }
}

test "a table that's one tree stays one with differences, and its root is kept or uncertain" (
  seed: Int,
) {
  set_time_limit(120s)
  var rng = random.new(seed)
  short = Style { ..layered_style(edit rng), has_hints: false, has_grand_total: true }
  shapes: List<List<Int>> = [[14, 2], [4, 4, 2]]
  long = Style { ..short, fanouts: shapes[rng.below(2)], largest_amount: 1_000_000 }
  for style in [short, long] {
    // One row may be out by the allowance.
    var rows = reports.generate(style, seed).rows
    allowance = rng.below(2)
    rows[rng.below(rows.size)].amount += allowance
    options = Options { allowance, side: if rng.chance(0.3) { style.side } else { Side.either } }
    expect_differences_keep_the_tree(rows, options)
    expect_differences_keep_the_tree(rows, Options { ..options, breadth: rng.between(1, 8) })
  }
}
