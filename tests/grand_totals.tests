// A search that can't try every reading must still not lose a report's grand total.
import subtotals { Options, Row }
import ./helpers { rows_of }
import ./samples { draws }

const subtracting = Options { allows_differences: true }

fn expect_one_tree(rows: [Row], options: Options, root: Int, total: Int) {
  found = subtotals.recover(rows, options)
  expect found.forest.signed_total() == total
  expect found.forest.roots == [root] and found.conflicts.is_empty()
}

// The grand total comes first, and each section's total is above its four items.
fn headed_report(sections: Size) -> List<Row> {
  items = draws(4 * sections).map(draw => 1 + draw % 1_000_000)
  var amounts: List<Int> = [items.sum()]
  for section in items.chunks(4) { amounts += [section.sum()] + section }
  rows_of(amounts)
}

test "with differences, a report with totals above ties with its reading upside down" {
  rows = headed_report(12)
  expect rows[..6] == rows_of([24447236, 1769592, 48272, 605795, 394887, 720638])
  found = subtotals.recover(rows, subtracting)
  expect found.forest.roots.size == 1 and [0, 56, 60].all(row => found.is_uncertain(row))

  longer = subtotals.recover(headed_report(30), subtracting)
  expect longer.forest.rows[0].amount == 60_649_497 and longer.forest.roots.size == 1
  expect longer.forest.roots == [0] or longer.is_uncertain(0)
}

test "with differences, marking a grand total above its rows gives it all of them" {
  var rows = headed_report(12)
  rows[0].mark = :subtotal
  expect_one_tree(rows, subtracting, 0, 24_447_236)
}
