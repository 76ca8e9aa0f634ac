import subtotals { Options, Placement, Tie }
import ./helpers { rows_of, sketch }

fn uncertain_rows(amounts: [Int], allowance: subtotals.Allowance = 0) -> List<Int> {
  subtotals.recover(rows_of(amounts), Options { allowance }).ties.map(tie => tie.row)
}

test "a table with one best reading has no ties" {
  expect uncertain_rows([1, 2, 3, 40, 50, 90, 93]).is_empty()
  expect uncertain_rows([1, 2, 3, 4, 10]).is_empty()
}

test "a zero between two sections could be in the second, or directly under the grand total" {
  found = subtotals.recover(rows_of([1, 2, 3, 0, 40, 50, 90, 93]))
  expect found.forest.nodes[3].parent == 7
  expect found.ties == [
    Tie { row: 3, other: Placement { parent: 6, start: 3, end: 4 } },
    Tie { row: 6, other: Placement { parent: 7, start: 3, end: 7 } },
  ]

  expect found.is_uncertain(3) and not found.is_uncertain(4) and not found.is_uncertain(7)
}

test "a row that totals both the rows above and the rows below makes them all uncertain" {
  expect uncertain_rows([1, 9, 10, 4, 6, 77]) == [0, 1, 2, 3, 4]
}

test "saying which side the totals are on rules the other readings out" {
  rows = rows_of([1, 9, 10, 4, 6])
  below = subtotals.recover(rows, Options { side: :below })
  above = subtotals.recover(rows, Options { side: :above })
  expect sketch(below.forest) == "[1 9]=10 4 6" and below.ties.is_empty()
  expect sketch(above.forest) == "1 9 10=[4 6]" and above.ties.is_empty()
}

test "one of two equal neighbors might be the other's subtotal" {
  expect uncertain_rows([8, 500, 500, 70]) == [1, 2]
}

test "of tied readings, the one that's returned has the most subtotals that aren't zero" {
  canceling = subtotals.recover(rows_of([3, 40, 60, 100, -75, -25, -100, 4, 7]))
  expect sketch(canceling.forest) == "[3 [40 60]=100 [-75 -25]=-100 4]=7"
  expect canceling.is_uncertain(2)
  expect sketch(subtotals.recover(rows_of([7, 0, 0, 8, 15])).forest) == "[7 0 0 8]=15"
}

test "a closer fit is no better, within the allowance" {
  expect uncertain_rows([20, 80, 100, 40, 61], 0).is_empty()
  expect uncertain_rows([20, 80, 100, 40, 61], 1) == [0, 1, 2, 3, 4]
}

test "a tie goes to one tree that ends in a grand total" {
  found = subtotals.recover(rows_of([2, 7, 9, 18, 8, 7, 15, 4, 4, 4, 12, 45]))
  expect found.forest.roots == [11] and found.forest.nodes[11].children == [3, 6, 10]
  expect found.details == [0, 1, 2, 4, 5, 7, 8, 9]
  expect found.ties.map(tie => tie.row) == [0, 1, 2, 3, 11]
  expect found.is_exhaustive and not found.is_cut_short
}

test "a tie goes to one tree that begins with a grand total" {
  found = subtotals.recover(rows_of([41, 27, 9, 9, 9, 14, 7, 1, 6]))
  expect found.forest.roots == [0] and found.forest.nodes[0].children == [1, 5]
  expect found.details == [2, 3, 4, 6, 7, 8]
  expect found.ties.map(tie => tie.row) == [0, 5, 6, 7, 8]
  expect found.is_exhaustive and not found.is_cut_short
}

test "a table can be given a grand total by chance, unless its labels settle the tie" {
  var rows = rows_of([2, 2, 4, 8, 7, 15])
  plain = subtotals.recover(rows)
  expect sketch(plain.forest) == "[[2 2 4]=8 7]=15"
  expect plain.ties.map(tie => tie.row) == [0, 1, 2, 3, 5]

  for row in 0..rows.size {
    rows[row].label = if row == 2 or row == 5 { "Total" } else { "Item" }
  }

  labeled = subtotals.recover(rows)
  expect labeled.forest.roots == [2, 5] and labeled.ties.is_empty()
  expect plain.is_exhaustive and labeled.is_exhaustive
  expect not plain.is_cut_short and not labeled.is_cut_short
}

test "a tie doesn't go to one tree that explains nothing" {
  found = subtotals.recover(rows_of([5, 5]))
  expect found.details == [0, 1] and found.ties.map(tie => tie.row) == [0, 1]
  expect found.is_exhaustive and not found.is_cut_short
}
