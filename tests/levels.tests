// A row that totals subtotals must not be left among the details, where it would be counted twice.
import random
import subtotals { Conflict, Forest, Options, Row, Side }
import ./helpers {
  hinted_rows, nested_table, rows_of, signed_table, sketch, totals_several, with_random_hints,
  with_random_marks, with_random_net_hints,
}
import ./model

const sales: List<Int> = [110, 230, 340, 1500, 2700, 4200, 4540, 9000, 13540]

fn expect_sales_nesting(found: subtotals.Recovery) {
  expect found.forest.roots == [8] and found.details == [0, 1, 3, 4, 7]
  expect [2, 5, 6, 8].map(row => found.forest.nodes[row].children)
    == [[0, 1], [3, 4], [2, 5], [6, 7]]
  expect found.ties.is_empty()
}

test "a subtotal of subtotals is found, though only the grand total is labeled as a total" {
  labels = ["Paris", "Lyon", "France", "Berlin", "Munich", "Germany", "Europe", "Asia", "Total"]
  rows = List.filled_by(sales.size, at => Row { label: labels[at], amount: sales[at] })
  expect_sales_nesting(subtotals.recover(rows))
}

test "a subtotal of subtotals is found with no hints" {
  found = subtotals.recover(rows_of(sales))
  expect_sales_nesting(found)
  expect found.conflicts.is_empty()
}

test "a subtotal of subtotals that the hints are against is kept, and reported" {
  depths = [1, 1, 0, 1, 1, 0, 0, 1, 0]
  rows = List.filled_by(sales.size, at => Row { amount: sales[at], depth: depths[at] })
  found = subtotals.recover(rows)
  expect_sales_nesting(found)
  expect found.conflicts.has(Conflict { row: 6, kind: :against_hints })
}

test "a subtotal of subtotals is found above its rows" {
  rows = rows_of([13540, 9000, 4540, 340, 110, 230, 4200, 1500, 2700])
  found = subtotals.recover(rows, Options { side: :above })
  expect sketch(found.forest) == "13540=[9000 4540=[340=[110 230] 4200=[1500 2700]]]"
  expect found.ties.is_empty()
}

test "a subtotal of subtotals gets the allowance" {
  rows = rows_of([110, 230, 341, 1500, 2700, 4200, 4542, 9000, 13541])
  expect_sales_nesting(subtotals.recover(rows, Options { side: :below, allowance: 1 }))
}

test "with no hints, a row that repeats a subtotal is nested over it" {
  found = subtotals.recover(rows_of([110, 230, 340, 340, 9000, 9340]))
  expect sketch(found.forest) == "[[[110 230]=340]=340 9000]=9340"
  expect found.details == [0, 1, 4]
}

test "hints can say that a row which repeats a subtotal is a detail" {
  found = subtotals.recover(hinted_rows([110, 230, 340, 340, 9000, 9340], [2, 5]))
  expect found.forest.roots == [2, 5] and found.details == [0, 1, 3, 4]
  expect found.ties.is_empty()
}

test "hints place the trees that come to zero" {
  found = subtotals.recover(hinted_rows([0, 0, 0, 0, 0, 0, 0, 70, 70], [2, 5, 8]))
  expect sketch(found.forest) == "[0 0]=0 [0 0]=0 [0 70]=70"
  expect found.forest.roots == [2, 5, 8] and found.ties.is_empty()
}

test "with no hints, a row that repeats a subtotal is uncertain" {
  found = subtotals.recover(rows_of([110, 230, 340, 340, 9000, 9340]))
  expect found.ties.map(tie => tie.row) == [2, 3, 5]
}

test "hints decide about a repeat, though it would make its parent a subtotal of subtotals" {
  found = subtotals.recover(hinted_rows([110, 230, 340, 0, 340, 4000, 5000, 9000, 9340], [2, 7, 8]))
  expect sketch(found.forest) == "[110 230]=340 [0 340 [4000 5000]=9000]=9340"
  found_above = subtotals.recover(
    hinted_rows([9340, 9000, 5000, 4000, 340, 0, 340, 230, 110], [0, 1, 6]),
    Options { side: :above },
  )
  expect found_above.forest.roots == [0, 6]
}

test "hints place a zero tree that's beside a subtotal of subtotals" {
  amounts = [0, 0, 0] + sales
  depths = [1, 1, 0, 3, 3, 2, 3, 3, 2, 1, 1, 0]
  found =
    subtotals.recover(List.filled_by(12, at => Row { amount: amounts[at], depth: depths[at] }))
  expect found.forest.roots == [2, 11] and found.ties.is_empty()
}

test "rows that cancel out don't part a subtotal of subtotals from its trees" {
  between = each<List<Int>>([0], [0, 0, 0], [75, -75, 0], [30, 45, 75, -50, -25, -75])
  var rows = rows_of(sales[..6] + between + sales[6..])
  rows[rows.size - 1].label = "Total"
  expect subtotals.recover(rows).forest.roots == [rows.size - 1]
}

test "a subtotal of subtotals isn't taken for the total of a row that repeats it" {
  found = subtotals.recover(rows_of(sales[..7] + sales[6..]))
  expect found.details == [0, 1, 3, 4, 8] and not found.is_uncertain(2)
}

test "a chance sum of details doesn't overrule hints that explain as many rows" {
  expect sketch(subtotals.recover(hinted_rows([500, 500, 1000, 300, 1300], [1, 4])).forest)
    == "[500]=500 [1000 300]=1300"
  expect sketch(subtotals.recover(hinted_rows([500, -500, 0, 70, 30, 100], [5])).forest)
    == "[500 -500 0 70 30]=100"
}

test "equal neighbors aren't nested for lying in a subtotal of subtotals that loses to another sum" {
  rows = rows_of([5, 5, 3, 2, 2, 2, 2, -1, -1, 3, 4, 5, 5, 5, 5, 5, 5, 5])
  forest = subtotals.recover(rows, Options { side: :below }).forest
  expect forest.roots == [0, 1, 2, 3, 4, 5, 6, 17]
}

// The roots on each side of a row that it may total, nearest first, if they begin right beside it.
fn loose_neighbors(forest: Forest, row: Int, side: Side) -> List<List<Int>> {
  before = forest.roots.filter(root => forest.nodes[root].end <= row).reversed()
  after = forest.roots.filter(root => forest.nodes[root].start > row)
  var sides = List<List<Int>>()
  if side != :above and before.any(root => forest.nodes[root].end == row) { sides.push(before) }
  if side != :below and after.any(root => forest.nodes[root].start == row + 1) { sides.push(after) }
  sides
}

test "no detail is the sum of several loose trees beside it, whatever the hints" (seed: Int) {
  var rng = random.new(seed)
  for _ in 0..10 {
    plain = nested_table(rng.between(6, 18), edit rng)
    allowance = rng.below(4) / 3
    for rows in [plain, with_random_hints(plain, edit rng)] {
      for side in Side.all {
        found = subtotals.recover(rows, Options { side, allowance })
        expect found.is_exhaustive
        for row in found.details {
          for roots in loose_neighbors(found.forest, row, side) {
            amounts = roots.map(root => rows[root].amount)
            expect not totals_several(rows[row].amount, amounts, allowance)
          }
        }
      }
    }
  }
}

test "no detail is the sum of several loose trees beside it, unless it's marked as a detail" (
  seed: Int,
) {
  var rng = random.new(seed)
  for _ in 0..10 {
    rows = with_random_marks(nested_table(rng.between(6, 18), edit rng), edit rng)
    side = Side.all[rng.below(3)]
    found = subtotals.recover(with_random_hints(rows, edit rng), Options { side })
    expect found.is_exhaustive
    for row in found.details.filter(detail => rows[detail].mark != :detail) {
      for roots in loose_neighbors(found.forest, row, side) {
        expect not totals_several(rows[row].amount, roots.map(root => rows[root].amount), 0)
      }
    }
  }
}

test "no detail is a difference of several loose trees above it, whatever the hints" (seed: Int) {
  set_time_limit(120s)
  var rng = random.new(seed)
  plain = signed_table(rng.between(6, 14), edit rng)
  options = Options { allowance: rng.below(4) / 3, allows_differences: true }
  for rows in [plain, with_random_net_hints(plain, edit rng)] {
    for side in [Side.below, Side.either] {
      found = subtotals.recover(rows, Options { ..options, side })
      expect found.is_exhaustive
      for row in found.details {
        for roots in loose_neighbors(found.forest, row, :below) {
          for count in 2..=roots.size {
            amounts = roots[..count].reversed().map(root => rows[root].amount)
            expect amounts.count(amount => amount != 0) < 2
              or model.differences(amounts, rows[row].amount, options.allowance).is_empty()
          }
        }
      }
    }
  }
}

test "with no hints, no detail repeats a loose subtotal beside it" (seed: Int) {
  var rng = random.new(seed)
  for _ in 0..10 {
    rows = nested_table(rng.between(6, 18), edit rng)
    for side in Side.all {
      forest = subtotals.recover(rows, Options { side }).forest
      for row in forest.details().filter(detail => rows[detail].amount != 0) {
        for roots in loose_neighbors(forest, row, side) {
          expect not forest.nodes[roots[0]].is_subtotal()
            or rows[roots[0]].amount != rows[row].amount
        }
      }
    }
  }
}

test "a zero is never left loose beside the children of a sum, whatever the hints" (seed: Int) {
  var rng = random.new(seed)
  rows = with_random_hints(nested_table(rng.between(6, 18), edit rng), edit rng)
  forest = subtotals.recover(rows).forest
  for root in forest.roots.filter(row => forest.nodes[row].is_subtotal()) {
    node = forest.nodes[root]
    beyond = if root == node.start { node.end } else { node.start - 1 }
    if forest.roots.has(beyond) and rows[beyond].amount == 0 {
      expect forest.nodes[beyond].is_subtotal()
    }
  }
}
