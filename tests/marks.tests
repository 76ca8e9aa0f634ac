import random
import subtotals { Conflict, Mark, Options, Placement, Row, Tie }
import ./helpers { hinted_rows, layered_style, outcome, rows_of, with_labels }
import ./reports { Report, Style }
import ./samples { subtracting }

fn marked(take rows: List<Row>, row: Int, mark: Mark) -> List<Row> {
  rows[row].mark = mark
  rows
}

test "marking an item as a detail corrects a chance sum that overruled the labels" {
  var rows = hinted_rows([600, 600, 300, 700, 1000, 500, 100, 2600, 3200], [1, 4, 8])
  expect outcome(rows) == "[[600]=600 [300 700 1000 500 100]=2600]=3200 !4 !7"
  expect subtotals.recover(rows).forest.signed_total() == 3200

  rows[7].mark = :detail
  expect outcome(rows) == "[600]=600 [300 700]=1000 [500 100 2600]=3200"
  expect subtotals.recover(rows).forest.signed_total() == 4800
}

test "a true mark can bring out a chance sum, which is reported until it's marked too" {
  below = Options { side: :below }
  var rows = hinted_rows([100, 200, 300, 300, 300, 600], [2, 5])
  expect outcome(rows, below) == "[100 200]=300 [300 300]=600"

  rows[3].mark = :detail
  expect outcome(rows, below) == "[[100 200]=300 [300]=300]=600 !4"
  expect subtotals.recover(rows, below).conflicts == [Conflict { row: 4, kind: :against_hints }]

  rows[4].mark = :detail
  expect outcome(rows, below) == "[100 200]=300 [300 300]=600"
  expect subtotals.recover(rows, below).forest.signed_total() == 900
}

test "an item that looks like the heading of a lone section is taken for one, unless it's marked" {
  var rows = [
    Row { label: "Rent", amount: 70, depth: 1 },
    Row { label: "Flights", amount: 30, depth: 2 },
    Row { label: "Hotels", amount: 40, depth: 2 },
    Row { label: "Total", amount: 70, depth: 0 },
  ]

  expect outcome(rows) == "[70=[30 40]]=70"
  expect subtotals.recover(rows).forest.signed_total() == 70

  rows[0].mark = :detail
  expect outcome(rows) == "70 [30 40]=70"
  expect subtotals.recover(rows).forest.signed_total() == 140
}

test "marking a row as a detail settles a tie" {
  expect outcome(marked(rows_of([2, 2, 4, 8, 7, 15]), 3, :detail)) == "[2 2]=4 [8 7]=15"
}

test "a row that's marked as a detail is no section of a subtotal of subtotals" {
  rows = rows_of([11, 23, 34, 47, 58, 105, 139])
  expect outcome(marked(rows, 2, :detail)) == "11 23 [34 [47 58]=105]=139"
  expect outcome(marked(rows, 2, :subtotal)) == "[[11 23]=34 [47 58]=105]=139"
}

test "a row that's marked as a detail is neither a sum nor a difference" {
  rows = rows_of([100, 60, 40])
  expect outcome(marked(rows, 0, :detail), subtracting) == "[100 less 60]=40"
  expect outcome(marked(rows, 2, :detail), subtracting) == "100=[60 40]"
}

test "a row that's marked as a detail is no conflict, whatever its label or depth" {
  rows = with_labels([("Total Care plan", 80), ("Phone", 45), ("Total", 125)])
  expect outcome(rows) == "[80 45]=125 !0"
  expect outcome(marked(rows, 0, :detail)) == "[80 45]=125"

  indented = [subtotals.indented_row("Rent", 80), subtotals.indented_row("  Phone", 45)]
  expect outcome(indented) == "80 45 !0"
  expect outcome(marked(copy indented[..], 0, :detail)) == "80 45"
}

test "the label of a row that's marked as a detail still counts for other rows" {
  rows = with_labels([("Total Care plan", 80), ("Phone", 45), ("Bill", 125)])
  expect outcome(marked(rows, 0, :detail)) == "[80 45]=125 !2"

  rivals: List<Row> = [
    subtotals.indented_row("Total Care plan", 70),
    subtotals.indented_row("  Flights", 70),
    subtotals.indented_row("Travel", 70),
  ]

  expect outcome(marked(rivals, 0, :detail)) == "70 [70]=70 !2"
}

test "a row that's marked as a subtotal comes ahead of a sum that explains more" {
  rows = rows_of([5, 3, 2, 10])
  expect outcome(rows) == "[5 3 2]=10"
  expect outcome(marked(rows, 0, :subtotal)) == "5=[3 2] 10"
}

test "one child is enough for a row that's marked as a subtotal" {
  rows = rows_of([500, 500])
  expect outcome(marked(rows, 1, :subtotal)) == "[500]=500"
  expect outcome(marked(rows, 0, :subtotal)) == "500=[500]"
}

test "marking a row as a subtotal settles a tie between a sum and a difference" {
  rows = rows_of([100, 60, 40])
  expect outcome(marked(rows, 0, :subtotal), subtracting) == "100=[60 40]"
  expect outcome(marked(rows, 2, :subtotal), subtracting) == "[100 less 60]=40"
}

test "marked rows can still be uncertain about their signs" {
  rows = marked(marked(marked(rows_of([900, 40, 40, 900]), 1, :detail), 2, :detail), 3, :subtotal)
  options = Options { ..subtracting, side: :below }
  expect outcome(rows, options) == "[900 40 less 40]=900?"
  expect subtotals.recover(rows, options).ties == [
    Tie { row: 1, other: Placement { parent: 3, start: 1, end: 2, is_subtracted: true } },
    Tie { row: 2, other: Placement { parent: 3, start: 2, end: 3, is_subtracted: false } },
  ]
}

test "a subtotal that's marked as one is no conflict, whatever its label" {
  rows = with_labels([("Net sales", 100), ("Cost", 60), ("EBITDA", 40)])
  options = Options { ..subtracting, side: :below }
  expect outcome(rows, options) == "[100 less 60]=40 !2"
  expect outcome(marked(rows, 2, :subtotal), options) == "[100 less 60]=40"
}

test "no mark makes a subtotal of a row that doesn't add up, and that row is reported" {
  rows = marked(rows_of([10, 20, 31]), 2, :subtotal)
  expect outcome(rows) == "10 20 31 !2"
  expect subtotals.recover(rows).conflicts == [Conflict { row: 2, kind: :no_sum }]
  expect outcome(marked(rows_of([0]), 0, :subtotal)) == "0 !0"
}

test "where marks clash, the other rules choose, and the one that loses is reported" {
  expect outcome(marked(marked(rows_of([5, 5]), 0, :subtotal), 1, :subtotal)) == "[5]=5? !0"
  rows = marked(marked(rows_of([5, 3, 2, 10]), 0, :subtotal), 3, :subtotal)
  expect outcome(rows) == "[5 3 2]=10 !0"
}

test "checking each conflict against a labeled report and marking it ends in the true details" (
  seed: Int,
) {
  set_time_limit(120s)
  var rng = random.new(seed)
  for _ in 0..20 {
    // Chance sums overrule the labels most often where the amounts are tiny.
    style = Style { ..layered_style(edit rng), has_grand_total: rng.chance(0.2), largest_amount: 3 }
    report = reports.generate(style, rng.below(1 << 60))
    if report.details().size < report.rows.size { expect_correctable(report) }
  }
}

fn expect_correctable(report: Report) {
  truth = report.marked_rows()
  var rows = copy report.rows, found = subtotals.recover(report.rows)
  while found.conflicts.first() is some(conflict) {
    expect rows[conflict.row].mark is none
    rows[conflict.row].mark = truth[conflict.row].mark
    found = subtotals.recover(rows)
  }

  expect found.details == report.details()
}
