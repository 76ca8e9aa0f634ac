import subtotals { Options, Placement, Tie }
import ./helpers { outcome, rows_of, sketch, with_labels }
import ./samples { subtracting }

const below = Options { ..subtracting, side: :below }

test "a difference below its rows ties with a total above them, unless the side is set" {
  rows = rows_of([100, 60, 40])
  expect sketch(subtotals.recover(rows, subtracting).forest) == "[100 less 60]=40"
  expect subtotals.recover(rows, subtracting).ties.map(tie => tie.row) == [0, 1, 2]
  expect outcome(rows, below) == "[100 less 60]=40"
  expect outcome(rows, Options { ..subtracting, side: :above }) == "100=[60 40]"
}

test "nothing is subtracted unless differences are allowed" {
  expect sketch(subtotals.recover(rows_of([100, 60, 40])).forest) == "100=[60 40]"
  expect subtotals.recover(rows_of([100, 60, 40]), Options { side: :below }).details == [0, 1, 2]
}

test "a difference may subtract another, whose own costs then count as plus" {
  found = subtotals.recover(rows_of([9000, 700, 150, 550, 8450]), below)
  expect sketch(found.forest) == "[9000 less [700 less 150]=550]=8450"
  expect found.details.map(row => found.forest.nodes[row].sign) == [:plus, :minus, :plus]
  expect found.forest.signed_total() == 8450
}

test "the first child may have any number subtracted from it, but never a zero" {
  expect outcome(rows_of([90000, 1013, 2207, 0, 4421, 8849, 17713, 55797]), below)
    == "[90000 less 1013 less 2207 0 less 4421 less 8849 less 17713]=55797"
}

test "children whose plain sum matches are never a difference" {
  expect outcome(rows_of([900, 40, -40, 900]), below) == "[900 40 -40]=900"
  expect outcome(rows_of([900, 1, 900]), Options { ..below, allowance: 1 }) == "[900 1]=900"
}

test "a difference of subtotals is kept whole" {
  found = subtotals.recover(rows_of([110, 530, 640, 15, 27, 42, 598, 9000, 9598]), below)
  expect sketch(found.forest) == "[[[110 530]=640 less [15 27]=42]=598 9000]=9598"
  expect found.ties.is_empty()
}

test "differences are exact at the ends of Int" {
  high = Int.max_value()
  low = Int.min_value()
  expect outcome(rows_of([-1, low, high]), below) == "[-1 less {low}]={high}"
  expect outcome(rows_of([low, 1, high]), below) == "{low} 1 {high}"
}

test "a mix adds some of its later children, within the allowance" {
  rows = rows_of([8891, 1066, 156, 172, 9974])
  rounded = Options { ..subtracting, allowance: 1 }
  expect outcome(rows, rounded) == "[8891 1066 less 156 172]=9974"
  expect subtotals.recover(rows, rounded).forest.signed_total() == 9973
  expect outcome(rows, subtracting) == "8891 1066 156 172 9974"
}

test "a tie between signs adds the earlier row, and gives each row's other sign" {
  found = subtotals.recover(rows_of([900, 40, 40, 900]), below)
  expect sketch(found.forest) == "[900 40 less 40]=900"
  expect found.ties == [
    Tie { row: 1, other: Placement { parent: 3, start: 1, end: 2, is_subtracted: true } },
    Tie { row: 2, other: Placement { parent: 3, start: 2, end: 3, is_subtracted: false } },
  ]
}

test "a mix has at most six children, zeros included" {
  with_zero = rows_of([90000, 1013, 2207, 0, 4421, 8849, 17713, 57823])
  expect subtotals.recover(with_zero, below).details.size == 8
  expect outcome(rows_of([90000, 1013, 2207, 4421, 8849, 17713, 57823]), below)
    == "[90000 1013 less 2207 less 4421 less 8849 less 17713]=57823"
}

test "a mix doesn't swallow a section along with its total, even across a zero" {
  expect outcome(rows_of([9000, 110, 0, 230, 340, 9000]), below) == "9000 [110 0 230]=340 9000"
  expect outcome(rows_of([9000, 110, 230, 341, 9000]), Options { ..below, allowance: 1 })
    == "9000 [110 230]=341 9000"
}

test "children may cancel out if they're all of a mix, or if it's no mix" {
  expect outcome(rows_of([700, 20, 310, 410, 0]), below) == "[700 20 less 310 less 410]=0"
  expect outcome(rows_of([700, 20, 0, 310, 410, 0]), below) == "[700 20 0 less 310 less 410]=0"
  expect outcome(rows_of([9000, 110, 230, -340, 7, 8993]), below)
    == "[9000 less 110 less 230 less -340 less 7]=8993"
}

test "a one-row section cancels against its own total, unless that's labeled" {
  labeled =
    with_labels([("Rent", 500), ("Total", 500), ("Flights", 310), ("Hotels", 420), ("Total", 730)])
  expect outcome(labeled, below) == "[500]=500 [310 420]=730"
  expect subtotals.recover(labeled, below).forest.signed_total() == 1230

  plain = rows_of([500, 500, 310, 420, 730])
  expect outcome(plain, below) == "[500 less 500 310 420]=730"
  expect subtotals.recover(plain, below).forest.signed_total() == 730
}
