import subtotals { Options }
import ./helpers { outcome, rows_of }

test "a table with no sums stays flat" {
  expect outcome(rows_of([])) == ""
  expect outcome(rows_of([7])) == "7"
  expect outcome(rows_of([7, 20, 4])) == "7 20 4"
}

test "totals are found below their rows, above them, or some of each" {
  expect outcome(rows_of([1, 2, 3, 40, 50, 90, 93])) == "[[1 2]=3 [40 50]=90]=93"
  expect outcome(rows_of([93, 3, 1, 2, 90, 40, 50])) == "93=[3=[1 2] 90=[40 50]]"
  expect outcome(rows_of([3, 1, 2, 90, 40, 50, 93])) == "[3=[1 2] 90=[40 50]]=93"
}

test "a subtotal's children may mix details and lower subtotals" {
  expect outcome(rows_of([1, 2, 3, 40, 43, 500, 543])) == "[[[1 2]=3 40]=43 500]=543"
}

test "a chance sum gives way to one that explains more" {
  expect outcome(rows_of([1, 2, 3, 4, 10])) == "[1 2 3 4]=10"
  expect outcome(rows_of([1, 2, 3, 4, 5, 9, 24])) == "[1 2 3 4 5 9]=24"
}

test "amounts may be negative" {
  expect outcome(rows_of([100, -30, 70, -5, -6, -11, 59])) == "[[100 -30]=70 [-5 -6]=-11]=59"
}

test "equal neighbors are nested only if a real sum needs it" {
  expect outcome(rows_of([500, 500, 500])) == "500 500 500?"
  expect outcome(rows_of([500, 500, 1000])) == "[500 500]=1000"
  expect outcome(rows_of([500, 500, 1, 2, 3, 503])) == "[[500]=500 [1 2]=3]=503?"
  expect outcome(rows_of([1, 2, 3, 3])) == "[[1 2]=3]=3"
}

test "each subtotal gets the whole allowance, against its children as they're printed" {
  expect outcome(rows_of([33, 34, 35, 100]), Options { allowance: 1 }) == "33 34 35 100?"
  expect outcome(rows_of([33, 34, 35, 100]), Options { allowance: 2 }) == "[33 34 35]=100"
  expect outcome(rows_of([10, 20, 31, 400, 500, 901, 933]), Options { allowance: 1 })
    == "[[10 20]=31 [400 500]=901]=933"
}

test "sums are exact at the ends of Int" {
  high = Int.max_value()
  low = Int.min_value()
  expect outcome(rows_of([high, 1, low])) == "{high} 1 {low}"
  expect outcome(rows_of([high, 5, low, 4])) == "[{high} 5 {low}]=4"
  expect outcome(rows_of([low, high]), Options { allowance: high }) == "{low} {high}"
}

test "the details leave the subtotals out" {
  expect subtotals.recover(rows_of([1, 2, 3, 40, 50, 90, 93, 7])).details == [0, 1, 3, 4, 7]
}

// Each section can be counted once or twice, so without pruning there'd be 2^300 sums to try.
test "a long table of similar sections is quick" {
  var amounts = List<Int>()
  for section in 0..300 {
    first = 100_000 + section * section
    amounts.extend([first, 50_000 + section, first + 50_000 + section])
  }

  found = subtotals.recover(rows_of(amounts))
  expect found.forest.roots == List.filled_by(300, section => 3 * section + 2)
}
