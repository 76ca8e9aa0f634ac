import ./tests/helpers { rows_of }

fn leaf(row: Int, parent: Int?) -> Node { Node { parent, children: [], start: row, end: row + 1 } }

// The third row totals the two above it.
fn one_section() -> List<Node> {
  [leaf(0, 2), leaf(1, 2), Node { parent: none, children: [0, 1], start: 0, end: 3 }]
}

test "a forest with totals above and below flattens to its rows" {
  rows = rows_of([10, 1, 2, 3, 7, 99])
  nodes: List<Node> = [
    Node { parent: none, children: [3, 4], start: 0, end: 5 },
    leaf(1, 3),
    leaf(2, 3),
    Node { parent: 0, children: [1, 2], start: 1, end: 4 },
    leaf(4, 0),
    leaf(5, none),
  ]

  forest = checked(rows, nodes, [0, 5], 0) else panic("this forest is sound")
  expect forest.flatten() == rows
  expect forest.details() == [1, 2, 4, 5]
}

test "a subtotal may be off by the allowance, and no more" {
  total = each(0..7)
  is_accepted = checked(rows_of([1, 2, total]), one_section(), [2], 1) is not none
  expect is_accepted == (2 <= total <= 4)
}

test "a sum that only matches by wrapping around is refused" {
  expect checked(rows_of([Int.max_value(), 1, Int.min_value()]), one_section(), [2], 0) is none
}

test "a row that's lost, repeated or out of order is refused" {
  rows = rows_of([0, 0, 0])
  expect checked(rows, one_section(), [2], 0) is not none
  expect checked(rows, one_section(), [], 0) is none
  expect checked(rows, one_section(), [0, 2], 0) is none
  expect checked(rows_of([0, 0, 0, 0]), one_section(), [2], 0) is none

  lists: List<List<Int>> = [[], [1], [1, 0], [0, 0, 1], [0, 1, 2], [2], [0, 9]]
  for children in lists {
    var nodes = one_section()
    nodes[2].children = children
    expect checked(rows, nodes, [2], 0) is none
  }
}

test "a span that leaves the table, or misses its own row, is refused" {
  var nodes = one_section()
  nodes[0].start = each(-1, 1)
  nodes[2].start = nodes[0].start
  expect checked(rows_of([0, 0, 0]), nodes, [2], 0) is none

  swapped: List<Node> = [leaf(1, none), leaf(0, none)]
  expect checked(rows_of([0, 0]), swapped, [1, 0], 0) is none
}

// The last row is the first less the fourth, which is the second less the third.
fn two_differences() -> List<Node> {
  [
    leaf(0, 4),
    Node { ..leaf(1, 3), sign: :minus },
    Node { ..leaf(2, 3), is_subtracted: true },
    Node { parent: 4, children: [1, 2], start: 1, end: 4, is_subtracted: true, sign: :minus },
    Node { parent: none, children: [0, 3], start: 0, end: 5 },
  ]
}

test "a row that's subtracted twice counts as plus in the signed total" {
  rows = rows_of([9000, 700, 150, 550, 8450])
  forest = checked(rows, two_differences(), [4], 0) else panic("this forest is sound")
  expect forest.signed_total() == 8450
  expect forest.flatten() == rows
}

test "a row with the wrong sign is refused, and so is a root that's subtracted" {
  rows = rows_of([0, 0, 0, 0, 0])
  row = each(0..5)
  var nodes = two_differences()
  nodes[row].is_subtracted = not nodes[row].is_subtracted
  expect checked(rows, nodes, [4], 0) is none

  nodes = two_differences()
  nodes[row].sign = nodes[row].sign.of_child(true)
  expect checked(rows, nodes, [4], 0) is none
}

test "a subtotal has to match its children as they're added and subtracted" {
  expect checked(rows_of([9000, 700, 150, 850, 8150]), two_differences(), [4], 0) is none
}

test "a signed total may be larger than any Int" {
  rows = rows_of([Int.max_value(), Int.max_value()])
  forest = checked(rows, [leaf(0, none), leaf(1, none)], [0, 1], 0) else panic("these are details")
  expect forest.signed_total() == 2 * i128(Int.max_value())
}
