// A nesting of a table's rows in which every subtotal adds up. The search only proposes one, and
// this module decides whether it may be returned.

part proofs/forest

// What the caller has found a row to be. Unlike a hint, it outranks the sums that a reading
// explains.
pub type Mark = detail | subtotal

// One line of a table. The amount is a whole number of the table's smallest unit, such as cents.
// The label and the depth are only hints, and a greater depth means further in.
pub data Row { label: Text = "", amount: Int, depth: Int? = none, mark: Mark? = none }

// How far a subtotal may be from the sum of its children, in the same unit as the amounts.
pub type Allowance = Int where it >= 0

pub type Sign = plus | minus

// The overall sign of a row whose parent has this one.
internal fn Sign.of_child(self, is_subtracted: Bool) -> Sign {
  if is_subtracted == (self == :plus) { :minus } else { :plus }
}

// Where a row stands in a forest. Rows are named by their positions in the table, from 0.
pub data Node {
  parent: Int?,
  children: List<Int>,
  // `start..end` is the row itself and everything under it.
  start: Int,
  end: Int,
  // Whether its parent subtracts it.
  is_subtracted: Bool = false,
  // This is minus if it's subtracted an odd number of times on the way to its root.
  sign: Sign = :plus,
}

pub fn Node.is_subtotal(self) -> Bool { not @children.is_empty() }

// `nodes[i]` describes `rows[i]`, and `roots` are the rows that are under no subtotal.
pub type Forest {
  pub readonly rows: List<Row>,
  pub readonly nodes: List<Node>,
  pub readonly roots: List<Int>,
  pub readonly allowance: Allowance,
}
  claim is_nesting(@nodes, @roots) and @nodes.size == @rows.size
  claim is_signed(@nodes, @roots)
  claim every node in @nodes {
    every child in node.children { 0 <= child < @rows.size }
  }
  claim every index, node in @nodes {
    node.children.is_empty() or adds_up(@rows, @nodes, index, @allowance)
  }

// Returns the forest, or none if the nodes don't nest the rows in order, or a subtotal or a sign is
// wrong.
internal fn checked(
  rows: [Row],
  take nodes: List<Node>,
  take roots: List<Int>,
  allowance: Allowance,
) -> Forest? {
  claim never panics
  claim (result is not none) == is_sound(rows, old nodes, old roots, allowance)
  claim if result is some(forest) {
    forest.rows == rows and forest.nodes == old nodes and forest.allowance == allowance
  }

  if nodes.size != rows.size or not are_siblings(nodes, roots, none, 0, nodes.size) { return none }
  if roots.any(root => nodes[root].is_subtracted or nodes[root].sign == :minus) { return none }
  for index, node in nodes {
    if not 0 <= node.start <= index < node.end <= nodes.size { return none }
    is_first =
      index == node.start and are_siblings(nodes, node.children, index, index + 1, node.end)
    is_last = index == node.end - 1 and are_siblings(nodes, node.children, index, node.start, index)
    if not (is_first or is_last) { return none }
    if not node.is_subtotal() { continue }
    if not is_total(rows, nodes, index, allowance) or not passes_sign(nodes, node) { return none }
  }

  Forest { rows: copy rows, nodes, roots, allowance }
}

fn are_siblings(nodes: [Node], siblings: [Int], parent: Int?, start: Int, end: Int) -> Bool {
  claim result == tiles(nodes, siblings, parent, start, end)

  var next = start
  for sibling in siblings {
    node = nodes.get(sibling) else return false
    if node.parent != parent or node.start != next { return false }
    next = node.end
  }

  next == end
}

fn is_total(rows: [Row], nodes: [Node], total: Int, allowance: Allowance) -> Bool {
  require 0 <= total < rows.size, nodes.size == rows.size
  require every child in nodes[total].children { 0 <= child < rows.size }
  claim result == adds_up(rows, nodes, total, allowance)

  -i128(allowance) <= excess(rows, nodes, total) <= i128(allowance)
}

// How much more the row is than its children come to.
fn excess(rows: [Row], nodes: [Node], row: Int) -> i128 {
  require 0 <= row < rows.size, nodes.size == rows.size
  require every child in nodes[row].children { 0 <= child < rows.size }
  claim result == rows[row].amount - nodes[row].children.sum(child => share_at(rows, nodes, child))

  var left = i128(rows[row].amount)
  for child in nodes[row].children {
    left -= signed(rows[child].amount, nodes[child].is_subtracted)
  }

  left
}

fn passes_sign(nodes: [Node], parent: Node) -> Bool {
  require every child in parent.children { 0 <= child < nodes.size }
  claim result == follow_sign(nodes, parent.children, parent.sign)

  parent.children.all(
    child => nodes[child].sign == parent.sign.of_child(nodes[child].is_subtracted)
  )
}

internal fn signed(amount: Int, is_negated: Bool) -> i128 {
  if is_negated { -i128(amount) } else { amount }
}

// Each row's amount, less its children's. That's the rounding for a subtotal. If nothing is
// subtracted, these add up over any whole trees to what their top rows do.
internal fn Forest.contributions(self) -> List<Int> {
  claim never panics

  List.filled_by(@rows.size, row => Int(excess(@rows, @nodes, row)))
}

// Returns the rows that total nothing, in order. These are the ones to add up, each with its sign.
pub fn Forest.details(self) -> List<Int> {
  claim never panics
  claim every index in result {
    0 <= index < @nodes.size and @nodes[index].children.is_empty()
  }

  claim every index, node in @nodes {
    if node.children.is_empty() { result.has(index) }
  }

  claim every at in 1..result.size { result[at - 1] < result[at] }

  // Nothing is counted twice or left out, so only rounding separates the details from the roots.
  claim is_within(
    sum_of(@rows, @roots) - signed_sum_of(@rows, @nodes, result),
    @allowance * (@rows.size - result.size),
  )

  proof run_matches_details(self, @roots, none, 0, @nodes.size)
  var details = List<Int>()
  for index, node in @nodes {
    invariant signed_sum_of(@rows, @nodes, details) == details_before(self, index)
    invariant @allowance * (index - details.size) == slack_before(self, index)

    if not node.is_subtotal() { details.push(index) }
  }

  details
}

// What the details add up to, each with its overall sign. That may not fit in an Int.
pub fn Forest.signed_total(self) -> i128 {
  claim never panics
  claim result == signed_sum_of(@rows, @nodes, @details())
  claim is_within(sum_of(@rows, @roots) - result, @allowance * (@rows.size - @details().size))

  var total: i128 = 0
  for row in @details() {
    total += signed(@rows[row].amount, @nodes[row].sign == :minus)
  }

  total
}

// A whole tree that `flatten` has yet to visit, or just its top row if it covers only one.
data Pending { row: Int, start: Int, end: Int }

// Walks the trees from their roots, and returns the rows that it meets. A subtotal comes before or
// after its children, as it did in the table.
pub fn Forest.flatten(self) -> List<Row> {
  claim never panics
  claim result == @rows

  // Running totals nest as deeply as the table is long, so this doesn't recurse.
  var flat = List<Row>(), stack = List<Pending>()
  push_trees(edit stack, @nodes, @roots)
  while not stack.is_empty() {
    invariant flat.size <= @rows.size and flat == @rows[..flat.size]
    invariant is_in_order(stack, @nodes) and next_start(stack, @nodes) == flat.size

    next = stack.pop() else panic("the stack isn't empty")
    prove is_nested(@nodes, next.row)
    if next.end - next.start == 1 {
      flat.push(@rows[next.row])
      continue
    }

    alone = Pending { row: next.row, start: next.row, end: next.row + 1 }
    if next.row != next.start { stack.push(alone) }
    push_trees(edit stack, @nodes, @nodes[next.row].children)
    if next.row == next.start { stack.push(alone) }
  }

  flat
}

fn push_trees(edit stack: List<Pending>, nodes: [Node], siblings: [Int]) {
  proved require every index in 0..nodes.size { is_nested(nodes, index) }
  proved require is_in_order(stack, nodes)
    and are_adjacent(nodes, siblings, next_start(stack, nodes))
  claim is_in_order(stack, nodes)
  claim next_start(stack, nodes) == start_of(nodes, siblings, next_start(old stack, nodes))

  for at, row in reverse siblings {
    invariant next_start(stack, nodes)
      == if at == siblings.size { next_start(old stack, nodes) } else { nodes[siblings[at]].start }

    stack.push(Pending { row, start: nodes[row].start, end: nodes[row].end })
  }
}

// From its top down, the stack covers the rest of the table with no gap.
spec fn is_in_order(stack: [Pending], nodes: [Node]) -> Bool {
  (every pending in stack { is_row_or_tree(nodes, pending) })
    and (every at in 1..stack.size { stack[at].end == stack[at - 1].start })
    and (stack.is_empty() or stack[0].end == nodes.size)
}

spec fn next_start(stack: [Pending], nodes: [Node]) -> Int { stack.last()?.start else nodes.size }

spec fn is_row_or_tree(nodes: [Node], pending: Pending) -> Bool {
  Pending { row, start, end } = pending
  0 <= start <= row < end <= nodes.size
    and (end - start == 1 or (start == nodes[row].start and end == nodes[row].end))
}

// The claims above are written in terms of these definitions, which are never compiled.

pub spec fn amount_at(rows: [Row], index: Int) -> Int {
  if 0 <= index < rows.size { rows[index].amount } else { 0 }
}

pub spec fn sum_of(rows: [Row], indexes: [Int]) -> Int {
  indexes.sum(index => amount_at(rows, index))
}

// The row's amount, with its overall sign.
pub spec fn signed_at(rows: [Row], nodes: [Node], index: Int) -> Int {
  is_minus = nodes.get(index) is some(node) and node.sign == :minus
  if is_minus { -amount_at(rows, index) } else { amount_at(rows, index) }
}

pub spec fn signed_sum_of(rows: [Row], nodes: [Node], indexes: [Int]) -> Int {
  indexes.sum(index => signed_at(rows, nodes, index))
}

// What the row gives to its parent.
pub spec fn share_at(rows: [Row], nodes: [Node], index: Int) -> Int {
  is_subtracted = nodes.get(index) is some(node) and node.is_subtracted
  if is_subtracted { -amount_at(rows, index) } else { amount_at(rows, index) }
}

pub spec fn adds_up(rows: [Row], nodes: [Node], total: Int, allowance: Int) -> Bool {
  nodes.get(total) is some(node)
    and is_within(
      node.children.sum(child => share_at(rows, nodes, child)) - amount_at(rows, total),
      allowance,
    )
}

// Each sibling has the other sign from its parent's just if it's subtracted.
pub spec fn follow_sign(nodes: [Node], siblings: [Int], sign: Sign) -> Bool {
  every sibling in siblings {
    0 <= sibling < nodes.size and (nodes[sibling].sign != sign) == nodes[sibling].is_subtracted
  }
}

pub spec fn is_signed(nodes: [Node], roots: [Int]) -> Bool {
  follow_sign(nodes, roots, :plus)
    and (every root in roots { nodes[root].sign == :plus })
    and every node in nodes { follow_sign(nodes, node.children, node.sign) }
}

pub spec fn is_within(gap: Int, allowance: Int) -> Bool { -allowance <= gap <= allowance }

// The siblings' trees follow one another with no gap, up to `end`.
pub spec fn are_adjacent(nodes: [Node], siblings: [Int], end: Int) -> Bool {
  (every sibling in siblings { 0 <= sibling < nodes.size })
    and (every at in 1..siblings.size { nodes[siblings[at - 1]].end == nodes[siblings[at]].start })
    and (siblings.is_empty() or nodes[siblings[siblings.size - 1]].end == end)
}

pub spec fn start_of(nodes: [Node], siblings: [Int], end: Int) -> Int {
  if siblings.first() is some(first) and 0 <= first < nodes.size { nodes[first].start } else { end }
}

// The siblings all name this parent, and their trees cover `start..end` in order.
pub spec fn tiles(nodes: [Node], siblings: [Int], parent: Int?, start: Int, end: Int) -> Bool {
  are_adjacent(nodes, siblings, end)
    and start_of(nodes, siblings, end) == start
    and every sibling in siblings { nodes[sibling].parent == parent }
}

// The row is the first or last of its span, and its children cover the rest.
pub spec fn is_nested(nodes: [Node], index: Int) -> Bool {
  if not 0 <= index < nodes.size { return false }
  node = nodes[index]
  is_first = index == node.start and tiles(nodes, node.children, index, index + 1, node.end)
  is_last = index == node.end - 1 and tiles(nodes, node.children, index, node.start, index)
  0 <= node.start <= index < node.end <= nodes.size and (is_first or is_last)
}

pub spec fn is_sound(rows: [Row], nodes: [Node], roots: [Int], allowance: Int) -> Bool {
  nodes.size == rows.size
    and is_nesting(nodes, roots)
    and is_signed(nodes, roots)
    and every index, node in nodes {
      node.children.is_empty() or adds_up(rows, nodes, index, allowance)
    }
}

pub spec fn is_nesting(nodes: [Node], roots: [Int]) -> Bool {
  tiles(nodes, roots, none, 0, nodes.size)
    and every index in 0..nodes.size { is_nested(nodes, index) }
}
