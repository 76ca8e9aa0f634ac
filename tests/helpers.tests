import subtotals { Forest, Row }

pub fn rows_of(amounts: [Int]) -> List<Row> { amounts.map(amount => Row { amount }) }

// Writes the amounts in the table's order, with each subtotal's children in brackets beside it, as
// in "[1 2]=3 9=[4 5]".
pub fn sketch(forest: Forest) -> Text { sketch_trees(forest, forest.roots) }

fn sketch_trees(forest: Forest, siblings: [Int]) -> Text {
  siblings.map(row => sketch_tree(forest, row)).join(" ")
}

fn sketch_tree(forest: Forest, row: Int) -> Text {
  node = forest.nodes[row]
  amount = forest.rows[row].amount
  if not node.is_subtotal() { return "{amount}" }

  children = sketch_trees(forest, node.children)
  if row == node.start { "{amount}=[{children}]" } else { "[{children}]={amount}" }
}
