// Whole statements, and what their labels say when differences are allowed.
import random
import subtotals { Conflict, Options, Recovery, Row, Side, indented_row }
import ./helpers { rows_of, sketch, with_labels, with_random_marks, with_random_net_hints }
import ./model
import ./samples { subtracting }

fn income_statement() -> List<Row> {
  [
    indented_row(" Products", 298085),
    indented_row(" Services", 85200),
    indented_row("Total sales", 383285),
    indented_row(" Products", 189282),
    indented_row(" Services", 24855),
    indented_row("Total cost", 214137),
    indented_row("Gross margin", 169148),
    indented_row(" Research", 29915),
    indented_row(" Selling", 24932),
    indented_row("Total expenses", 54847),
    indented_row("Operating income", 114301),
    indented_row("Other income", -565),
    indented_row("Income before taxes", 113736),
    indented_row("Taxes", 16741),
    indented_row("Net income", 96995),
  ]
}

// Each subtotal and its children, by their positions, as in "6 = +2 -5".
fn equations(found: Recovery) -> List<Text> {
  nodes = found.forest.nodes
  var all = List<Text>()
  for row, node in nodes {
    terms =
      node.children.map(child => if nodes[child].is_subtracted { "-{child}" } else { "+{child}" })
    if node.is_subtotal() { all.push("{row} = {terms.join(" ")}") }
  }

  all
}

const before_taxes: List<Text> = [
  "2 = +0 +1", "5 = +3 +4", "6 = +2 -5", "9 = +7 +8", "10 = +6 -9", "12 = +10 +11",
]

test "an income statement is one tree, with its hints or without" (has_hints: Bool) {
  rows = if has_hints {
    income_statement()
  } else {
    rows_of(income_statement().map(row => row.amount))
  }

  found = subtotals.recover(rows, subtracting)
  expect found.forest.roots == [14] and equations(found) == before_taxes + ["14 = +12 -13"]
  expect found.details.filter(row => found.forest.nodes[row].sign == :plus) == [0, 1, 11]
  expect found.details.filter(row => found.forest.nodes[row].sign == :minus) == [3, 4, 7, 8, 13]
  expect found.forest.signed_total() == 96995 and found.forest.flatten() == rows
  expect found.ties.is_empty() and found.conflicts.is_empty() and found.is_exhaustive
}

test "a mistyped statement is in pieces, so each detail with a net word is reported" {
  var rows = income_statement()
  rows[13].amount = 16714
  found = subtotals.recover(rows, subtracting)
  expect found.forest.roots == [12, 13, 14] and equations(found) == before_taxes
  expect found.conflicts
    == [Conflict { row: 11, kind: :no_sum }, Conflict { row: 14, kind: :no_sum }]
}

test "a detail with a total word is reported even in a single tree" {
  var rows = income_statement()
  rows[11].label = "Total other income"
  found = subtotals.recover(rows, subtracting)
  expect found.forest.roots == [14] and found.conflicts == [Conflict { row: 11, kind: :no_sum }]
}

test "a net word settles the tie between a difference and a total above" {
  label = each(
    "Net",
    "GROSS",
    "Profit",
    "(Loss)",
    "Income",
    "Earnings",
    "Margin",
    "Surplus",
    "Deficit",
    "Gross profit",
  )
  found = subtotals.recover(with_labels([("Sales", 100), ("Cost", 60), (label, 40)]), subtracting)
  expect equations(found) == ["2 = +0 -1"] and found.ties.is_empty() and found.conflicts.is_empty()
}

test "the net words can be replaced" {
  rows = with_labels([("Net sales", 100), ("Kosten", 60), ("Gewinn", 40)])
  expect equations(subtotals.recover(rows, subtracting)) == ["0 = +1 +2"]

  found = subtotals.recover(rows, Options { ..subtracting, net_words: ["gewinn"] })
  expect equations(found) == ["2 = +0 -1"] and found.ties.is_empty()
}

test "a net word counts for a sum too, but only if differences are allowed" {
  rows = with_labels([("Income", 5), ("Rent", 5)])
  expect sketch(subtotals.recover(rows, Options { ..subtracting, side: :above }).forest) == "5=[5]"

  plain = subtotals.recover(rows)
  expect sketch(plain.forest) == "5 5" and plain.conflicts.is_empty()
}

test "a difference with no word is reported if another label has one, whatever the depths" {
  below = Options { ..subtracting, side: :below }
  flat = with_labels([("Net sales", 100), ("Cost", 60), ("EBITDA", 40)])
  indented: List<Row> = [
    indented_row(" Net sales", 100),
    indented_row(" Cost", 60),
    indented_row("EBITDA", 40),
  ]
  for rows in [flat, indented] {
    found = subtotals.recover(rows, below)
    expect equations(found) == ["2 = +0 -1"]
    expect found.conflicts == [Conflict { row: 2, kind: :against_hints }]
  }
}

test "an item that's taken for the total of a labeled difference's rows is reported" {
  rows = [
    indented_row("Grants", 200),
    indented_row("Fees", 160),
    indented_row(" Sales", 100),
    indented_row(" Cost", 60),
    indented_row("Total", 40),
  ]

  // Only this reading explains every row, and it leaves the fees out of the details.
  found = subtotals.recover(rows, subtracting)
  expect sketch(found.forest) == "[200 less 160=[100 60]]=40"
  expect found.conflicts == [Conflict { row: 1, kind: :against_hints }]
}

test "a balance sheet is read the same with differences allowed" {
  amounts = [2996, 2950, 633, 6579, 4371, 10950, 6261, 1580, 7841, 3300, -191, 3109, 10950]
  depths = [2, 2, 2, 1, 1, 0, 2, 2, 1, 2, 2, 1, 0]
  var rows = List.filled_by(13, at => Row { label: "Item", amount: amounts[at], depth: depths[at] })
  for total in [3, 5, 8, 11, 12] { rows[total].label = "Total" }

  found = subtotals.recover(rows, subtracting)
  expect found.forest.roots == [5, 12] and found.forest.nodes.all(node => not node.is_subtracted)
  expect found.ties.is_empty() and found.conflicts.is_empty()
  expect found.forest.nodes == subtotals.recover(rows).forest.nodes
}

fn two_shops() -> List<Row> {
  labels = ["Sales", "Cost", "Total margin", "Wages", "Total result"]
  amounts = [900, 1900, -1000, 1000, -2000, 1200, 1000, 200, 600, -400]
  List.filled_by(amounts.size, at => Row { label: labels[at % 5], amount: amounts[at] })
}

test "a subtotal that swallows the statement before it is reported, unless it's marked" {
  below = Options { ..subtracting, side: :below }
  var rows = two_shops()
  found = subtotals.recover(rows, below)
  expect equations(found) == ["2 = +0 -1", "4 = +2 -3", "7 = +4 +5 +6", "9 = +7 -8"]
  expect found.conflicts == [Conflict { row: 7, kind: :against_hints }]

  rows[7].mark = :subtotal
  expect subtotals.recover(rows, below).conflicts.is_empty()
}

test "a subtotal that swallows the statement before it is reported, though it was rounded" {
  var rows = two_shops()
  rows[7].amount = 201
  rows[9].amount = -399
  found = subtotals.recover(rows, Options { ..subtracting, side: :below, allowance: 1 })
  expect equations(found) == ["2 = +0 -1", "4 = +2 -3", "7 = +4 +5 +6", "9 = +7 -8"]
  expect found.conflicts == [Conflict { row: 7, kind: :against_hints }]
  expect found.forest.signed_total() == -400
}

test "a grand total keeps two statements apart" {
  rows = two_shops() + with_labels([("Total", -2400)])
  found = subtotals.recover(rows, Options { ..subtracting, side: :below })
  expect equations(found) == ["2 = +0 -1", "4 = +2 -3", "7 = +5 -6", "9 = +7 -8", "10 = +4 +9"]
  expect found.conflicts.is_empty()
}

test "a mix that swallows the statement before it is reported" {
  amounts = [5, 3, 6, 2, 6, 2, 8, 10, 8, 1, -9]
  depths = [2, 2, 2, 1, 3, 3, 2, 2, 2, 2, 1]
  var rows = List.filled_by(11, at => Row { label: "Item", amount: amounts[at], depth: depths[at] })
  for total in [3, 6, 10] { rows[total].label = "Total" }

  found = subtotals.recover(rows, Options { ..subtracting, side: :below })
  expect equations(found).last() == "10 = +3 -6 -7 +8 -9"
  expect found.conflicts == [Conflict { row: 10, kind: :against_hints }]
}

test "statements that follow one another have just the conflicts that the model gives" (seed: Int) {
  set_time_limit(120s)
  var rng = random.new(seed)
  for _ in 0..10 {
    plan = Plan { results: 1, shops: rng.between(2, 3), largest_amount: 10, zero_share: 0.1 }
    plain = generate(plan, rng.below(1 << 60)).rows
    options = Options {
      ..subtracting,
      allowance: rng.below(3) / 2,
      side: Side.all[rng.below(3)],
      breadth: 8,
    }

    for rows in [
      with_random_net_hints(plain, edit rng),
      with_random_marks(plain, edit rng),
      plain,
    ] {
      found = subtotals.recover(rows, options)
      expect found.conflicts == model.conflicts(rows, options, model.reading_of(found.forest))
    }
  }
}
