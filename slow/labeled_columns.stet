// Times columns that are full of chance sums, with and without a word on all or most of their rows.
// This takes minutes, so build it and run it by hand.
import random
import subtotals { Options, Row, Side }
import ../tests/samples { subtracting, variances }
import ../tests/timing { check_cost_of_labels }

// Each of the rows that has no label is given one.
fn check_column(rows: [Row], options: Options) {
  tables = ["Change", "Net change", "Total change"].map(label => {
    rows.map(row => if row.label.is_empty() { Row { ..row, label } } else { row })
  })

  check_cost_of_labels(tables, options)
}

fn check_drawn_column(seed: Int) {
  var rng = random.new(seed)
  largest = [10, 100, 1000][seed % 3]
  plain_share = [0.0, 0.1][rng.below(2)]
  var rows = List.filled_by(1500, at => Row {
    label: if at > 0 and rng.chance(plain_share) { "Item" } else { "" },
    amount: rng.between(-largest, largest),
    depth: 1,
  })

  if rng.chance(0.5) {
    rows.push(Row { label: "Total", amount: rows.sum(row => row.amount), depth: 0 })
  }

  side = [Side.below, Side.either][rng.below(2)]
  check_column(rows, Options { side, allows_differences: seed < 6 })
}

fn main() {
  for seed in 0..9 { check_drawn_column(seed) }
  for count in [1000, 3650] {
    check_column(variances(count).map(amount => Row { amount }), subtracting)
  }
}
