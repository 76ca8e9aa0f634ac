// Makes up income statements whose true nesting is known.
import random
import subtotals { Row }
import ./reports { Report }

// Each result, such as a gross profit, is the result before it with a few more lines added or
// subtracted. A line is a detail, or a section that adds up its own details.
pub data Plan {
  results: Int,
  // If there are several shops, each has its own statement.
  shops: Int = 1,
  has_grand_total: Bool = false,
  result_label: Text = "Net",
  largest_amount: Int = 10_000_000,
  zero_share: F64 = 0.0,
}

// Every row has a true label and its exact depth.
pub fn generate(plan: Plan, seed: Int) -> Report {
  var report = Report {}, rng = random.new(seed), total = 0
  for _ in 0..plan.shops { total += add_statement(edit report, plan, edit rng) }
  if plan.has_grand_total {
    add_row(edit report, Row { label: "Total", amount: total, depth: 0 }, 0)
  }

  report
}

// The row's tree begins at `start`.
fn add_row(edit report: Report, take row: Row, start: Int) {
  report.rows.push(row)
  report.spans.push(report.rows.size - start)
}

// Returns the last result.
fn add_statement(edit report: Report, plan: Plan, edit rng: random.Rng) -> Int {
  start = report.rows.size
  var amount = add_line(edit report, plan, plan.results + 1, edit rng)
  for depth in reverse 1..plan.results + 1 {
    var terms: List<Int> = [amount], remainder = amount
    for _ in 0..rng.between(1, 4) {
      line = add_line(edit report, plan, depth + 1, edit rng)
      terms.push(if rng.chance(0.6) { -line } else { line })
      remainder -= line
    }

    amount = if some_cancel(terms) { remainder } else { terms.sum() }
    add_row(edit report, Row { label: plan.result_label, amount, depth }, start)
  }

  amount
}

// Returns the line's amount.
fn add_line(edit report: Report, plan: Plan, depth: Int, edit rng: random.Rng) -> Int {
  if rng.chance(0.6) { return add_detail(edit report, plan, depth, edit rng) }

  start = report.rows.size
  var amount = 0
  for _ in 0..rng.between(2, 5) { amount += add_detail(edit report, plan, depth + 1, edit rng) }
  add_row(edit report, Row { label: "Total", amount, depth }, start)
  amount
}

fn add_detail(edit report: Report, plan: Plan, depth: Int, edit rng: random.Rng) -> Int {
  amount = if rng.chance(plan.zero_share) { 0 } else { rng.between(1, plan.largest_amount) }
  add_row(edit report, Row { label: "Item", amount, depth }, report.rows.size)
  amount
}

// Whether three or more neighbors cancel out, so that the terms might not be allowed as a mix.
fn some_cancel(terms: [Int]) -> Bool {
  for end in 3..=terms.size {
    for start in 0..=end - 3 {
      if terms[start..end].sum() == 0 { return true }
    }
  }

  false
}
