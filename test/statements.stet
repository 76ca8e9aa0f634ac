// Runs income statements with differences allowed, and prints how long each took.
import subtotals { Options, Row }
import ../tests/samples { draws, subtracting }
import ../tests/statements { Plan }
import ../tests/timing { check, promptly, timed }

fn shops(count: Size) -> List<Row> {
  extras = draws(4 * count).map(draw => draw % 1_000_000)
  var rows = List<Row>(), total = 0
  for extra in extras.chunks(4) {
    sales = 6_000_000 + extra[0]
    cost = 2_000_000 + extra[1]
    wages = 1_000_000 + extra[2]
    rent = extra[3]
    profit = sales - cost - wages - rent
    total += profit
    rows.extend([
      Row { label: "Sales", amount: sales },
      Row { label: "Cost", amount: cost },
      Row { label: "Gross profit", amount: sales - cost },
      Row { label: "Wages", amount: wages },
      Row { label: "Rent", amount: rent },
      Row { label: "Net profit", amount: profit },
    ])
  }

  rows.push(Row { label: "Total", amount: total })
  rows
}

fn check_shops() {
  rows = shops(150)
  check(
    rows[5].amount == 1326954 and rows[900].amount == 289696749,
    "the amounts are the intended ones",
  )

  found = promptly("150 shops", rows, subtracting)
  check(
    found.forest.roots == [900] and not found.is_cut_short,
    "it's one tree, and isn't cut short",
  )
  check(
    found.details.size == 600 and found.forest.signed_total() == 289696749,
    "the details add up",
  )
  for row in found.details {
    labels: List<Text> = if found.forest.nodes[row].sign == :plus {
      ["Sales"]
    } else {
      ["Cost", "Wages", "Rent"]
    }

    check(labels.has(rows[row].label), "sales are plus, and costs are minus")
  }
}

// The aim is a second. This allows three, for the reasons that `promptly` gives.
fn check_short(name: Str, rows: [Row], allowance: subtotals.Allowance) {
  (found, time) = timed(name, rows[..60], Options { ..subtracting, allowance })
  check(time < 3s and not found.is_cut_short, "60 rows are read quickly")
}

fn check_long(name: Str, plan: Plan) {
  report = statements.generate(plan, 1)
  found = promptly(name, report.rows, subtracting)
  check(found.details == report.details() and found.conflicts.is_empty(), "the details are right")
}

fn main() {
  check_shops()
  for largest_amount in [10, 100, 10_000] {
    rows = statements.generate(Plan { results: 20, largest_amount }, 1).rows
    check_short("amounts up to {largest_amount}", rows, 0)
    check_short(
      "the same, rounded and with no hints",
      rows.map(row => Row { amount: row.amount }),
      2,
    )
  }

  check_long("one long statement", Plan { results: 150 })
  for largest_amount in [100, 1000, 100_000] {
    plan = Plan { results: 3, shops: 43, has_grand_total: true, largest_amount }
    check_long("shops with amounts up to {largest_amount}", plan)
  }

  // Here a label would back a difference of nearly any stretch.
  crowded = statements.generate(Plan { results: 3, shops: 43, largest_amount: 10 }, 1).rows
  found = promptly("labels alone", crowded.map(row => Row { ..row, depth: none }), subtracting)
  check(found.is_cut_short, "it says that it was cut short")

  // No signs are tried where the plain sum matches, so these take little time for their number.
  zeros = promptly("zeros", List.filled(90, Row { amount: 0 }), subtracting)
  check(not zeros.is_cut_short, "a quick table isn't cut short")
}
