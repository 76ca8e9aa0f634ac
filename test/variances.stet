// Runs columns of variances, which are full of chance sums, and prints how long each took.
import subtotals { Options, Recovery, Row }
import ../tests/samples { variances }
import ../tests/timing { check, promptly }

// Each division has ten sections of nine items.
fn report_of(divisions: Size) -> List<Row> {
  items = variances(90 * divisions)
  var rows = List<Row>()
  for division in items.chunks(90) {
    for section in division.chunks(9) {
      for amount in section { rows.push(Row { label: "Item", amount, depth: 3 }) }
      rows.push(Row { label: "Total", amount: section.sum(), depth: 2 })
    }

    rows.push(Row { label: "Total", amount: division.sum(), depth: 1 })
  }

  rows.push(Row { label: "Total", amount: items.sum(), depth: 0 })
  rows
}

fn check_report(rows: [Row], sum: Int, options: Options = Options {}) -> Recovery {
  found = promptly("a report of variances", rows, options)
  items = List.filled_by(rows.size, row => row).filter(row => rows[row].label == "Item")
  check(found.forest.roots == [rows.size - 1], "it's one tree")
  check(found.details == items, "the details are the items")
  check(found.details.sum(row => rows[row].amount) == sum, "the details add up to {sum}")
  check(found.conflicts.is_empty(), "there's no conflict")
  found
}

fn list_of(count: Size) -> List<Row> { variances(count).map(amount => Row { amount }) }

fn check_marked_details() {
  rows = list_of(1000).map(row => Row { ..row, mark: :detail })
  found = promptly("a list that's marked as details", rows)
  all = List.filled_by(1000, row => row)
  check(found.forest.roots == all and found.details == all, "every row is a root and a detail")
  check(found.forest.signed_total() == -3322, "the details add up to -3322")
  check(found.ties.is_empty() and found.conflicts.is_empty(), "nothing is in doubt")
  check(found.is_exhaustive, "there's no other reading to try")
}

fn main() {
  check(variances(4) == [-69, 8, -64, -36], "the amounts are the intended ones")
  for found in [
    check_report(report_of(10), -2951),
    check_report(report_of(20), -1879),
    promptly("a list of variances", list_of(1000)),
  ] {
    check(found.is_cut_short and not found.is_exhaustive, "it says that it was cut short")
  }

  limited = check_report(report_of(10), -2951, Options { breadth: 2 })
  check(not limited.is_exhaustive, "a limited search isn't exhaustive")
  check(not limited.is_cut_short, "a call that sets the breadth isn't cut short")

  check_marked_details()

  // Each of these takes about a second.
  zeros = List.filled(260, Row { amount: 0 })
  ones = List.filled(640, Row { amount: 1 })
  for rows in [report_of(3), list_of(300), zeros, ones] {
    check(not promptly("a short table", rows).is_cut_short, "a quick table isn't cut short")
  }
}
