// Runs long tables, and prints how long each took. None has enough chance sums to be cut short.
import subtotals { Options, Recovery, Row }
import ../tests/reports { Report, Style }

data Misread { what: Text }

fn timed(name: Str, rows: [Row], options: Options = Options {}) -> Recovery {
  start = Clock.monotonic()
  found = subtotals.recover(rows, options)
  Console.print("{name}, {rows.size} rows: {Clock.monotonic() - start}")
  if found.forest.flatten() != rows or found.is_cut_short { fail Misread { what: name } }
  found
}

fn check_report(name: Str, style: Style) {
  report = reports.generate(Style { ..style, has_hints: true }, 1)
  check_nesting(name, report, timed(name, report.rows))
}

// Without hints, it takes the side to say which row of a one-row section is its total.
fn check_report_without_hints(name: Str, style: Style) {
  report = reports.generate(style, 1)
  check_nesting(name, report, timed(name, report.rows, Options { side: style.side }))
}

fn check_nesting(name: Str, report: Report, found: Recovery) {
  spans = found.forest.nodes.map(node => node.end - node.start)
  if spans != report.spans or not found.ties.is_empty() { fail Misread { what: name } }
}

// Each total is the last one plus an item, so the tree is half as deep as the table is long.
fn check_running_totals(count: Int) {
  var rows: List<Row> = [Row { amount: 1_000_000 }], total = 1_000_000
  for item in 1..=count {
    total += item
    rows.extend([Row { amount: item }, Row { amount: total }])
  }

  found = timed("running totals", rows)
  if found.details.size != count + 1 or found.forest.roots.size != 1 {
    fail Misread { what: "running totals" }
  }
}

fn main() {
  check_report("sections alone", Style { fanouts: [20_000, 4], has_grand_total: false })
  check_report("totals below", Style { fanouts: [20, 90, 4], negative_share: 0.1 })
  check_report("totals above", Style { fanouts: [10, 36, 4], side: :above })
  check_report("half negative", Style { fanouts: [10, 36, 4], negative_share: 0.5 })
  check_report_without_hints("no hints, totals below", Style { fanouts: [20, 20, 4, 4] })
  check_report_without_hints("no hints, totals above", Style {
    fanouts: [10, 9, 4, 4],
    side: :above,
  })

  check_running_totals(500)
  if timed("all zeros", List.filled(200, Row { amount: 0 })).ties.size != 200 {
    fail Misread { what: "all zeros" }
  }
}
