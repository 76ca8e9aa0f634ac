// Runs long tables, and prints how long each took. None has enough chance sums to be cut short.
import subtotals { Options, Recovery, Row }
import ../tests/reports { Report, Style }
import ../tests/timing { check, promptly }

fn without_cutting_short(name: Str, rows: [Row], options: Options = Options {}) -> Recovery {
  found = promptly(name, rows, options)
  check(not found.is_cut_short, "it isn't cut short")
  found
}

fn check_report(name: Str, style: Style) {
  report = reports.generate(Style { ..style, has_hints: true }, 1)
  check_nesting(report, without_cutting_short(name, report.rows))
}

// Without hints, it takes the side to say which row of a one-row section is its total.
fn check_report_without_hints(name: Str, style: Style) {
  report = reports.generate(style, 1)
  check_nesting(report, without_cutting_short(name, report.rows, Options { side: style.side }))
}

fn check_nesting(report: Report, found: Recovery) {
  spans = found.forest.nodes.map(node => node.end - node.start)
  check(spans == report.spans and found.ties.is_empty(), "the nesting is right, with no tie")
}

// Each total is the last one plus an item, so the tree is half as deep as the table is long.
fn check_running_totals(count: Int) {
  var rows: List<Row> = [Row { amount: 1_000_000 }], total = 1_000_000
  for item in 1..=count {
    total += item
    rows.extend([Row { amount: item }, Row { amount: total }])
  }

  found = without_cutting_short("running totals", rows)
  check(found.details.size == count + 1 and found.forest.roots.size == 1, "every total is nested")
}

fn main() {
  check_report("sections alone", Style { fanouts: [20_000, 4], has_grand_total: false })
  check_report("totals below", Style { fanouts: [20, 90, 4], negative_share: 0.1 })
  check_report("totals above", Style { fanouts: [10, 36, 4], side: :above })
  check_report("half negative", Style { fanouts: [10, 36, 4], negative_share: 0.5 })
  check_report_without_hints("no hints, totals below", Style { fanouts: [20, 20, 4, 4] })
  check_report_without_hints("no hints, totals above", Style {
    fanouts: [10, 9, 4, 4],
    side: :above,
  })

  check_running_totals(500)
  zeros = without_cutting_short("all zeros", List.filled(200, Row { amount: 0 }))
  check(zeros.ties.size == 200, "every zero is uncertain")
}
