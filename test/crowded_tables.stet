// Runs drawn tables of about 1,000 rows that are crowded with chance sums, in one way or another.
import subtotals { Options, Row }
import ../tests/reports { Style }
import ../tests/timing { check, promptly }

fn signed(largest_amount: Int) -> Style {
  Style { fanouts: [10, 18, 4], has_hints: true, negative_share: 0.5, largest_amount }
}

fn flat_list(count: Int, largest_amount: Int) -> Style {
  Style { ..signed(largest_amount), fanouts: [count], has_grand_total: false, has_hints: false }
}

// True hints give the true details if there's a grand total, and otherwise at least a conflict.
fn check_hinted(name: Str, style: Style, layout: fn(Row) -> Row) {
  report = reports.generate(style, 1)
  found = promptly(name, report.rows.map(layout))
  is_right = found.details == report.details()
  if style.has_grand_total {
    check(is_right and found.conflicts.is_empty(), "the details are right, with no conflict")
  } else {
    check(is_right or not found.conflicts.is_empty(), "wrong details come with a conflict")
  }
}

fn check_unhinted(name: Str, style: Style, options: Options = Options {}) {
  _ = promptly(name, reports.generate(Style { ..style, has_hints: false }, 1).rows, options)
}

fn main() {
  check_hinted("totals above", Style { ..signed(100), side: :above }, row => row)
  check_hinted("mostly zeros", Style { ..signed(100), zero_share: 0.8 }, row => row)
  check_hinted("no grand total", Style { ..signed(100), has_grand_total: false }, row => row)
  check_hinted("labels alone", signed(10), row => Row { ..row, depth: none })
  check_hinted("depths alone", signed(300), row => Row { ..row, label: "" })
  check_unhinted("no hints", signed(100))
  check_unhinted("a list of ones", flat_list(1000, 1))
  check_unhinted("a rounded list", flat_list(1000, 1000), Options { allowance: 5 })

  // Here it's the ties that take most of the time.
  check_unhinted("a short list with a wide allowance", flat_list(110, 100), Options {
    allowance: 50,
  })
}
