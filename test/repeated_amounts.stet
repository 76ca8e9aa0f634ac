// Runs reports of about 1,000 repeated or round amounts, with no hints, and prints how long each
// took.
import subtotals { Side }
import ../tests/reports { Style, price_lists }
import ../tests/timing { check, promptly }

fn check_reports(name: Str, fanouts: [Int]) {
  for seed, prices in price_lists {
    for side in [Side.below, Side.above] {
      report = reports.generate(Style { fanouts: copy fanouts, prices, side }, seed)
      found = promptly("{name}, {prices.size} prices, totals {side}", report.rows)
      total = report.details().sum(row => report.rows[row].amount)
      check(found.forest.roots.size == 1, "it's one tree")
      check(found.forest.signed_total() == total, "the details add up to {total}")
    }
  }
}

fn main() {
  check_reports("short sections", [180, 4])
  check_reports("long sections", [4, 5, 50])
  check_reports("three levels", [10, 18, 4])
}
