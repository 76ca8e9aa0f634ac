// Runs reports of about 1,000 repeated or round amounts, with no hints, and prints how long each
// took.
import subtotals { Side }
import ../tests/reports { Style, price_lists }
import ../tests/timing { check, promptly }

fn check_reports(name: Str, style: Style) {
  for seed, prices in price_lists {
    for side in [Side.below, Side.above] {
      report = reports.generate(Style { ..copy style, prices, side }, seed)
      found = promptly("{name}, {prices.size} prices, totals {side}", report.rows)
      total = report.details().sum(row => report.rows[row].amount)
      check(found.forest.roots.size == 1, "it's one tree")
      check(found.forest.signed_total() == total, "the details add up to {total}")
    }
  }
}

fn main() {
  check_reports("short sections", Style { fanouts: [180, 4] })
  check_reports("long sections", Style { fanouts: [4, 5, 50] })
  check_reports("three levels", Style { fanouts: [10, 18, 4] })

  uneven = Style { fanouts: [150, 6], fewest_items: 2, early_detail_share: 0.2 }
  check_reports("items between sections", uneven)
  check_reports("uneven levels", Style { ..uneven, fanouts: [12, 20, 4] })
}
