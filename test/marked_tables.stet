// Runs marked tables of about 1,000 rows that are full of chance sums, and prints how long each
// took.
import ../tests/reports { Style, without_detail_marks }
import ../tests/samples { subtracting }
import ../tests/statements { Plan }
import ../tests/timing { check, promptly }

fn main() {
  report =
    reports.generate(Style { fanouts: [10, 18, 4], negative_share: 0.5, largest_amount: 100 }, 1)
  whole = promptly("every row marked", report.marked_rows())
  check(whole.is_cut_short and whole.details == report.details(), "the details are right")

  totals = promptly("the totals marked", without_detail_marks(report.marked_rows()))
  check(totals.is_cut_short and totals.conflicts.is_empty(), "every mark is met")

  shops = statements.generate(
    Plan { results: 3, shops: 43, has_grand_total: true, largest_amount: 100 },
    1,
  )
  found =
    promptly("labeled and marked shops", without_detail_marks(shops.marked_rows()), subtracting)
  check(found.details == shops.details() and found.conflicts.is_empty(), "the details are right")
}
