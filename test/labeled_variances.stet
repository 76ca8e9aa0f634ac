// Times a column of variances with a plain label, a net word and a total word on every row.
import subtotals { Row }
import ../tests/samples { subtracting, variances }
import ../tests/timing { check_cost_of_labels }

fn main() {
  tables = ["Change", "Net change", "Total change"].map(label => {
    variances(2000).map(amount => Row { label, amount })
  })

  check_cost_of_labels(tables, subtracting)
}
