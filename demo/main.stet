// Recovers the nesting of a budget that was copied out of a report, and adds it up correctly.
import subtotals { Forest, Options, Row }

type Usd = Decimal(2)

// The report rounded each line, so its total for travel is a cent out.
const budget: List<(Text, Usd)> = [
  ("Salaries", 5200.00),
  ("Benefits", 1310.50),
  ("People", 6510.50),
  ("Training", 0.00),
  ("Flights", 830.33),
  ("Hotels", 412.33),
  ("Travel", 1242.67),
  ("Rent", 900.00),
  ("All costs", 8653.17),
]

fn level(forest: Forest, row: Int) -> Int {
  var level = 0, node = row
  while forest.nodes[node].parent is some(parent) {
    level += 1
    node = parent
  }

  level
}

fn main() {
  rows = budget.map(((label, amount)) => Row { label, amount: amount.units })
  found = subtotals.recover(rows, Options { allowance: 1 })

  for index, row in rows {
    label = "  ".repeat(level(found.forest, index)) + row.label
    doubt = if found.is_uncertain(index) { " ?" } else { "" }
    Console.print("{label.pad_end(14)}{Usd.units(row.amount).text().pad_start(8)}{doubt}")
  }

  Console.print("The whole column adds up to {Usd.units(rows.sum(row => row.amount))}.")
  Console.print("The details add up to {Usd.units(found.details.sum(row => rows[row].amount))}.")

  for tie in found.ties {
    if tie.other.parent is some(other) and other != found.forest.nodes[tie.row].parent {
      Console.print("{rows[tie.row].label} could just as well be under {rows[other].label}.")
    }
  }

  if found.is_cut_short {
    Console.print("There were too many chance sums, so this is a guess.")
  } else if not found.is_exhaustive {
    Console.print("There were too many readings to try them all.")
  }
}
