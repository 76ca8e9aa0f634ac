// Rebuilds the hidden hierarchy of a flat list of figures, by finding which rows total their
// neighbors.

pub module

import ./chart { Chart }
import ./forest
import ./reading

pub type Row = forest.Row
pub type Allowance = forest.Allowance
pub type Node = forest.Node
pub type Forest = forest.Forest

pub data Options {
  // How far a subtotal may be from the sum of its children, for tables that were rounded.
  allowance: Allowance = 0,
}

pub data Recovery {
  forest: Forest,
  // The rows that total nothing, in order. These are the ones to add up.
  details: List<Int>,
}

// Returns the nesting that explains the most rows. Rows are named by their positions, from 0.
pub fn recover(rows: [Row], options: Options = Options {}) -> Recovery {
  claim result.forest.rows == rows and result.forest.allowance == options.allowance
  claim result.details == result.forest.details()

  chart = Chart.new(rows, options.allowance)
  chosen = reading.choose(chart, reading.best_openings(chart))
  found = forest.checked(rows, chosen.nodes, chosen.roots, options.allowance)
    else panic("the search proposed a forest that doesn't add up")

  Recovery { details: found.details(), forest: found }
}
