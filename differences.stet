// Finds the ways in which a row is a difference of the trees just above it.

import ./bounds { Range }
import ./chart { Column, Step, Tree }
import ./forest { Allowance }
import ./runs { Run }

// The step's tree, less every tree of its run that isn't zero.
pub data Difference { step: Step, children: Run }

// Each difference of trees that begin with one of `firsts`, and go on to the end of the column.
pub fn find(firsts: [Tree], column: Column, total: Int, allowance: Allowance) -> List<Difference> {
  sums = Range.around(total, allowance)
  var found = List<Difference>()
  for tree, first in firsts {
    rests = column.runs_from(first.end)
    for rest in runs.count_below(rests, first.amount - sums.high)..rests.size {
      if first.amount - rests[rest].sum < sums.low { break }

      // This also rules out a run that's empty, or all zeros.
      if sums.has(first.amount + rests[rest].sum) { continue }
      children = first.as_run().followed_by(rests[rest])
      found.push(Difference { step: Step { tree, rest }, children })
    }
  }

  found
}
