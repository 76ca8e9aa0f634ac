// Says what a difference's step stands for, so that its children can be shown to add up.
part of differences

// The trees end within the column.
pub spec fn are_firsts(firsts: [Tree], column: Column) -> Bool {
  every first in firsts { column.start() <= first.end <= column.end }
}

// The tail that the step names, or none if it has no such tree or tail.
pub spec fn tail_after(firsts: [Tree], column: Column, step: Step) -> Tail? {
  if not 0 <= step.tree < firsts.size { return none }
  rows = column.end - firsts[step.tree].end
  if not 0 <= rows < column.tails.size or not 0 <= step.rest < column.tails[rows].size {
    return none
  }

  column.tails[rows][step.rest]
}

// These are the amounts of the step's tree, and then of its tail.
pub spec fn has_amounts(firsts: [Tree], column: Column, step: Step, amounts: [Int]) -> Bool {
  tail_after(firsts, column, step) is some(tail)
    and amounts == [firsts[step.tree].amount] + tail.amounts
}

// The difference's step can be taken, and comes to the total.
pub spec fn is_sound(
  difference: Difference,
  firsts: [Tree],
  column: Column,
  total: Int,
  allowance: Int,
) -> Bool {
  step = difference.step
  if not 0 <= step.tree < firsts.size { return false }
  first = firsts[step.tree]
  if not fits(difference.children, column.end - first.start) { return false }
  if difference.signs is some(signs) {
    return tail_after(firsts, column, step) is some(tail)
      and mixes.are_sound(signs, [first.amount] + tail.amounts, total, allowance)
  }

  rows = column.end - first.end
  0 <= rows < column.cells.size
    and 0 <= step.rest < column.cells[rows].size
    and is_within(first.amount - column.cells[rows][step.rest].sum - total, allowance)
}
