// Finds the ways in which a row is a difference of the trees just above it.
//
// To subtract all but the first tree, it's enough to know what the others add up to, so that uses
// the column's runs. A mix depends on each amount, so a column also lists its tails.

part proofs/differences

import ./bounds { Range }
import ./columns { Column, Step }
import ./forest { Allowance, is_within }
import ./mixes { Signs }
import ./runs { Backing, Breadth, Run, fits }
import ./trees { Tree }
import ./work { Work }

// Adjacent trees that go on to the end of a column, and are few enough to follow a mix's first
// child. They're the step's tree, and then those of the tail that the step names.
pub data Tail { step: Step, amounts: List<Int>, run: Run }

// This is the only tail at the end of a column. Its step is never taken.
pub fn Tail.empty() -> Tail {
  Tail { step: Step { tree: 0, rest: 0 }, amounts: [], run: Run {} }
}

// A step that would make a tail of `size` trees. Most are dropped where chance sums are common.
pub data Lead { step: Step, size: Int, backing: Backing, merit: Int }

// Each way to make a tail that begins with one of `firsts`.
pub fn leads(firsts: [Tree], column: Column) -> List<Lead> {
  proved require are_firsts(firsts, column)
  claim never panics
  claim every lead in result { tail_after(firsts, column, lead.step) is not none }

  var found = List<Lead>()
  for tree, first in firsts {
    own = first.as_run()
    for rest, tail in column.tails_from(first.end) {
      size = tail.amounts.size + 1
      if size >= mixes.most_children { continue }
      run = own.followed_by(tail.run)
      found.push(Lead { step: Step { tree, rest }, size, backing: run.backing, merit: run.merit })
    }
  }

  found
}

// Where chance sums are common, the work grows with this times the cube of the rows. A tail costs
// far more than a run, so this falls faster than the runs' breadth, to keep 60 rows under a second.
pub fn default_tail_breadth(row_count: Size) -> Breadth {
  side = max(row_count, 1)
  max(16, 300_000_000 / side / side / side / side)
}

// Keeps the `breadth` leads with the most marks and then merit, the one that the hints favor, and
// the one in which each of the rows is a detail. The other `runs.KeptSums` aren't kept for a mix.
pub fn narrow(edit all: List<Lead>, breadth: Breadth, rows: Int) {
  claim never panics
  claim every lead in all { (old all).has(lead) }

  if not runs.is_crowded(all.size, breadth) { return }

  all.sort_by_int(lead => lead.merit)
  if all.any(lead => lead.backing.marks > 0) { all.sort_by_int(lead => lead.backing.marks) }
  favored = all.max_by(lead => (lead.backing, lead.merit))?.step
  best = all.split_off(all.size - breadth)
  all.retain(lead => lead.size == rows or lead.step == favored)
  all.append(best)
}

// The tails that the leads' steps make.
pub fn tails_of(firsts: [Tree], column: Column, kept: [Lead]) -> List<Tail> {
  proved require every first in firsts { first.start == column.start() - 1 }
  proved require every lead in kept { tail_after(firsts, column, lead.step) is not none }
  claim never panics
  claim every tail in result {
    has_amounts(firsts, column, tail.step, tail.amounts) and fits(tail.run, column.cells.size)
  }

  var tails = List<Tail>()
  for Lead { step, .. } in kept {
    first = firsts[step.tree]
    rest = column.tails_from(first.end)[step.rest]
    run = first.as_run().followed_by(rest.run)
    tails.push(Tail { step, amounts: [first.amount] + rest.amounts, run })
  }

  tails
}

// A mix has signs, and its step names a tail. Any other difference subtracts every nonzero tree of
// the run that its step names.
pub data Difference { step: Step, children: Run, signs: Signs? = none }

// Each difference of trees that begin with one of `firsts`, and go on to the end of the column.
pub fn find(firsts: [Tree], column: Column, total: Int, allowance: Allowance) -> List<Difference> {
  proved require are_firsts(firsts, column)
  claim never panics
  claim every difference in result { is_sound(difference, firsts, column, total, allowance) }

  find_remainders(firsts, column, total, allowance) + find_mixes(firsts, column, total, allowance)
}

// The work that `find` takes, given the sums that match the row below the column.
pub fn work_of_finding(firsts: [Tree], column: Column, total: Range?) -> Work {
  proved require are_firsts(firsts, column)
  claim never panics

  sums = total else return 0
  var spent: Work = 0
  for first in firsts {
    tails = column.tails_from(first.end)
    misses = tails.count(tail => not sums.has(first.amount + tail.run.sum))
    spent = spent.saturating_add(work.of_mixing(tails.size, misses))
  }

  spent
}

fn find_remainders(
  firsts: [Tree],
  column: Column,
  total: Int,
  allowance: Allowance,
) -> List<Difference> {
  proved require are_firsts(firsts, column)
  claim never panics
  claim every difference in result { is_sound(difference, firsts, column, total, allowance) }

  sums = Range.around(total, allowance)
  var found = List<Difference>()
  for tree, first in firsts {
    rests = column.runs_from(first.end)
    for rest in runs.count_below(rests, first.amount - sums.high)..rests.size {
      if first.amount - rests[rest].sum < sums.low { break }

      // This also rules out a run that's empty, or all zeros.
      if sums.has(first.amount + rests[rest].sum) { continue }
      children = first.as_run().followed_by(rests[rest])
      found.push(Difference { step: Step { tree, rest }, children })
    }
  }

  found
}

fn find_mixes(
  firsts: [Tree],
  column: Column,
  total: Int,
  allowance: Allowance,
) -> List<Difference> {
  proved require are_firsts(firsts, column)
  claim never panics
  claim every difference in result { is_sound(difference, firsts, column, total, allowance) }

  var found = List<Difference>(), amounts = List<Int>()
  for tree, first in firsts {
    amounts.clear()
    amounts.push(first.amount)
    for rest, tail in column.tails_from(first.end) {
      invariant amounts.first() == first.amount

      amounts.truncate(1)
      amounts.extend(tail.amounts)
      for signs in mixes.find(amounts, total, allowance) {
        children = first.as_run().followed_by(tail.run)
        found.push(Difference { step: Step { tree, rest }, children, signs })
      }
    }
  }

  found
}

// Whether `total` is a difference of children with these amounts.
pub fn matches(amounts: [Int], total: Int, allowance: Allowance) -> Bool {
  claim never panics

  first = amounts.first() else return false
  others = amounts[1..].sum(amount => i128(amount))
  sums = Range.around(total, allowance)
  (sums.has(first - others) and not sums.has(first + others))
    or not mixes.find(amounts, total, allowance).is_empty()
}
