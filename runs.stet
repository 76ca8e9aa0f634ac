// The sums that one stretch of the table can have, depending on which of its rows are subtotals.
//
// Each subtotal could also be a detail, so their number can double with each one, and matching them
// to a total is the subset sum problem. That's why only the most promising are kept.

import sorted
import ./forest { Mark }

// A count that stops at 2, which stands for two or more.
pub type Few = u8 where it <= 2

// What the caller has said for some subtotals: how many are marked as such, and the hints' votes.
// The fields are compared in order, so no number of votes makes up for one mark.
pub data Backing { marks: Int = 0, votes: Int = 0 }
pub Backing is Ordered

pub fn Backing.plus(self, other: Backing) -> Backing {
  Backing { marks: @marks + other.marks, votes: @votes + other.votes }
}

pub fn Backing.minus(self, other: Backing) -> Backing {
  Backing { marks: @marks - other.marks, votes: @votes - other.votes }
}

// Stands for all the runs of adjacent trees that cover the same rows and have this sum. It has the
// most backing, subtotals and merit of those that meet the most marks. Merit says how promising a
// run is, and leaves the votes out, so that misleading hints can't crowd out a sum.
pub data Run {
  sum: i128 = 0,
  backing: Backing = Backing {},
  subtotals: Int = 0,
  merit: Int = 0,
  // The most trees other than zeros that any of the runs has, if those are all subtotals. This is
  // none if every run has a detail that isn't zero.
  sections: Few? = 0,
}

// No list is longer than this.
pub const most_rows = 1 << 56

// The run's numbers are no larger than this many rows could make them, which rules out overflow.
pub spec fn fits(run: Run, rows: Int) -> Bool {
  -(1 << 63) * rows <= run.sum <= (1 << 63) * rows
    and 0 <= run.backing.marks <= rows
    and -4 * rows <= run.backing.votes <= 4 * rows
    and 0 <= run.subtotals <= rows
    and 0 <= run.merit <= 5 * rows
}

pub spec fn all_fit(runs: [Run], rows: Int) -> Bool {
  every run in runs { fits(run, rows) }
}

pub fn Run.followed_by(self, rest: Run) -> Run {
  Run {
    sum: @sum + rest.sum,
    backing: @backing.plus(rest.backing),
    subtotals: @subtotals + rest.subtotals,
    merit: @merit + rest.merit,
    sections: if @sections is some(own) and rest.sections is some(more) {
      min(own + more, 2)
    } else {
      none
    },
  }
}

// The best of both runs, with this one's sum.
pub fn Run.improved_by(self, other: Run) -> Run {
  sections = if @sections is some(own) { max(own, other.sections else own) } else { other.sections }
  if @backing.marks > other.backing.marks { return Run { ..self, sections } }
  if @backing.marks < other.backing.marks { return Run { ..other, sum: @sum, sections } }

  Run {
    sum: @sum,
    backing: Backing { ..@backing, votes: max(@backing.votes, other.backing.votes) },
    subtotals: max(@subtotals, other.subtotals),
    merit: max(@merit, other.merit),
    sections,
  }
}

pub spec fn is_rising(runs: [Run]) -> Bool {
  every later, run in runs {
    every earlier in 0..later { runs[earlier].sum < run.sum }
  }
}

pub fn count_below(runs: [Run], sum: i128) -> Int {
  proved require is_rising(runs)
  claim 0 <= result <= runs.size and every at, run in runs { (at < result) == (run.sum < sum) }

  // Most rows are nowhere near what a long stretch adds up to.
  if runs.is_empty() or sum <= runs[0].sum { return 0 }
  if sum > runs[runs.size - 1].sum { return runs.size }

  runs.partition_point(run => run.sum < sum)
}

// The run has the sum and the backing of one of `runs`, or of `first` followed by one of `rests`.
pub spec fn comes_from(run: Run, runs: [Run], first: Run, rests: [Run]) -> Bool {
  (any known in runs { run.sum == known.sum and run.backing == known.backing })
    or any rest in rests {
      run.sum == first.sum + rest.sum and run.backing == first.backing.plus(rest.backing)
    }
}

// Adds `first` followed by each of `rests`. All are in order of their sums. There can be far more
// runs than rests, so this moves them only to make room, and then in blocks.
pub fn merge(edit runs: List<Run>, first: Run, rests: [Run], rows: ProofOnly<Int>) {
  proved require is_rising(runs) and is_rising(rests)
  proved require rows <= most_rows and all_fit(runs, rows)
  proved require fits(first, most_rows) and all_fit(rests, most_rows)
  proved require every rest in rests { fits(first.followed_by(rest), rows) }
  claim never panics
  claim is_rising(runs) and all_fit(runs, rows)
  claim every run in runs { comes_from(run, old runs, first, rests) }

  if runs.is_empty() {
    // Most trees are single details, which change nothing else.
    runs = if first == Run { sum: first.sum, sections: none } {
      rests.map(rest => Run { ..rest, sum: first.sum + rest.sum, sections: none })
    } else {
      rests.map(rest => first.followed_by(rest))
    }

    return
  }

  var insertions = List<Insertion>(), next = 0
  insertions.reserve(rests.size)
  for done, rest in rests {
    invariant 0 <= next <= runs.size and runs.size == old runs.size
    invariant every at, known in runs { known.sum == (old runs)[at].sum }
    invariant all_fit(runs, rows) and are_in_place(runs, insertions)
    invariant every known in runs { comes_from(known, old runs, first, rests) }
    invariant every fresh in insertions {
      fresh.at <= next
        and fits(fresh.run, rows)
        and comes_from(fresh.run, old runs, first, rests)
        and (done == rests.size or fresh.run.sum < first.sum + rests[done].sum)
    }

    invariant next == 0 or done == rests.size or runs[next - 1].sum < first.sum + rests[done].sum

    run = first.followed_by(rest)
    while next + stride < runs.size and runs[next + stride].sum < run.sum { next += stride }
    while next < runs.size and runs[next].sum < run.sum { next += 1 }
    if next < runs.size and runs[next].sum == run.sum {
      runs[next] = runs[next].improved_by(run)
    } else {
      insertions.push(Insertion { at: next, run })
    }
  }

  insert_all(edit runs, insertions)
}

// How many runs to pass over at a time, in looking for a sum.
const stride = 8

// A run that belongs just before the one that's now at this position.
data Insertion { at: Int, run: Run }

// The insertions are in order, and each one's sum lies between those of its neighbors.
spec fn are_in_place(runs: [Run], insertions: [Insertion]) -> Bool {
  every later, insertion in insertions {
    Insertion { at, run } = insertion
    0 <= at <= runs.size
      and (every index, known in runs {
        if index < at { known.sum < run.sum } else { known.sum > run.sum }
      })
      and every earlier in 0..later {
        insertions[earlier].at <= at and insertions[earlier].run.sum < run.sum
      }
  }
}

fn insert_all(edit runs: List<Run>, insertions: [Insertion]) {
  proved require is_rising(runs) and are_in_place(runs, insertions)
  claim never panics
  claim is_rising(runs)
  claim every run in runs {
    (old runs).has(run) or any insertion in insertions { insertion.run == run }
  }

  var end = runs.size
  runs.grow_by(insertions.size, Run {})
  for earlier, Insertion { at, run } in reverse insertions {
    invariant end == (insertions.get(earlier)?.at else old runs.size)
    invariant every index in 0..end { runs[index] == (old runs)[index] }
    invariant every index in end + earlier..runs.size {
      ((old runs).has(runs[index]) or any insertion in insertions { insertion.run == runs[index] })
        and (end == 0 or (old runs)[end - 1].sum < runs[index].sum)
        and (earlier == 0 or insertions[earlier - 1].run.sum < runs[index].sum)
        and every before in end + earlier..index { runs[before].sum < runs[index].sum }
    }

    if at < end { runs.copy_items(at, at + earlier + 1, end - at) }
    runs[at + earlier] = run
    end = at
  }
}

// How many sums to keep for each stretch of rows.
pub type Breadth = Int where it >= 1

// The search's work grows with the breadth times the square of the rows, so a short table can
// afford to try far more sums, and usually tries them all.
pub fn default_breadth(row_count: Size) -> Breadth {
  side = max(row_count, 1)
  max(32, 4_000_000 / side / side)
}

// Each level can be one more run to keep for a stretch, and few reports have more under one total.
const most_even_levels = 6

// Whether exact trees with all their details at the same level could have this sum, if their rows
// add up to `flat_sum`. The rows then count each detail once for each level.
pub fn has_even_levels(sum: i128, flat_sum: i128) -> Bool {
  proved require -(1 << 63) * most_rows <= sum <= (1 << 63) * most_rows
  claim never panics

  for levels in 1..=most_even_levels {
    if sum * levels == flat_sum { return true }
  }

  false
}

// The sums that a stretch of rows has in the readings which must be tried, whatever their merit.
// Where amounts repeat, chance sums have more merit than true ones, and would crowd these out.
pub data KeptSums {
  // Every row is a detail. The readings with even levels follow from this sum too.
  flat: i128 = 0,
  // The only subtotals are the rows that are marked as such.
  marked: i128 = 0,
  // The rows are read as in the search's guide. Without one, this is the same as `flat`.
  guided: i128 = 0,
}

// The sums are no larger than this many rows could make them, which rules out overflow.
pub spec fn KeptSums.fit(self, rows: Int) -> Bool {
  most = (1 << 63) * rows
  -most <= @flat <= most and -most <= @marked <= most and -most <= @guided <= most
}

// The sums for one more row. `contribution` is what the guide has for it.
pub fn KeptSums.with_row(self, amount: Int, mark: Mark?, contribution: Int?) -> KeptSums {
  KeptSums {
    flat: @flat + amount,
    marked: if mark == :subtotal { @marked } else { @marked + amount },
    guided: @guided + (contribution else amount),
  }
}

fn KeptSums.has(self, sum: i128) -> Bool {
  proved require -(1 << 63) * most_rows <= sum <= (1 << 63) * most_rows

  has_even_levels(sum, @flat) or sum == @marked or sum == @guided
}

// Runs and tails both keep these two beyond the breadth: the one that the hints favor, and the one
// in which every row is a detail.
const room_beyond_breadth = 2

// Whether a stretch with this many runs or tails has to be narrowed. If there's room for them all,
// dropping any would save next to nothing, and the search would no longer be full.
pub fn is_crowded(count: Size, breadth: Breadth) -> Bool { count - room_beyond_breadth > breadth }

// Keeps the `breadth` runs with the most merit, taking first those that meet the most marks. It
// also keeps the one that the hints favor, and those with one of the `kept` sums.
pub inline fn narrow(edit runs: List<Run>, breadth: Breadth, kept: KeptSums) {
  proved require is_crowded(runs.size, breadth) and all_fit(runs, most_rows)
  claim never panics
  claim if is_rising(old runs) { is_rising(runs) }
  claim every run in runs { (old runs).has(run) }

  favored = runs.max_by(run => (run.backing.marks, run.backing.votes, run.merit))
    else panic("there are more runs than the breadth")
  (most_marks, favored_sum) = (favored.backing.marks, favored.sum)
  var ranks = runs.map(run => run.rank(most_marks))
  sorted.select_nth(edit ranks, ranks.size - breadth, (a, b) => a < b)
  lowest = ranks[ranks.size - breadth]
  var room_at_lowest = breadth - ranks.count(rank => rank > lowest)
  runs.retain(run => {
    rank = run.rank(most_marks)
    if rank == lowest { room_at_lowest -= 1 }
    is_among_best = rank > lowest or (rank == lowest and room_at_lowest >= 0)
    is_among_best or kept.has(run.sum) or run.sum == favored_sum
  })
}

// No merit makes up for meeting fewer marks. One number is quicker to compare than a pair.
fn Run.rank(self, most_marks: Int) -> Int {
  if @backing.marks == most_marks { @merit } else { @merit - 6 * most_rows }
}
