// The sums that one stretch of the table can have, depending on which of its rows are subtotals.
//
// Each subtotal could also be a detail, so their number can double with each one, and matching them
// to a total is the subset sum problem. That's why only the most promising are kept.

import sorted

// A count that stops at 2, which stands for two or more.
pub type Few = u8 where it <= 2

// What the caller has said for some subtotals: how many are marked as such, and the hints' votes.
// The fields are compared in order, so no number of votes makes up for one mark.
pub data Backing { marks: Int = 0, votes: Int = 0 }
pub Backing is Ordered

pub fn Backing.plus(self, other: Backing) -> Backing {
  Backing { marks: @marks + other.marks, votes: @votes + other.votes }
}

pub fn Backing.minus(self, other: Backing) -> Backing {
  Backing { marks: @marks - other.marks, votes: @votes - other.votes }
}

// Stands for all the runs of adjacent trees that cover the same rows and have this sum. It has the
// most backing, subtotals and merit of those that meet the most marks. Merit says how promising a
// run is, and leaves the votes out, so that misleading hints can't crowd out a sum.
pub data Run {
  sum: i128 = 0,
  backing: Backing = Backing {},
  subtotals: Int = 0,
  merit: Int = 0,
  // The most trees other than zeros that any of the runs has, if those are all subtotals. This is
  // none if every run has a detail that isn't zero.
  sections: Few? = 0,
}

// No list is longer than this.
pub const most_rows = 1 << 56

// The run's numbers are no larger than this many rows could make them, which rules out overflow.
pub spec fn fits(run: Run, rows: Int) -> Bool {
  -(1 << 63) * rows <= run.sum <= (1 << 63) * rows
    and 0 <= run.backing.marks <= rows
    and -4 * rows <= run.backing.votes <= 4 * rows
    and 0 <= run.subtotals <= rows
    and 0 <= run.merit <= 5 * rows
}

pub spec fn all_fit(runs: [Run], rows: Int) -> Bool {
  every run in runs { fits(run, rows) }
}

pub fn Run.followed_by(self, rest: Run) -> Run {
  Run {
    sum: @sum + rest.sum,
    backing: @backing.plus(rest.backing),
    subtotals: @subtotals + rest.subtotals,
    merit: @merit + rest.merit,
    sections: if @sections is some(own) and rest.sections is some(more) {
      min(own + more, 2)
    } else {
      none
    },
  }
}

// The best of both runs, with this one's sum.
pub fn Run.improved_by(self, other: Run) -> Run {
  sections = if @sections is some(own) { max(own, other.sections else own) } else { other.sections }
  if @backing.marks > other.backing.marks { return Run { ..self, sections } }
  if @backing.marks < other.backing.marks { return Run { ..other, sum: @sum, sections } }

  Run {
    sum: @sum,
    backing: Backing { ..@backing, votes: max(@backing.votes, other.backing.votes) },
    subtotals: max(@subtotals, other.subtotals),
    merit: max(@merit, other.merit),
    sections,
  }
}

pub spec fn is_rising(runs: [Run]) -> Bool {
  every later, run in runs {
    every earlier in 0..later { runs[earlier].sum < run.sum }
  }
}

pub fn count_below(runs: [Run], sum: i128) -> Int {
  proved require is_rising(runs)
  claim 0 <= result <= runs.size and every at, run in runs { (at < result) == (run.sum < sum) }

  runs.partition_point(run => run.sum < sum)
}

// The run has the sum and the backing of one of `runs`, or of `first` followed by one of `rests`.
pub spec fn comes_from(run: Run, runs: [Run], first: Run, rests: [Run]) -> Bool {
  (any known in runs { run.sum == known.sum and run.backing == known.backing })
    or any rest in rests {
      run.sum == first.sum + rest.sum and run.backing == first.backing.plus(rest.backing)
    }
}

// Returns `runs`, along with `first` followed by each of `rests`. All are in order of their sums.
pub fn merged(runs: [Run], first: Run, rests: [Run], rows: ProofOnly<Int>) -> List<Run> {
  proved require is_rising(runs) and is_rising(rests)
  proved require rows <= most_rows and all_fit(runs, rows)
  proved require fits(first, most_rows) and all_fit(rests, most_rows)
  proved require every rest in rests { fits(first.followed_by(rest), rows) }
  claim never panics
  claim is_rising(result) and all_fit(result, rows)
  claim every run in result { comes_from(run, runs, first, rests) }

  var all = List<Run>(), next = 0
  all.reserve(runs.size + rests.size)
  for rest in rests {
    // Each run is added after all those with smaller sums.
    invariant is_rising(all) and all_fit(all, rows) and 0 <= next <= runs.size
    invariant every done in all { next == runs.size or done.sum < runs[next].sum }

    var run = first.followed_by(rest)
    while next < runs.size and runs[next].sum <= run.sum {
      invariant is_rising(all)
        and all_fit(all, rows)
        and 0 <= next <= runs.size
        and run.sum == first.sum + rest.sum
      invariant comes_from(run, runs, first, rests) and fits(run, rows)
      invariant every done in all { comes_from(done, runs, first, rests) }
      invariant every done in all { next == runs.size or done.sum < runs[next].sum }
      invariant every done in all { done.sum < run.sum }

      if runs[next].sum < run.sum {
        all.push(runs[next])
      } else {
        run = run.improved_by(runs[next])
      }

      next += 1
    }

    all.push(run)
  }

  all.extend(runs[next..])
  all
}

// How many sums to keep for each stretch of rows.
pub type Breadth = Int where it >= 1

// The search's work grows with the breadth times the square of the rows, so a short table can
// afford to try far more sums, and usually tries them all.
pub fn default_breadth(row_count: Size) -> Breadth {
  side = max(row_count, 1)
  max(32, 4_000_000 / side / side)
}

// Keeps the `breadth` runs with the most marks, and then the most merit. It also keeps the one that
// the hints favor, and the one in which every row is a detail, which a long list with many chance
// sums needs. The one with `marked_sum` is the same, but for the rows that are marked as subtotals.
pub fn narrow(edit runs: List<Run>, breadth: Breadth, flat_sum: i128, marked_sum: i128) {
  claim never panics
  claim if is_rising(old runs) { is_rising(runs) }
  claim every run in runs { (old runs).has(run) }

  if runs.size - 2 <= breadth { return }

  var ranks = runs.map(run => run.rank())
  sorted.select_nth(edit ranks, ranks.size - breadth, (a, b) => a < b)
  lowest = ranks[ranks.size - breadth]
  favored = runs.max_by(run => (run.backing, run.merit))?.sum
  var room_at_lowest = breadth - ranks.count(rank => rank > lowest)
  runs.retain(run => {
    if run.rank() == lowest { room_at_lowest -= 1 }
    is_among_best = run.rank() > lowest or (run.rank() == lowest and room_at_lowest >= 0)
    is_among_best or run.sum == flat_sum or run.sum == marked_sum or run.sum == favored
  })
}

fn Run.rank(self) -> (Int, Int) { (@backing.marks, @merit) }
