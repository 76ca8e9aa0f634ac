// Works out what the runs of trees that end at one position can add up to, going up the table.

part proofs/columns

import ./bounds { Bounds, Range, are_reachable, is_reachable }
import ./differences { Tail }
import ./forest { Mark }
import ./rules { Rules }
import ./runs { Backing, KeptSums, Run, all_fit, fits, is_rising, most_rows }
import ./trees { Tree }
import ./work { Work }

// The runs that end at `end`. Those from each start are in order of their sums.
pub type Column {
  pub readonly end: Int,
  pub readonly cells: List<List<Run>>,
  // These are laid out like the cells. The list is empty unless the row at `end` may be a mix.
  pub readonly tails: List<List<Tail>> = [],
  // No run starts further up than this.
  top_run: Int,
  // These are for all its rows so far.
  pub readonly kept: KeptSums = KeptSums {},
  pub readonly is_exhaustive: Bool = true,
  pub readonly spent: Work = 0,
}
  claim @cells.size > 0 and @cells[0] == [Run {}]
  claim @cells.size - 1 <= @end <= most_rows
  claim every rows, cell in @cells { is_rising(cell) and all_fit(cell, rows) }
  claim @kept.fit(@cells.size)
  claim @tails.is_empty() or @tails.size == @cells.size
  claim every rows, cell in @tails {
    every tail in cell {
      fits(tail.run, rows) and (rows > 0 or tail.amounts.is_empty())
    }
  }

pub fn Column.new(end: Size, may_mix: Bool) -> Column {
  // Most columns of a report with no grand total fit in this, and so never have to grow.
  var cells = List<List<Run>>()
  cells.reserve(16)
  cells.push([Run {}])
  Column { end, cells, top_run: end, tails: if may_mix { [[Tail.empty()]] } else { [] } }
}

pub fn Column.start(self) -> Int { @end + 1 - @cells.size }

pub fn Column.runs_from(self, start: Int) -> [Run] { @cells[@end - start] }

pub fn Column.tails_from(self, start: Int) -> [Tail] {
  if @tails.is_empty() { [] } else { @tails[@end - start] }
}

// Whether a tree that ends at `start` could go on with a run or a tail.
pub fn Column.goes_on_from(self, start: Int) -> Bool {
  not @runs_from(start).is_empty() or not @tails_from(start).is_empty()
}

// Asks for a run from `start` to the end of a column, with one of these sums.
pub data Goal { start: Int, sums: Range, has_evidence: Bool? = none, backing: Backing? = none }

// One way to meet a goal: `trees[start][tree]`, and then `runs_from(its end)[rest]`.
pub data Step { tree: Int, rest: Int }

// The goal that's left after a step whose tree ends at `start`.
pub fn Column.rest_goal(self, start: Int, rest: Int) -> Goal {
  proved require @start() <= start <= @end and 0 <= rest < @runs_from(start).size
  claim never panics
  claim is_reachable(result.sums, most_rows)

  run = @runs_from(start)[rest]
  Goal { start, sums: Range { low: run.sum, high: run.sum }, backing: run.backing }
}

// Whether children that begin with `first` are evidence for their subtotal, with no hint's help.
pub fn is_evidence(first: Tree, column: Column) -> Bool {
  first.end < column.end or first.has_evidence
}

// Adds the runs that start one row further up, with one of `firsts`. This is given only the parts
// of the chart that later columns leave alone. So a column comes out the same when it's worked out
// again, even if it was narrowed.
pub fn Column.extend(
  edit self,
  firsts: [Tree],
  amount: Int,
  mark: Mark?,
  before: Bounds,
  total: Range?,
  rules: Rules,
) {
  proved require can_extend(self, firsts, before, total)
  claim never panics
  claim @end == old @end
  claim @cells.size == old @cells.size + 1 and @cells[..@cells.size - 1] == old @cells
  claim every run in @cells[@cells.size - 1] {
    has_run(firsts, old self, run.sum, run.sum, none, run.backing)
  }

  claim @tails.is_empty() == old @tails.is_empty()
  claim if @tails.last() is some(tails) {
    @tails[..@tails.size - 1] == old @tails and every tail in tails {
      differences.has_amounts(firsts, old self, tail.step, tail.amounts)
    }
  }

  var found = List<Run>()
  for first in firsts[firsts.partition_point(tree => tree.end < @top_run)..] {
    invariant is_rising(found) and all_fit(found, @cells.size)
    invariant every run in found { has_run(firsts, self, run.sum, run.sum, none, run.backing) }

    rests = @runs_from(first.end)
    if rests.is_empty() { continue }
    runs.merge(edit found, first.as_run(), rests, proof_only(@cells.size))
    @spent = @spent.saturating_add(work.of_merging(rests.size, found.size))
  }

  is_all_useful =
    found.size > 1 and before.might_use_all(found[0].sum, found[found.size - 1].sum, total)
  if not is_all_useful { found.retain(run => before.might_use(run.sum, total)) }

  kept = @kept.with_row(amount, mark, rules.kind.contribution(@start() - 1))
  useful = found.size
  if runs.is_crowded(useful, rules.breadth) { runs.narrow(edit found, rules.breadth, kept) }
  if found.size < useful {
    @is_exhaustive = false
    @spent = @spent.saturating_add(work.of_narrowing(useful))
  }

  if not @tails.is_empty() {
    @spent = @spent.saturating_add(differences.work_of_finding(firsts, self, total))
    var leads = differences.leads(firsts, self)
    possible = leads.size
    differences.narrow(edit leads, rules.tail_breadth, @cells.size)
    if leads.size < possible { @is_exhaustive = false }
    @spent = @spent.saturating_add(work.of_tails(possible, leads.size))
    @tails.push(differences.tails_of(firsts, self, leads))
  }

  if not found.is_empty() { @top_run = @end - @cells.size }
  @kept = kept
  @cells.push(found)
}
