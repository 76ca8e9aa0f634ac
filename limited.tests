// What a search still promises when it has left some sums out.
// These are beside the private modules, since they ask the chart which sums those were.
import random
import ./subtotals { Breadth, Options, Placement, Recovery, Row, Side, Tie }
import ./chart { Chart }
import ./rules { Rules, SearchKind }
import ./searches
import ./trees { Tree }
import ./tests/helpers {
  expect_best_of, expect_signs_add_up, layered_listing, layered_style, layouts, nested_table,
  rows_of, signed_table, with_random_hints, with_random_marks, with_random_net_hints,
}
import ./tests/model { Listing, Run, Span }
import ./tests/reports { Style, without_detail_marks }
import ./tests/samples { subtracting }
import ./tests/statements { Plan }

fn try_chart(rows: [Row], options: Options, breadth: Breadth, kind: SearchKind) -> Chart? {
  rules = Rules {
    kind,
    allowance: options.allowance,
    side: options.side,
    allows_differences: options.allows_differences,
    breadth,
    tail_breadth: breadth,
  }

  Chart.of(rows, rules, searches.hints_of(rows, options))
}

fn chart_of(listing: Listing, breadth: Breadth, kind: SearchKind) -> Chart {
  try_chart(listing.rows, listing.options, breadth, kind) else panic("this search has no budget")
}

// This is all that the model takes from a limited search. It finds the trees and ranks them by
// itself.
fn tried_runs(searched: Chart) -> Set<Run> {
  var tried = Set<Run>()
  for end in 0..=searched.amounts.size {
    column = searched.column(0, end)
    for start in 0..end {
      for run in column.runs_from(start) { tried.add(Run { start, end, sum: run.sum }) }
      if not searched.may_be_difference(end) { continue }
      for tail in column.tails_from(start) {
        trees = searched.mixed_trees(column, start, tail.step)
          .map(id => searched.trees[id.start][id.index])
        tried.add(Run {
          start,
          end,
          sum: tail.run.sum,
          trees: trees.map(tree => (span_of(tree), tree.has_evidence)),
        })
      }
    }
  }

  tried
}

fn span_of(tree: Tree) -> Span { Span { root: tree.root, start: tree.start, end: tree.end } }

// The model also takes this from a search that's cut short.
fn tried_spans(searched: Chart) -> Set<Span> {
  Set.of(searched.trees.flat_map(trees => trees.map(span_of)))
}

// A tie has to come from a reading that adds up, whether or not the search could have tried it.
fn expect_real_ties(listing: Listing, found: Recovery) {
  rank = model.own_rank(listing.rows, model.reading_of(found.forest))
  for tie in found.ties {
    expect listing.readings[(0, listing.rows.size)].any(reading => {
      reading[tie.row] == model.spot_of(tie.other) and model.own_rank(listing.rows, reading) == rank
    })
  }
}

fn expect_limited_searches_agree(listing: Listing) {
  all_runs = tried_runs(chart_of(listing, Int.max_value(), :ordinary(none)))
  for breadth in [1, 2, 4] {
    options = Options { ..listing.options, breadth }
    found = subtotals.recover(listing.rows, options)
    tried = tried_runs(chart_of(listing, breadth, searches.answer(listing.rows, options).kind))
    expect found.is_exhaustive == (tried == all_runs) and not found.is_cut_short
    if found.is_exhaustive {
      expect_best_of(listing, found)
    } else {
      expect_best_of(listing.limited_to(tried), found)
      expect_real_ties(listing, found)
    }
  }

  expect_cut_short_search_agrees(listing)
}

fn cut_short_search(rows: [Row], options: Options = Options {}) -> Recovery {
  searches.search(rows, options, :cut_short) else panic("this search has no budget")
}

fn expect_cut_short_search_agrees(listing: Listing) {
  found = cut_short_search(listing.rows, listing.options)
  expect found.is_cut_short and not found.is_exhaustive

  searched = chart_of(listing, chart.cut_short_breadth, :cut_short)
  expect_best_of(listing.limited_to(tried_runs(searched), tried_spans(searched)), found)
  expect_real_ties(listing, found)
}

test "a limited search of a report agrees with the model, on the readings that it tried" (
  seed: Int,
) {
  set_time_limit(120s)
  var rng = random.new(seed)
  expect_limited_searches_agree(layered_listing(edit rng))
}

test "a limited search of a crowded table agrees with the model, on the readings that it tried" (
  seed: Int,
) {
  set_time_limit(120s)
  var rng = random.new(seed)
  plain = nested_table(rng.between(8, 12), edit rng)
  rows = if rng.chance(0.5) { plain } else { with_random_hints(plain, edit rng) }
  if Listing.of_at_most(3000, rows, Options { allowance: rng.below(3) / 2 }) is some(listing) {
    expect_limited_searches_agree(listing)
  }
}

test "a limited search for differences agrees with the model, on the readings that it tried" (
  seed: Int,
) {
  set_time_limit(120s)
  var rng = random.new(seed)
  plain = signed_table(rng.between(7, 12), edit rng)
  rows = if rng.chance(0.5) { plain } else { with_random_net_hints(plain, edit rng) }
  options = Options { allowance: rng.below(3) / 2, allows_differences: true }
  if Listing.of_at_most(2000, rows, options) is some(listing) {
    expect_limited_searches_agree(listing)
  }
}

test "a limited search of a marked table agrees with the model, on the readings that it tried" (
  seed: Int,
) {
  set_time_limit(120s)
  var rng = random.new(seed)
  allows_differences = rng.chance(0.5)
  size = rng.between(7, 12)
  plain = if allows_differences {
    signed_table(size, edit rng)
  } else {
    nested_table(size, edit rng)
  }

  rows = if rng.chance(0.5) { plain } else { with_random_hints(plain, edit rng) }
  options = Options { allowance: rng.below(3) / 2, allows_differences }
  if Listing.of_at_most(2000, with_random_marks(rows, edit rng), options) is some(listing) {
    expect_limited_searches_agree(listing)
  }
}

// A zero between two sections could be in the second, or directly under the grand total. A limited
// search doesn't promise to try both in every report, so these are fixed samples.
test "after a limited search, just the zeros between sections and their totals are uncertain" {
  report = reports.generate(Style { fanouts: [40, 3] }, each(0..10))
  var rows = List<Row>(), zeros = List<(Int, Int)>(), section_start = 0
  for at, row in report.rows[..report.rows.size - 1] {
    rows.push(row)
    if report.spans[at] == 1 { continue }
    if at % 3 == 0 {
      rows.insert(section_start, Row { amount: 0 })
      zeros.push((section_start, rows.size - 1))
    }

    section_start = rows.size
  }

  grand_total = rows.size
  rows.push(report.rows[report.rows.size - 1])
  found = subtotals.recover(rows, Options { side: :below, breadth: 32 })
  expect not found.is_exhaustive and not zeros.is_empty()
  expect found.ties == zeros.flat_map(((zero, total)) => [
    Tie { row: zero, other: Placement { parent: total, start: zero, end: zero + 1 } },
    Tie { row: total, other: Placement { parent: grand_total, start: zero, end: total + 1 } },
  ])
}

// A report of about 100 rows, in which most rows begin more trees than a cut-short search keeps.
fn variance_style(edit rng: random.Rng) -> Style {
  Style {
    fanouts: [4, 5, 3],
    side: Side.all[rng.below(3)],
    has_hints: true,
    largest_amount: [1, 3, 10][rng.below(3)],
    negative_share: 0.5,
    zero_share: [0.0, 0.5][rng.below(2)],
  }
}

test "a search that's cut short finds the details of a labeled report with a grand total" (
  seed: Int,
) {
  set_time_limit(120s)
  var rng = random.new(seed)
  style = variance_style(edit rng)
  report = reports.generate(style, seed)
  for has_depths in [true, false] {
    rows = if has_depths { report.rows } else { report.rows.map(row => Row { ..row, depth: none }) }
    found = cut_short_search(rows)
    expect found.forest.roots.size == 1
    expect (found.details == report.details()) == found.conflicts.is_empty()

    // Where a total of zero is above its rows and the next total is below its own, depths vote as
    // much for one section as for two. That's a tie after a full search too.
    expect found.conflicts.is_empty() or (has_depths and style.side == :either)
  }
}

test "after any search, a report's subtotals are all found if they're all marked" (seed: Int) {
  set_time_limit(120s)
  var rng = random.new(seed)
  style = Style {
    ..variance_style(edit rng),
    has_hints: false,
    has_grand_total: rng.chance(0.7),
    largest_amount: [3, 100, 10_000][rng.below(3)],
  }

  report = reports.generate(style, seed)
  all_marked = report.marked_rows()
  for plain in [all_marked, without_detail_marks(all_marked)] {
    rows = if rng.chance(0.5) { plain } else { with_random_hints(plain, edit rng) }
    for found in [subtotals.recover(rows, Options { breadth: 1 }), cut_short_search(rows)] {
      expect found.details.all(row => rows[row].mark != :subtotal)
      expect report.details().all(row => rows[row].mark is none or found.details.has(row))
    }
  }
}

test "a search that's cut short keeps a marked total of a long list, wherever it stands" (
  seed: Int,
) {
  var rng = random.new(seed)
  amounts = List.filled_by(80, _ => rng.between(1, 10))
  (start, end) = (rng.between(1, 20), rng.between(60, 79))
  total = if rng.chance(0.5) { start } else { end }
  var rows = rows_of(amounts)
  rows.insert(total, Row { amount: amounts[start..end].sum(), mark: :subtotal })
  expect cut_short_search(rows).forest.nodes[total].is_subtotal()
}

test "a search that's cut short keeps a chain of marked subtotals that each have one child" {
  chain = rows_of([0]) + List.filled(8, Row { amount: 0, mark: :subtotal })
  expect cut_short_search(chain + rows_of([77]), Options { side: :below }).details == [0, 9]
}

test "a search that's cut short keeps a long marked statement whole" {
  report = statements.generate(Plan { results: 30 }, each(0..5))
  rows = report.marked_rows().map(row => Row { amount: row.amount, mark: row.mark })
  found = cut_short_search(rows, subtracting)
  expect found.forest.nodes.map(node => node.end - node.start) == report.spans
}

test "a search that's cut short keeps a long labeled statement whole" {
  report = statements.generate(Plan { results: 30 }, each(0..5))
  rows = report.rows.map(row => Row { ..row, depth: none })
  found = cut_short_search(rows, subtracting)
  expect found.forest.nodes.map(node => node.end - node.start) == report.spans
}

test "after any search of a statement with true total words, wrong details come with a conflict" (
  seed: Int,
) {
  set_time_limit(120s)
  var rng = random.new(seed)
  plan = Plan {
    results: rng.between(1, 2),
    shops: rng.between(1, 2),
    has_grand_total: rng.chance(0.3),
    result_label: "Total",
    largest_amount: [3, 8, 30][rng.below(3)],
    zero_share: 0.1,
  }

  report = statements.generate(plan, seed)
  options = subtracting
  for rows in layouts(report.rows, edit rng) {
    for found in [
      subtotals.recover(rows, options),
      subtotals.recover(rows, Options { ..options, breadth: 1 }),
      cut_short_search(rows, options),
    ] {
      expect_signs_add_up(found)
      expect found.details == report.details() or not found.conflicts.is_empty()
    }
  }
}

test "a search that's cut short keeps the grand total of a list with no hints" (seed: Int) {
  var rng = random.new(seed)
  amounts = List.filled_by(80, _ => rng.between(-10, 10))
  found = cut_short_search(rows_of(amounts + [amounts.sum()]))
  expect found.forest.roots.size == 1
}

test "however short the search is cut, wrong details come with a conflict if the labels are true" (
  seed: Int,
) {
  set_time_limit(120s)
  var rng = random.new(seed)
  style = if rng.chance(0.5) { variance_style(edit rng) } else { layered_style(edit rng) }
  report = reports.generate(Style { ..style, has_grand_total: rng.chance(0.3) }, seed)
  if report.details().size == report.rows.size { return }

  for rows in layouts(report.rows, edit rng) {
    found = cut_short_search(rows)
    expect found.forest.flatten() == rows
    expect found.details == report.details() or not found.conflicts.is_empty()
  }
}

// A mark clears its own row's conflict, which must not have been the only warning.
test "after any search with true labels and some true marks, wrong details come with a conflict" (
  seed: Int,
) {
  set_time_limit(120s)
  var rng = random.new(seed)
  options = Options { allows_differences: rng.chance(0.3) }
  report = if options.allows_differences {
    plan = Plan {
      results: 2,
      shops: rng.between(1, 2),
      result_label: "Total",
      largest_amount: 8,
      zero_share: 0.1,
    }

    statements.generate(plan, seed)
  } else {
    reports.generate(layered_style(edit rng), seed)
  }

  if report.details().size == report.rows.size { return }

  share = [0.2, 0.8][rng.below(2)]
  marked =
    report.marked_rows().map(row => if rng.chance(share) { row } else { Row { ..row, mark: none } })
  for rows in layouts(marked, edit rng) {
    for found in [
      subtotals.recover(rows, options),
      subtotals.recover(rows, Options { ..options, breadth: 1 }),
      cut_short_search(rows, options),
    ] {
      expect found.details == report.details() or not found.conflicts.is_empty()
    }
  }
}

test "a search with a budget gives the whole answer or none, so it's never cut short silently" (
  seed: Int,
) {
  var rng = random.new(seed)
  plain = nested_table(rng.between(8, 18), edit rng)
  rows = if rng.chance(0.5) { plain } else { with_random_hints(plain, edit rng) }
  options = Options { breadth: 4 }
  whole = subtotals.recover(rows, options)
  for budget in List.filled_by(20, power => 1 << power) {
    found = searches.search(rows, options, :ordinary(budget)) else continue
    expect found.forest.nodes == whole.forest.nodes and found.ties == whole.ties
    expect found.is_exhaustive == whole.is_exhaustive and not found.is_cut_short
    return
  }

  panic("no budget was enough")
}

test "finding the ties counts against the budget" {
  rows = rows_of(List.filled(10, 0))
  options = Options { breadth: 32 }
  spent = try_chart(rows, options, 32, :ordinary(none))?.spent else panic("it has no budget")
  expect try_chart(rows, options, 32, :ordinary(spent - 1)) is none
  expect try_chart(rows, options, 32, :ordinary(spent)) is not none
  expect searches.search(rows, options, :ordinary(spent)) is none
}

test "after any search, positive items in levels under a grand total are one tree" (seed: Int) {
  set_time_limit(120s)
  var rng = random.new(seed)
  shapes: List<List<Int>> = [
    [30, 1],
    [16, 4],
    [4, 20],
    [3, 5, 4],
    [2, 1, 12],
    [2, 2, 3, 4],
    [2, 2, 2, 2, 2, 1],
  ]
  style = Style {
    fanouts: shapes[rng.below(shapes.size)],
    side: Side.all[rng.below(3)],
    prices: reports.price_lists[rng.below(reports.price_lists.size)],
  }

  report = reports.generate(style, seed)
  total = report.details().sum(row => report.rows[row].amount)
  options = Options { side: if rng.chance(0.5) { style.side } else { Side.either }, breadth: 1 }
  for found in [subtotals.recover(report.rows, options), cut_short_search(report.rows, options)] {
    expect found.forest.roots.size == 1 and found.forest.signed_total() == total
  }
}

test "with a word on every row, a search that's cut short still follows the depths or the marks" (
  seed: Int,
) {
  set_time_limit(120s)
  var rng = random.new(seed)
  report = reports.generate(variance_style(edit rng), seed)
  marked = report.marked_rows().map(row => Row { ..row, label: "Total", depth: none })
  expect cut_short_search(marked).details == report.details()

  // Each result of the second statement is one more tree from the row where that begins.
  shops = statements.generate(Plan { results: 8, shops: 2 }, seed)
  rows = shops.rows.map(row => Row { ..row, label: "Net" })
  expect cut_short_search(rows, subtracting).forest.roots.size == 2
}
