// What a search still promises when it has left some sums out.
// These are beside the private modules, since they ask the chart which sums those were.
import random
import ./subtotals { Breadth, Options, Placement, Recovery, Row, Tie }
import ./chart { Chart, Rules }
import ./hints { Hints }
import ./tests/helpers { expect_best_of, layered_listing, nested_table, with_random_hints }
import ./tests/model { Listing, Run }
import ./tests/reports { Style }

// This is all that the model takes from the search. It finds the trees and ranks them by itself.
fn tried_runs(rows: [Row], options: Options, breadth: Breadth) -> Set<Run> {
  rules = Rules { allowance: options.allowance, side: options.side, breadth }
  searched = Chart.new(rows, rules, Hints.new(rows, options.total_words))
  var tried = Set<Run>()
  for end in 0..=rows.size {
    column = searched.column(0, end)
    for start in 0..end {
      for run in column.runs_from(start) { tried.add(Run { start, end, sum: run.sum }) }
    }
  }

  tried
}

// A tie has to come from a reading that adds up, whether or not the search could have tried it.
fn expect_real_ties(listing: Listing, found: Recovery) {
  rank = model.explained_and_votes(listing.rows, model.reading_of(found.forest))
  for tie in found.ties {
    expect listing.readings[(0, listing.rows.size)].any(reading => {
      reading[tie.row] == model.spot_of(tie.other)
        and model.explained_and_votes(listing.rows, reading) == rank
    })
  }
}

fn expect_narrow_searches_agree(listing: Listing) {
  all_runs = tried_runs(listing.rows, listing.options, Int.max_value())
  for breadth in [1, 2, 4] {
    found = subtotals.recover(listing.rows, Options { ..listing.options, breadth })
    tried = tried_runs(listing.rows, listing.options, breadth)
    expect found.is_exhaustive == (tried == all_runs)
    if found.is_exhaustive {
      expect_best_of(listing, found)
    } else {
      expect_best_of(listing.narrowed_to(tried), found)
      expect_real_ties(listing, found)
    }
  }
}

test "a narrow search of a report agrees with the model, on the readings that it tried" (
  seed: Int,
) {
  set_time_limit(120s)
  var rng = random.new(seed)
  expect_narrow_searches_agree(layered_listing(edit rng))
}

test "a narrow search of a crowded table agrees with the model, on the readings that it tried" (
  seed: Int,
) {
  set_time_limit(120s)
  var rng = random.new(seed)
  plain = nested_table(rng.between(8, 12), edit rng)
  rows = if rng.chance(0.5) { plain } else { with_random_hints(plain, edit rng) }
  if Listing.of_at_most(3000, rows, Options { allowance: rng.below(3) / 2 }) is some(listing) {
    expect_narrow_searches_agree(listing)
  }
}

// A zero between two sections could be in the second, or directly under the grand total. A limited
// search doesn't promise to try both in every report, so these are fixed samples.
test "a limited search of a long report marks just the zeros between sections, and their totals" {
  report = reports.generate(Style { fanouts: [40, 3] }, each(0..10))
  var rows = List<Row>(), zeros = List<(Int, Int)>(), section_start = 0
  for at, row in report.rows[..report.rows.size - 1] {
    rows.push(row)
    if report.spans[at] == 1 { continue }
    if at % 3 == 0 {
      rows.insert(section_start, Row { amount: 0 })
      zeros.push((section_start, rows.size - 1))
    }

    section_start = rows.size
  }

  grand_total = rows.size
  rows.push(report.rows[report.rows.size - 1])
  found = subtotals.recover(rows, Options { side: :below, breadth: 32 })
  expect not found.is_exhaustive and not zeros.is_empty()
  expect found.ties == zeros.flat_map(((zero, total)) => [
    Tie { row: zero, other: Placement { parent: total, start: zero, end: zero + 1 } },
    Tie { row: total, other: Placement { parent: grand_total, start: zero, end: total + 1 } },
  ])
}
