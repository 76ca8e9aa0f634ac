import random
import subtotals { Options, Row, Side }
import ./helpers {
  expect_best_of, layered_listing, nested_table, rows_of, signed_table, with_random_hints,
  with_random_marks, with_random_net_hints,
}
import ./model { Listing, Spot }
import ./samples { subtracting }

fn expect_agreement(rows: [Row], options: Options) {
  expect_full_search_agrees(Listing.new(rows, options))
}

fn expect_full_search_agrees(listing: Listing) {
  found = subtotals.recover(listing.rows, listing.options)
  expect found.is_exhaustive
  expect_best_of(listing, found)
}

test "every table of up to five rows from -1 to 2 agrees with the model" {
  set_time_limit(120s)
  for size in 0..=5 {
    for code in 0..4.pow(size) {
      amounts = List.filled_by(size, at => code / 4.pow(at) % 4 - 1)
      expect_agreement(rows_of(amounts), Options {})
    }
  }
}

// Small amounts make chance sums and ties common.
fn crowded_table(edit rng: random.Rng) -> List<Row> {
  lowest = -rng.below(4)
  List.filled_by(rng.between(4, 8), _ => Row { amount: lowest + rng.below(9) })
}

test "crowded tables agree with the model" (seed: Int) {
  var rng = random.new(seed)
  rows = crowded_table(edit rng)
  options = Options { allowance: rng.below(4) / 3 }
  hinted = with_random_hints(rows, edit rng)
  for side in Side.all {
    expect_agreement(rows, Options { ..options, side })
    expect_agreement(hinted, Options { ..options, side })
  }
}

test "tables with several levels agree with the model" (seed: Int) {
  set_time_limit(120s)
  var rng = random.new(seed)
  rows = nested_table(rng.between(7, 9), edit rng)
  options = Options { allowance: rng.below(8) / 7, side: Side.all[rng.below(3)] }
  expect_agreement(rows, options)
  expect_agreement(with_random_hints(rows, edit rng), options)
}

test "reports with subtotals of subtotals agree with the model" (seed: Int) {
  set_time_limit(120s)
  var rng = random.new(seed)
  expect_full_search_agrees(layered_listing(edit rng))
}

// The length of each root's tree, and whether that root is above its rows.
fn root_shapes(reading: [Spot]) -> List<(Int, Bool)> {
  var shapes = List<(Int, Bool)>()
  for row, spot in reading {
    if spot.parent is none { shapes.push((spot.end - spot.start, row < spot.end - 1)) }
  }

  shapes
}

// The reading with the least of this is preferred.
fn preference(rows: [Row], reading: [Spot]) -> (Bool, Int, List<(Int, Bool)>) {
  is_in_pieces = not model.is_one_explaining_tree(rows, reading)
  (is_in_pieces, -model.subtotal_count(rows, reading), root_shapes(reading))
}

fn expect_preferred_reading(rows: [Row], options: Options = Options {}) {
  best = Listing.new(rows, options).best_readings()
  chosen = model.reading_of(subtotals.recover(rows, options).forest)
  expect best.map(reading => preference(rows, reading)).min() == preference(rows, chosen)
}

test "with no hints, a tie goes to one tree, the most subtotals, shorter trees, then totals below" (
  seed: Int,
) {
  var rng = random.new(seed)
  rows = if rng.chance(0.5) { crowded_table(edit rng) } else { nested_table(8, edit rng) }
  expect_preferred_reading(rows)
}

test "with differences, a tie is settled by the same preferences" (seed: Int) {
  var rng = random.new(seed)
  expect_preferred_reading(signed_table(7, edit rng), subtracting)
}

test "with marks, a tie is settled by the same preferences" (seed: Int) {
  var rng = random.new(seed)
  plain = if rng.chance(0.5) { crowded_table(edit rng) } else { nested_table(8, edit rng) }
  rows = with_random_marks(plain, edit rng)
  expect_preferred_reading(rows)
}

test "hints never make fewer rows explained" (seed: Int) {
  var rng = random.new(seed)
  rows = crowded_table(edit rng) + crowded_table(edit rng)
  hinted_rows = with_random_hints(rows, edit rng)
  plain = model.explained(rows, model.reading_of(subtotals.recover(rows).forest))
  hinted = model.explained(hinted_rows, model.reading_of(subtotals.recover(hinted_rows).forest))
  expect hinted >= plain
}

test "hints don't change how many rows are explained, unless neighbors are equal" (seed: Int) {
  var rng = random.new(seed)
  var rows = crowded_table(edit rng) + crowded_table(edit rng)
  rows.dedup()
  hinted_rows = with_random_hints(rows, edit rng)
  plain = model.explained(rows, model.reading_of(subtotals.recover(rows).forest))
  hinted = model.explained(rows, model.reading_of(subtotals.recover(hinted_rows).forest))
  expect hinted == plain
}

test "a search that's still full at a low breadth gives the same answer" (seed: Int) {
  var rng = random.new(seed)
  rows = with_random_hints(crowded_table(edit rng), edit rng)
  found = subtotals.recover(rows, Options { breadth: rng.between(1, 4) })
  full = subtotals.recover(rows)
  expect found.forest.flatten() == rows
  if found.is_exhaustive {
    expect found.forest.nodes == full.forest.nodes and found.ties == full.ties
  }
}

type FewAmounts = List<Int> where it.size <= 6

test "any amounts and allowance agree with the model" (
  amounts: FewAmounts,
  allowance: subtotals.Allowance,
) {
  expect_agreement(rows_of(amounts), Options { allowance })
}

test "with differences, every table of up to five rows from -1 to 2 agrees with the model" {
  set_time_limit(120s)
  for size in 0..=5 {
    for code in 0..4.pow(size) {
      amounts = List.filled_by(size, at => code / 4.pow(at) % 4 - 1)
      expect_agreement(rows_of(amounts), subtracting)
    }
  }
}

test "tables with differences agree with the model" (seed: Int) {
  set_time_limit(120s)
  var rng = random.new(seed)
  plain = signed_table(rng.between(5, 12), edit rng)
  side = Side.all[rng.below(3)]
  options = Options { allowance: rng.below(4) / 3, side, allows_differences: true }
  listing = Listing.of_at_most(3000, plain, options) else return
  expect_full_search_agrees(listing)
  expect_agreement(with_random_net_hints(plain, edit rng), options)
}

test "with differences, any amounts and allowance agree with the model" (
  amounts: FewAmounts,
  allowance: subtotals.Allowance,
) {
  expect_agreement(rows_of(amounts), Options { allowance, allows_differences: true })
}

test "marked tables agree with the model" (seed: Int) {
  set_time_limit(120s)
  var rng = random.new(seed)
  plain = if rng.chance(0.5) { crowded_table(edit rng) } else { nested_table(8, edit rng) }
  options = Options { allowance: rng.below(4) / 3, side: Side.all[rng.below(3)] }
  rows = with_random_marks(plain, edit rng)
  expect_agreement(rows, options)
  expect_agreement(with_random_hints(rows, edit rng), options)
}

test "marked reports agree with the model" (seed: Int) {
  set_time_limit(120s)
  var rng = random.new(seed)
  listing = layered_listing(edit rng)
  expect_agreement(with_random_marks(listing.rows, edit rng), listing.options)
}

test "marked tables with differences agree with the model" (seed: Int) {
  set_time_limit(120s)
  var rng = random.new(seed)
  rows = with_random_marks(signed_table(rng.between(5, 12), edit rng), edit rng)
  options = Options { allowance: rng.below(4) / 3, allows_differences: true }
  listing = Listing.of_at_most(3000, rows, options) else return
  expect_full_search_agrees(listing)
  expect_agreement(with_random_net_hints(rows, edit rng), options)
}
