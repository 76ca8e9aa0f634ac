import random
import subtotals { Forest, Mark, Options, Recovery, Row, Side }
import ./model { Listing, Spot }
import ./reports { Style }

pub fn rows_of(amounts: [Int]) -> List<Row> { amounts.map(amount => Row { amount }) }

pub fn with_labels(rows: [(Str, Int)]) -> List<Row> {
  rows.map(((label, amount)) => Row { label, amount })
}

// Totals are labeled and stand at depth 0, and the other rows are items at depth 1.
pub fn hinted_rows(amounts: [Int], totals: [Int]) -> List<Row> {
  var rows = amounts.map(amount => Row { label: "Item", amount, depth: 1 })
  for total in totals {
    rows[total] = Row { label: "Total", amount: amounts[total], depth: 0 }
  }

  rows
}

// The sketch of the forest, then "?" if any row is uncertain, and "!" with each row that's a
// conflict.
pub fn outcome(rows: [Row], options: Options = Options {}) -> Text {
  found = subtotals.recover(rows, options)
  doubt = if found.ties.is_empty() { "" } else { "?" }
  warnings = found.conflicts.map(conflict => " !{conflict.row}").join("")
  "{sketch(found.forest)}{doubt}{warnings}"
}

// Writes the amounts in the table's order, with each subtotal's children in brackets beside it, as
// in "[1 2]=3 9=[4 5]". A child that's subtracted comes after "less".
pub fn sketch(forest: Forest) -> Text { sketch_trees(forest, forest.roots) }

fn sketch_trees(forest: Forest, siblings: [Int]) -> Text {
  siblings
    .map(row => {
      if forest.nodes[row].is_subtracted {
        "less {sketch_tree(forest, row)}"
      } else {
        sketch_tree(forest, row)
      }
    })
    .join(" ")
}

fn sketch_tree(forest: Forest, row: Int) -> Text {
  node = forest.nodes[row]
  amount = forest.rows[row].amount
  if not node.is_subtotal() { return "{amount}" }

  children = sketch_trees(forest, node.children)
  if row == node.start { "{amount}=[{children}]" } else { "[{children}]={amount}" }
}

pub fn with_random_hints(rows: [Row], edit rng: random.Rng) -> List<Row> {
  rows.map(row => {
    label = if rng.chance(0.2) { "Total" } else { "Item" }
    Row { ..row, label, depth: if rng.chance(0.7) { rng.below(3) } else { none } }
  })
}

// The same, with net words too.
pub fn with_random_net_hints(rows: [Row], edit rng: random.Rng) -> List<Row> {
  with_random_hints(rows, edit rng).map(row => {
    if rng.chance(0.2) { Row { ..row, label: "Net" } } else { row }
  })
}

// Marks a few of the rows or most of them, whatever they are.
pub fn with_random_marks(rows: [Row], edit rng: random.Rng) -> List<Row> {
  share = [0.15, 0.3, 0.7][rng.below(3)]
  rows.map(row => if rng.chance(share) { Row { ..row, mark: rng.choice(Mark.all) } } else { row })
}

// Draws `size` rows, many of which total the last few trees, so that sums nest several levels deep.
// The amounts are small, so zeros, repeats and chance sums are common too.
pub fn nested_table(size: Int, edit rng: random.Rng) -> List<Row> {
  var amounts = List<Int>(), loose = List<Int>()
  lowest = -rng.below(4)
  for _ in 0..size {
    count = min(rng.below(4), loose.size)
    amount = if count == 0 {
      lowest + rng.below(12)
    } else {
      loose.split_off(loose.size - count).sum()
    }

    amounts.push(amount)
    loose.push(amount)
  }

  if rng.chance(0.5) { amounts.reverse() }
  rows_of(amounts)
}

// The same, but a total may subtract any of its trees after the first, and is always below them.
pub fn signed_table(size: Int, edit rng: random.Rng) -> List<Row> {
  var amounts = List<Int>(), loose = List<Int>()
  lowest = -rng.below(4)
  range = [6, 12, 60][rng.below(3)]
  for _ in 0..size {
    count = if rng.chance(0.6) { 0 } else { min(rng.between(1, 7), loose.size) }
    var amount = if count == 0 { lowest + rng.below(range) } else { 0 }
    for at, child in loose.split_off(loose.size - count) {
      amount += if at > 0 and rng.chance(0.7) { -child } else { child }
    }

    amounts.push(amount)
    loose.push(amount)
  }

  rows_of(amounts)
}

// A short report in three to five levels, with true hints. Its amounts are small, so chance sums
// are common.
pub fn layered_style(edit rng: random.Rng) -> Style {
  shapes: List<List<Int>> = [[2, 2, 1], [2, 2, 2], [3, 2, 1], [2, 3, 1], [2, 1, 2, 1], [1, 2, 2, 1]]
  Style {
    fanouts: shapes[rng.below(shapes.size)],
    side: Side.all[rng.below(3)],
    has_grand_total: rng.chance(0.6),
    has_hints: true,
    largest_amount: [3, 8, 30][rng.below(3)],
    negative_share: [0.0, 0.3][rng.below(2)],
    zero_share: 0.1,
    early_detail_share: 0.2,
  }
}

// Draws a report of 10 to 22 rows, which is room for several subtotals of subtotals to compete.
// It's drawn again if it has too many readings to list quickly.
pub fn layered_listing(edit rng: random.Rng) -> Listing {
  loop {
    style = layered_style(edit rng)
    rows = with_some_hints(reports.generate(style, rng.below(1 << 60)).rows, edit rng)
    side = if rng.chance(0.5) { style.side } else { Side.either }
    options = Options { side, allowance: rng.below(6) / 5 }
    if 10 <= rows.size <= 22 and Listing.of_at_most(2000, rows, options) is some(listing) {
      return listing
    }
  }
}

// Keeps all of the rows' hints, one kind or neither, or replaces them with random ones.
fn with_some_hints(rows: [Row], edit rng: random.Rng) -> List<Row> {
  match rng.below(6) {
    0 => copy rows
    1 => rows.map(row => Row { ..row, label: "" })
    2 => rows.map(row => Row { ..row, depth: none })
    3 => with_random_hints(rows, edit rng)
    else => rows.map(row => Row { amount: row.amount })
  }
}

// The report's rows, as they might have been printed and copied. No depth is misleading, but some
// are lost, and some totals are indented as far as their items, or further.
pub fn layouts(rows: [Row], edit rng: random.Rng) -> List<List<Row>> {
  [
    copy rows,
    rows.map(row => Row { ..row, depth: none }),
    with_lost_depths(rows, edit rng),
    with_totals_moved_in(rows, edit rng),
    with_lost_depths(with_totals_moved_in(rows, edit rng), edit rng),
  ]
}

fn with_lost_depths(rows: [Row], edit rng: random.Rng) -> List<Row> {
  rows.map(row => Row { ..row, depth: if rng.chance(0.2) { none } else { row.depth } })
}

fn with_totals_moved_in(rows: [Row], edit rng: random.Rng) -> List<Row> {
  rows.map(row => {
    extra = if row.label == "Total" { rng.below(3) } else { 0 }
    Row { ..row, depth: row.depth.map(depth => depth + extra) }
  })
}

// Whether `total` is the sum of the first two or more of the amounts that aren't zero.
pub fn totals_several(total: Int, amounts: [Int], allowance: Int) -> Bool {
  parts = amounts.filter(amount => amount != 0)
  for count in 2..=parts.size {
    if (parts[..count].sum() - total).abs() <= allowance { return true }
  }

  false
}

// Expects one of the listing's best readings, with exactly its ties and conflicts. If one tree that
// explains every row is among them, it has to be such a one.
pub fn expect_best_of(listing: Listing, found: Recovery) {
  best = listing.best_readings()
  expect found.forest.flatten() == listing.rows
  chosen = model.reading_of(found.forest)
  expect best.has(chosen)
  expect model.is_one_explaining_tree(listing.rows, chosen)
    == best.any(reading => model.is_one_explaining_tree(listing.rows, reading))
  expect found.conflicts == model.conflicts(listing.rows, listing.options, chosen)

  expect_signs_add_up(found)

  // Of readings that differ only in signs, it's the one that adds the earliest row.
  same_nesting = best.filter(reading => without_signs(reading) == without_signs(chosen))
  expect same_nesting.min_by(reading => reading.map(spot => spot.is_subtracted)) == chosen

  for row, spot in chosen {
    expect found.is_uncertain(row) == best.any(reading => reading[row] != spot)
  }

  for tie in found.ties {
    other = model.spot_of(tie.other)
    expect other != chosen[tie.row] and best.any(reading => reading[tie.row] == other)
  }
}

fn without_signs(reading: [Spot]) -> List<Spot> {
  reading.map(spot => Spot { ..spot, is_subtracted: false })
}

// Works out each detail's sign by walking to its root.
pub fn expect_signs_add_up(found: Recovery) {
  forest = found.forest
  var total: i128 = 0
  for detail in found.details {
    var row = detail, factor = 1
    while forest.nodes[row].parent is some(parent) {
      if forest.nodes[row].is_subtracted { factor = -factor }
      row = parent
    }

    expect (forest.nodes[detail].sign == :plus) == (factor == 1)
    total += i128(forest.rows[detail].amount) * factor
  }

  expect forest.signed_total() == total
  gap = forest.roots.sum(root => i128(forest.rows[root].amount)) - total
  expect gap.abs() <= i128(forest.allowance) * (forest.rows.size - found.details.size)
}
