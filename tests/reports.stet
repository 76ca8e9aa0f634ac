// Makes up reports whose true nesting is known.
import random
import subtotals { Row, Side }

pub data Style {
  // How many children a subtotal has at each level, from the top. Each section at the last level
  // has from `fewest_items` details to twice as many as that says.
  fanouts: List<Int>,
  fewest_items: Int = 1,
  // With :either, each subtotal takes a side at random.
  side: Side = :below,
  has_grand_total: Bool = true,
  has_hints: Bool = false,
  largest_amount: Int = 10_000_000,
  // If there are any of these, each item is one of them, and `largest_amount` isn't used.
  prices: List<Int> = [],
  negative_share: F64 = 0.0,
  zero_share: F64 = 0.0,
  // How often a detail stands where a subtotal below the top would be.
  early_detail_share: F64 = 0.0,
}

fn Style.draw_amount(self, edit rng: random.Rng) -> Int {
  if @prices.is_empty() {
    rng.between(1, @largest_amount)
  } else {
    @prices[rng.below(@prices.size)]
  }
}

// Repeated and round amounts, whose chance sums far outnumber a report's true ones.
pub const price_lists: List<List<Int>> = [
  [500],
  [1299, 2450],
  [999, 1999, 4999],
  [500, 1000, 1500],
  [125, 350, 999, 1299, 2450, 4999, 7800, 15000],
  [500, 1000, 1500, 2000, 2500, 3000, 3500, 4000, 4500, 5000],
]

// `spans[i]` counts row i and the rows under it.
pub data Report { rows: List<Row> = [], spans: List<Int> = [] }

pub fn Report.details(self) -> List<Int> {
  List.filled_by(@spans.size, row => row).filter(row => @spans[row] == 1)
}

// The rows, each marked as what it really is.
pub fn Report.marked_rows(self) -> List<Row> {
  List.filled_by(@rows.size, row => Row {
    ..@rows[row],
    mark: if @spans[row] == 1 { :detail } else { :subtotal },
  })
}

pub fn without_detail_marks(rows: [Row]) -> List<Row> {
  rows.map(row => if row.mark == :detail { Row { ..row, mark: none } } else { row })
}

pub fn generate(style: Style, seed: Int) -> Report {
  var report = Report {}, rng = random.new(seed)
  if style.has_grand_total {
    _ = report.add_tree(style, 0, edit rng)
  } else {
    for _ in 0..style.fanouts[0] { _ = report.add_tree(style, 1, edit rng) }
  }

  report
}

// Returns the amount of the tree's top row.
// allow(deep-input): it goes one level deeper for each of the style's few fanouts.
fn Report.add_tree(edit self, style: Style, depth: Int, edit rng: random.Rng) -> Int {
  require depth <= style.fanouts.size
  decreases style.fanouts.size - depth

  start = @rows.size
  may_be_early = depth > 0 and style.early_detail_share > 0.0
  is_detail = depth == style.fanouts.size or (may_be_early and rng.chance(style.early_detail_share))
  var amount = 0
  if is_detail {
    amount = if rng.chance(style.zero_share) { 0 } else { style.draw_amount(edit rng) }
    if rng.chance(style.negative_share) { amount = -amount }
  } else {
    usual = style.fanouts[depth]
    count = if depth == style.fanouts.size - 1 {
      rng.between(style.fewest_items, 2 * usual)
    } else {
      usual
    }

    for _ in 0..count { amount += @add_tree(style, depth + 1, edit rng) }
  }

  label = if is_detail { "Item" } else { "Total" }
  row = if style.has_hints { Row { label, amount, depth } } else { Row { amount } }
  is_above = style.side == :above or (style.side == :either and rng.chance(0.5))
  at = if is_above { start } else { @rows.size }
  @rows.insert(at, row)
  @spans.insert(at, @rows.size - start)
  amount
}
