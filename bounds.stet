// Says which runs can't be the end of any subtotal's children, so that the search can drop them.
// It never rules out a run that could be, whatever the signs of the amounts.

// The numbers `low..=high`.
pub data Range { low: i128, high: i128 }

pub fn Range.around(amount: Int, allowance: Int) -> Range {
  Range { low: i128(amount) - allowance, high: i128(amount) + allowance }
}

pub fn Range.has(self, number: i128) -> Bool { @low <= number <= @high }

fn Range.meets(self, other: Range) -> Bool { @low <= other.high and other.low <= @high }

fn Range.shifted(self, amount: i128) -> Range { Range { low: @low + amount, high: @high + amount } }

// The smallest range that holds both.
fn hull(first: Range?, second: Range?) -> Range? {
  one = first else return second
  other = second else return first
  Range { low: min(one.low, other.low), high: max(one.high, other.high) }
}

// Describes the runs of one or more trees that end at some position.
pub data Bounds {
  // What they add up to.
  sums: Range? = none,
  // What they still lack, to match a total just above them.
  shortfalls: Range? = none,
  // What's left of their first tree, less all the others. This is none unless totals may subtract.
  remainders: Range? = none,
}

// The range is no wider than this many amounts could make it, which rules out overflow.
pub spec fn is_reachable(range: Range?, amounts: Int) -> Bool {
  most = (1 << 63) * amounts
  range is not some(Range { low, high }) or (-most <= low <= most and -most <= high <= most)
}

// A shortfall also counts its total and the allowance.
pub spec fn are_reachable(bounds: Bounds, rows: Int) -> Bool {
  is_reachable(bounds.sums, rows)
    and is_reachable(bounds.shortfalls, rows + 2)
    and is_reachable(bounds.remainders, rows)
}

// Takes in a tree that ends here. `before` is for the position where it starts, and `total` has the
// sums that would match the row above it, if that may be a subtotal.
pub fn Bounds.add_tree(edit self, amount: Int, before: Bounds, total: Range?) {
  @sums = hull(@sums, hull(before.sums, Range.around(0, 0)).map(sums => sums.shifted(amount)))
  @shortfalls =
    hull(@shortfalls, hull(before.shortfalls, total).map(owed => owed.shifted(-i128(amount))))
}

// Takes in the same tree as a child of a difference, either the first or one that's subtracted.
pub fn Bounds.add_to_remainders(edit self, amount: Int, before: Bounds) {
  subtracted = before.remainders.map(left => left.shifted(-i128(amount)))
  @remainders = hull(@remainders, hull(Range.around(amount, 0), subtracted))
}

// Whether a run with this sum might finish one of these runs, so as to match a total above them or
// the `total` below.
pub fn Bounds.might_use(self, sum: i128, total: Range?) -> Bool {
  if @shortfalls is some(shortfalls) and shortfalls.has(sum) { return true }

  goal = total else return false
  (@sums is some(sums) and sums.shifted(sum).meets(goal))
    or (@remainders is some(left) and left.shifted(-sum).meets(goal))
}

// A quick way to see that `might_use` holds for all of `low..=high`. It doesn't see every such
// case.
pub fn Bounds.might_use_all(self, low: i128, high: i128, total: Range?) -> Bool {
  if @shortfalls is some(shortfalls) and shortfalls.has(low) and shortfalls.has(high) {
    return true
  }

  goal = total else return false
  @sums is some(sums) and sums.shifted(low).meets(goal) and sums.shifted(high).meets(goal)
}
