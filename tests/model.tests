// A slow, plain version that lists every reading of a small table. It shares no logic with the
// package.
import subtotals { Conflict, Forest, Mark, Options, Placement, Row }

// Where a reading puts one row. `start..end` is the row and everything under it.
pub data Spot { parent: Int?, start: Int, end: Int, is_subtracted: Bool = false }

pub fn spot_of(placement: Placement) -> Spot {
  Spot {
    parent: placement.parent,
    start: placement.start,
    end: placement.end,
    is_subtracted: placement.is_subtracted,
  }
}

// A reading has a spot for each row.
pub fn reading_of(forest: Forest) -> List<Spot> {
  forest.nodes.map(node => Spot {
    parent: node.parent,
    start: node.start,
    end: node.end,
    is_subtracted: node.is_subtracted,
  })
}

// Some trees that cover `start..end`, and what they add up to. For the end of a mix, it also has
// each tree, and whether that explains its rows.
pub data Run { start: Int, end: Int, sum: i128, trees: List<(Span, Bool)>? = none }

// A subtotal, and the rows `start..end` that it covers.
pub data Span { root: Int, start: Int, end: Int }

// Every way to read each stretch `(start, end)` of a table. The tops of its trees have no parent.
pub data Listing {
  rows: List<Row>,
  options: Options,
  // If this is given, a subtotal's children may only end with these runs. The first child is free.
  tried_runs: Set<Run>? = none,
  // If this is given, there are no other subtotals.
  tried_spans: Set<Span>? = none,
  // As one tree.
  trees: Map<(Int, Int), List<List<Spot>>> = Map(),
  // As any number of trees.
  readings: Map<(Int, Int), List<List<Spot>>> = Map(),
}

pub fn Listing.new(rows: [Row], options: Options) -> Listing {
  Listing.of_at_most(Int.max_value(), rows, options) else panic("no list is that long")
}

// Returns none if some stretch has more than `limit` readings. A dozen rows can have millions.
pub fn Listing.of_at_most(limit: Int, rows: [Row], options: Options) -> Listing? {
  Listing { rows: copy rows, options }.filled(limit)
}

// Leaves out the readings that a limited search didn't try.
pub fn Listing.limited_to(
  self,
  take tried_runs: Set<Run>,
  take tried_spans: Set<Span>? = none,
) -> Listing {
  Listing { rows: @rows, options: @options, tried_runs, tried_spans }.filled(Int.max_value())
    else panic("no list is that long")
}

fn Listing.filled(take self, limit: Int) -> Listing? {
  for end in 0..=@rows.size {
    @readings[(end, end)] = [[]]
    for start in reverse 0..end {
      @trees[(start, end)] = @list_trees(start, end)
      @readings[(start, end)] = @list_readings(start, end)
      if @readings[(start, end)].size > limit { return none }
    }
  }

  self
}

fn Listing.list_readings(self, start: Int, end: Int) -> List<List<Spot>> {
  var all = List<List<Spot>>()
  for middle in start + 1..=end {
    for tree in @trees[(start, middle)] {
      for rest in @readings[(middle, end)] { all.push(tree + rest) }
    }
  }

  all
}

fn Listing.list_trees(self, start: Int, end: Int) -> List<List<Spot>> {
  top: List<Spot> = [Spot { parent: none, start, end }]
  if end - start == 1 { return [top] }

  var all = List<List<Spot>>()
  for under in @readings[(start + 1, end)] {
    if @options.side != :below and @is_total(start, start + 1, under) {
      all.push(top + adopted(under, start))
    }
  }

  for under in @readings[(start, end - 1)] {
    if @options.side != :above and @is_total(end - 1, start, under) {
      all.push(adopted(under, end - 1) + top)
    }

    if @options.side != :above and @options.allows_differences {
      for signed in @list_differences(start, under) { all.push(adopted(signed, end - 1) + top) }
    }
  }

  all
}

fn adopted(reading: [Spot], total: Int) -> List<Spot> {
  reading.map(spot => Spot { ..spot, parent: spot.parent else total })
}

fn Listing.is_total(self, total: Int, start: Int, under: [Spot]) -> Bool {
  var sum: i128 = 0
  for offset, spot in under {
    if spot.parent is none { sum += @rows[start + offset].amount }
  }

  (sum - @rows[total].amount).abs() <= @options.allowance
    and @rows[total].mark != :detail
    and @tried_span(total, start, under)
    and @tried_run(start, under)
}

fn Listing.tried_span(self, total: Int, start: Int, under: [Spot]) -> Bool {
  span = Span { root: total, start: min(total, start), end: max(total + 1, start + under.size) }
  @tried_spans is not some(spans) or spans.has(span)
}

fn Listing.tried_run(self, start: Int, under: [Spot]) -> Bool {
  var sum: i128 = 0
  for offset, spot in reverse under {
    if spot.parent is not none { continue }
    sum += @rows[start + offset].amount
    run = Run { start: spot.start, end: start + under.size, sum }
    if spot.start > start and @tried_runs is some(tried) and not tried.has(run) { return false }
  }

  true
}

// The reading with each choice of signs that makes the next row a difference of its trees.
fn Listing.list_differences(self, start: Int, under: [Spot]) -> List<List<Spot>> {
  total = start + under.size
  if @rows[total].mark == :detail or not @tried_span(total, start, under) { return [] }

  tops = List.filled_by(under.size, offset => offset).filter(offset => under[offset].parent is none)
  amounts = tops.map(offset => @rows[start + offset].amount)
  tried = differences(amounts, @rows[total].amount, @options.allowance).filter(subtracted => {
    if is_mix(amounts, subtracted) {
      @tried_mix(start, under, tops[1..])
    } else {
      @tried_run(start, under)
    }
  })

  tried.map(subtracted => {
    var signed = copy under
    for at, offset in tops { signed[offset].is_subtracted = subtracted[at] }
    signed
  })
}

// `later` has the positions in `under` of the children after the first.
fn Listing.tried_mix(self, start: Int, under: [Spot], later: [Int]) -> Bool {
  tried = @tried_runs else return true
  whole = List.filled_by(@rows.size, row => under.get(row - start)
    else Spot { parent: none, start: row, end: row + 1 })
  explaining = explaining_roots(whole, own_votes(@rows, whole))
  trees = later.map(offset => {
    spot = under[offset]
    (Span { root: start + offset, start: spot.start, end: spot.end }, explaining.has(spot))
  })

  sum = later.sum(offset => i128(@rows[start + offset].amount))
  tried.has(Run { start: under[later[0]].start, end: start + under.size, sum, trees })
}

fn is_mix(amounts: [Int], subtracted: [Bool]) -> Bool {
  subtracted.count(each => each) < amounts[1..].count(amount => amount != 0)
}

// For each way in which the total is a difference of the amounts, which of them it subtracts.
pub fn differences(amounts: [Int], total: Int, allowance: Int) -> List<List<Bool>> {
  if (amounts.sum(amount => i128(amount)) - total).abs() <= allowance { return [] }

  // With more than six children, the only choice is to subtract all that can be.
  var choices: List<List<Bool>> = [[false]]
  for amount in amounts[1..] {
    added = choices.map(choice => choice + [false])
    subtracted = choices.map(choice => choice + [true])
    choices = if amount == 0 {
      added
    } else if amounts.size > 6 {
      subtracted
    } else {
      added + subtracted
    }
  }

  choices.filter(subtracted => {
    terms =
      List.filled_by(amounts.size, at => i128(amounts[at]) * if subtracted[at] { -1 } else { 1 })
    if not subtracted.has(true) or (terms.sum() - total).abs() > allowance { return false }

    not (is_mix(amounts, subtracted) and some_cancel(terms.filter(term => term != 0), allowance))
  })
}

// Whether three or more neighbors, but not all the terms, cancel out.
fn some_cancel(terms: [i128], allowance: Int) -> Bool {
  for size in 3..terms.size {
    for start in 0..=terms.size - size {
      if terms[start..start + size].sum().abs() <= allowance { return true }
    }
  }

  false
}

pub fn Listing.best_readings(self) -> List<List<Spot>> {
  stretches = @upper_stretches()
  ranked = @readings[(0, @rows.size)].group_by(reading => rank(@rows, reading, stretches))
  ranked[ranked.keys().max() else panic("any table can be read as all details")]
}

fn rank(rows: [Row], reading: [Spot], stretches: [(Int, Int)]) -> (Int, Int, Int, Int) {
  votes = own_votes(rows, reading)
  tops = explaining_roots(reading, votes)
  whole = stretches.count(((start, end)) => tops.any(top => top.start <= start and end <= top.end))
  (marks_met(rows, reading), tops.sum(top => top.end - top.start), whole, votes.sum())
}

// How many of the rows that are marked as subtotals have children.
fn marks_met(rows: [Row], reading: [Spot]) -> Int {
  Set.of(reading.filter_map(spot => spot.parent)).count(row => rows[row].mark == :subtotal)
}

// A tree whose children are `count` subtotals that aren't zero, and any number of zeros.
data Upper { root: Int, start: Int, end: Int, count: Int }

// Each row's shortest sum of several subtotals, as far as any place where a row repeats a subtotal.
fn Listing.upper_stretches(self) -> List<(Int, Int)> {
  uppers = @upper_trees()
  sums = uppers.filter(upper => upper.count > 1)
  shortest = sums.filter(sum => {
    not sums.any(other => other.root == sum.root and is_within(other, sum))
  })

  repeats = List.filled_by(@rows.size, at => at).filter(at => {
    uppers.filter(upper => @faces(upper, at)).map(upper => upper.count).max() == 1
  })

  var spans = List<(Int, Int, Int)>()
  for sum in shortest { spans.push_unique((sum.root, sum.start, sum.end)) }
  spans.map(((root, start, end)) => {
    (
      repeats.last_where(at => start < at <= root) else start,
      repeats.first_where(at => root < at < end) else end,
    )
  })
}

fn is_within(inner: Upper, outer: Upper) -> Bool {
  outer.start <= inner.start
    and inner.end <= outer.end
    and inner.end - inner.start < outer.end - outer.start
}

fn Listing.upper_trees(self) -> List<Upper> {
  var all = List<Upper>()
  for (start, end), trees in @trees {
    if end - start == 1 { continue }
    for tree in trees {
      root = if tree[0].parent is none { start } else { end - 1 }
      var count = 0, has_detail = false
      for offset, spot in tree {
        if spot.parent != root or @rows[start + offset].amount == 0 { continue }
        if spot.end - spot.start > 1 { count += 1 } else { has_detail = true }
      }

      if not has_detail { all.push_unique(Upper { root, start, end, count }) }
    }
  }

  all
}

// Whether the position is on the children's side of the root, with only zero trees between them.
fn Listing.faces(self, upper: Upper, at: Int) -> Bool {
  (start, end) = if upper.root == upper.start { (upper.root + 1, at) } else { (at, upper.root) }
  if start > end { return false }
  nonzero = List
    .filled_by(end - start, offset => offset)
    .filter(offset => @rows[start + offset].amount != 0)
  @readings[(start, end)].any(reading => nonzero.all(offset => reading[offset].parent is not none))
}

// The parts of a reading's rank that don't depend on what other readings there are.
pub fn own_rank(rows: [Row], reading: [Spot]) -> (Int, Int, Int) {
  (marks_met(rows, reading), explained(rows, reading), own_votes(rows, reading).sum())
}

pub fn explained(rows: [Row], reading: [Spot]) -> Int {
  explaining_roots(reading, own_votes(rows, reading)).sum(top => top.end - top.start)
}

pub fn is_one_explaining_tree(rows: [Row], reading: [Spot]) -> Bool {
  reading.count(spot => spot.parent is none) == 1 and explained(rows, reading) == rows.size
}

// The nonzero subtotals in the trees that explain their rows.
pub fn subtotal_count(rows: [Row], reading: [Spot]) -> Int {
  tops = explaining_roots(reading, own_votes(rows, reading))
  List.filled_by(rows.size, row => row).count(row => {
    is_subtotal = reading[row].end - reading[row].start > 1
    is_subtotal and rows[row].amount != 0 and tops.any(top => top.start <= row < top.end)
  })
}

fn own_votes(rows: [Row], reading: [Spot]) -> List<Int> {
  List.filled_by(rows.size, row => {
    spot = reading[row]
    if spot.end - spot.start > 1 { label_vote(rows, row) + depth_vote(rows, row, spot) } else { 0 }
  })
}

// The only labels that the model knows are "Total" and "Net", which is for tables with differences.
fn is_labeled(row: Row) -> Bool { row.label == "Total" or row.label == "Net" }

fn label_vote(rows: [Row], total: Int) -> Int {
  if not rows.any(is_labeled) { return 0 }
  if is_labeled(rows[total]) { 2 } else { -1 }
}

fn depth_vote(rows: [Row], total: Int, spot: Spot) -> Int {
  own = rows[total].depth else return 0
  if rows.all(row => (row.depth else own) == own) { return 0 }

  is_above = total == spot.start
  under = if is_above { rows[total + 1..spot.end] } else { rows[spot.start..total] }
  depths = under.filter_map(row => row.depth)
  beyond = rows.get(if is_above { spot.end } else { spot.start - 1 })?.depth else own
  if depths.any(depth => depth <= own) { return -1 }
  if depths.is_empty() or beyond > own { 0 } else { 2 }
}

// The roots of the trees in which some subtotal has at least two children, or has the hints on its
// side.
fn explaining_roots(reading: [Spot], votes: [Int]) -> List<Spot> {
  reading.filter(spot => spot.parent is none).filter(top => {
    tree = reading[top.start..top.end]
    has_siblings = tree.any(spot => tree.count(other => other.parent == spot.parent) > 1)
    has_siblings or votes[top.start..top.end].any(vote => vote > 0)
  })
}

pub fn conflicts(rows: [Row], options: Options, reading: [Spot]) -> List<Conflict> {
  votes = own_votes(rows, reading)
  List.filled_by(rows.size, row => row).filter_map(row => {
    is_detail = reading.all(spot => spot.parent != row)
    if rows[row].mark == if is_detail { Mark.detail } else { Mark.subtotal } { return none }

    if votes[row] < 0
        or is_unlabeled_difference(rows, reading, row)
        or has_labeled_rival(rows, options, reading, row)
        or swallows_statement(rows, options, reading, row)
        or rests_on_unclear_depths(rows, reading, row) {
      return Conflict { row, kind: :against_hints }
    }

    if is_detail and looks_like_total(rows, reading, row) {
      Conflict { row, kind: :no_sum }
    } else {
      none
    }
  })
}

fn is_unlabeled_difference(rows: [Row], reading: [Spot], row: Int) -> Bool {
  label_vote(rows, row) < 0 and reading.any(spot => spot.parent == row and spot.is_subtracted)
}

fn has_labeled_rival(rows: [Row], options: Options, reading: [Spot], row: Int) -> Bool {
  children = List.filled_by(rows.size, at => at).filter(at => reading[at].parent == row)
  first = children.first() else return false
  rival =
    rows.get(if row < first { reading[row].end } else { reading[row].start - 1 }) else return false

  var gap = i128(rival.amount)
  for child in children { gap -= rows[child].amount }

  amounts = children.map(child => rows[child].amount)
  may_subtract = options.allows_differences and options.side != :above and row < first
  is_difference =
    may_subtract and not differences(amounts, rival.amount, options.allowance).is_empty()

  not is_labeled(rows[row])
    and is_labeled(rival)
    and rival.depth == rows[row].depth
    and (gap.abs() <= options.allowance or is_difference)
}

fn swallows_statement(rows: [Row], options: Options, reading: [Spot], row: Int) -> Bool {
  if not options.allows_differences { return false }

  children_above = List.filled_by(row, at => at).filter(at => reading[at].parent == row)
  children_above.any(child => {
    later = children_above.filter(at => at > child).map(at => rows[at].amount)
    gap = later.sum(amount => i128(amount)) - rows[row].amount
    is_labeled(rows[child])
      and rows[child].amount != 0
      and reading.any(spot => spot.parent == child)
      and later.size >= 2
      and (gap.abs() <= options.allowance
        or not differences(later, rows[row].amount, options.allowance).is_empty())
  })
}

fn rests_on_unclear_depths(rows: [Row], reading: [Spot], row: Int) -> Bool {
  spot = reading[row]
  if spot.end - spot.start == 1 or label_vote(rows, row) >= 0 { return false }

  beyond = if row == spot.start { spot.end } else { spot.start - 1 }
  for other, placed in reading {
    is_inside = spot.start <= other < spot.end
    if (is_inside or other == beyond) and rows[other].depth is none { return true }

    is_labeled_subtotal = is_labeled(rows[other]) and placed.end - placed.start > 1
    if is_inside and is_labeled_subtotal and depth_vote(rows, other, placed) < 2 { return true }
  }

  false
}

fn looks_like_total(rows: [Row], reading: [Spot], row: Int) -> Bool {
  if rows[row].label == "Total" or rows[row].mark == :subtotal { return true }
  if rows[row].label == "Net" and reading.count(spot => spot.parent is none) != 1 { return true }
  own = rows[row].depth else return false
  for other, spot in reading {
    is_beside = (other - row).abs() == 1 and spot.parent == reading[row].parent
    if is_beside and (rows[other].depth else own) > own { return true }
  }

  false
}
