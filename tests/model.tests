// A slow, plain version that lists every reading of a small table. It shares no logic with the
// package.
import subtotals { Forest, Options, Row }

// Where a reading puts one row. `start..end` is the row and everything under it.
pub data Spot { parent: Int?, start: Int, end: Int }

// A reading has a spot for each row.
pub fn reading_of(forest: Forest) -> List<Spot> {
  forest.nodes.map(node => Spot { parent: node.parent, start: node.start, end: node.end })
}

pub fn best_readings(rows: [Row], options: Options) -> List<List<Spot>> {
  all = readings(rows, options, 0, rows.size, none)
  best = all.map(reading => score(rows, reading)).max() else panic("a table can be read as flat")
  all.filter(reading => score(rows, reading) == best)
}

// Every way to read `start..end` as trees under one parent.
fn readings(rows: [Row], options: Options, start: Int, end: Int, parent: Int?) -> List<List<Spot>> {
  if start == end { return [[]] }

  var all = List<List<Spot>>()
  for middle in start + 1..=end {
    rests = readings(rows, options, middle, end, parent)
    for tree in trees(rows, options, Spot { parent, start, end: middle }) {
      for rest in rests { all.push(tree + rest) }
    }
  }

  all
}

fn trees(rows: [Row], options: Options, top: Spot) -> List<List<Spot>> {
  alone: List<Spot> = [top]
  if top.end - top.start == 1 { return [alone] }

  var all = List<List<Spot>>()
  for under in readings(rows, options, top.start + 1, top.end, top.start) {
    if options.side == :below { break }
    if is_total(rows, options, top.start, top.start + 1, under) { all.push(alone + under) }
  }

  for under in readings(rows, options, top.start, top.end - 1, top.end - 1) {
    if options.side == :above { break }
    if is_total(rows, options, top.end - 1, top.start, under) { all.push(under + alone) }
  }

  all
}

fn is_total(rows: [Row], options: Options, total: Int, start: Int, under: [Spot]) -> Bool {
  var sum: i128 = 0
  for offset, spot in under {
    if spot.parent == total { sum += rows[start + offset].amount }
  }

  (sum - rows[total].amount).abs() <= options.allowance
}

// The rows that are explained, and then the votes.
pub fn score(rows: [Row], reading: [Spot]) -> (Int, Int) {
  votes = List.filled_by(rows.size, row => {
    spot = reading[row]
    if spot.end - spot.start > 1 { label_vote(rows, row) + depth_vote(rows, row, spot) } else { 0 }
  })

  (explained(reading, votes), votes.sum())
}

// The only label that the model knows is "Total".
fn label_vote(rows: [Row], total: Int) -> Int {
  if rows.all(row => row.label != "Total") { return 0 }
  if rows[total].label == "Total" { 2 } else { -1 }
}

fn depth_vote(rows: [Row], total: Int, spot: Spot) -> Int {
  own = rows[total].depth else return 0
  if rows.all(row => (row.depth else own) == own) { return 0 }

  is_above = total == spot.start
  under = if is_above { rows[total + 1..spot.end] } else { rows[spot.start..total] }
  depths = under.filter_map(row => row.depth)
  beyond = rows.get(if is_above { spot.end } else { spot.start - 1 })?.depth else own
  if depths.any(depth => depth <= own) { return -1 }
  if depths.is_empty() or beyond > own { 0 } else { 2 }
}

// Counts the rows of the trees in which some subtotal has at least two children, or has the hints
// on its side.
fn explained(reading: [Spot], votes: [Int]) -> Int {
  var count = 0
  for top in reading.filter(spot => spot.parent is none) {
    tree = reading[top.start..top.end]
    has_siblings = tree.any(spot => tree.count(other => other.parent == spot.parent) > 1)
    if has_siblings or votes[top.start..top.end].any(vote => vote > 0) { count += tree.size }
  }

  count
}
