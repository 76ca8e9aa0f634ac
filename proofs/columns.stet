// Says when a column can be extended, and where its runs come from.
part of columns

pub spec fn can_extend(column: Column, firsts: [Tree], before: Bounds, total: Range?) -> Bool {
  column.start() > 0
    and are_reachable(before, most_rows)
    and is_reachable(total, 2)
    and every first in firsts {
      first.start == column.start() - 1 and first.end <= column.end
    }
}

// To a proof, an optional result is none if the call doesn't return.
pub fn extension(
  below: Column,
  firsts: [Tree],
  amount: Int,
  mark: Mark?,
  before: Bounds,
  total: Range?,
  rules: Rules,
) -> Column? {
  proved require can_extend(below, firsts, before, total)

  var column = below
  column.extend(firsts, amount, mark, before, total, rules)
  column
}

// One of `firsts`, followed by one of the column's runs, has this backing and a sum in
// `low..=high`.
pub spec fn has_run(
  firsts: [Tree],
  column: Column,
  low: Int,
  high: Int,
  has_evidence: Bool?,
  backing: Backing,
) -> Bool {
  opaque
  any first in firsts {
    0 <= column.end - first.end < column.cells.size
      and (has_evidence is not some(wanted) or wanted == is_evidence(first, column))
      and any rest in column.cells[column.end - first.end] {
        low <= first.amount + rest.sum <= high and backing == first.backing.plus(rest.backing)
      }
  }
}
