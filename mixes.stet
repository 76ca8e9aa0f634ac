// Says which signs make a row a mix of its children. That's a difference which adds some later
// child too.

import ./bounds { Range }
import ./forest { Allowance, signed }

pub const most_children = 6

// This has a bit for each child that's subtracted. The lowest is for the first child.
pub type Signs = u8

pub fn subtracts(signs: Signs, child: Int) -> Bool {
  0 <= child < most_children and ((signs >> child) & 1) == 1
}

// Each choice of signs with which `total` is a mix of children that have these amounts.
pub fn find(amounts: [Int], total: Int, allowance: Allowance) -> List<Signs> {
  if not 3 <= amounts.size <= most_children { return [] }

  sums = Range.around(total, allowance)
  plain_sum = amounts.sum(amount => i128(amount))
  if sums.has(plain_sum) { return [] }

  // Each later child doubles the choices so far. A choice's signs are twice its position here.
  var outcomes = [plain_sum; 1 << (most_children - 1)], found = List<Signs>()
  for child in 1..amounts.size {
    count = 1 << (child - 1)
    for choice in count..2 * count {
      outcomes[choice] = outcomes[choice - count] - 2 * i128(amounts[child])
      if sums.has(outcomes[choice]) { found.push(u8(2 * choice)) }
    }
  }

  found.retain(
    signs => is_mix(amounts, signs) and not has_canceling_part(amounts, signs, allowance)
  )
  found
}

// Whether the signs subtract no zero, and add some later child that isn't zero.
fn is_mix(amounts: [Int], signs: Signs) -> Bool {
  var adds_later = false
  for child, amount in amounts {
    if subtracts(signs, child) {
      if amount == 0 { return false }
    } else if child > 0 and amount != 0 {
      adds_later = true
    }
  }

  adds_later
}

// Whether three or more neighbors among the nonzero children cancel out, and aren't all of those.
// Without this rule, a mix could swallow any section along with its own total.
fn has_canceling_part(amounts: [Int], signs: Signs, allowance: Allowance) -> Bool {
  nonzero = amounts.count(amount => amount != 0)
  for start in 0..amounts.size {
    var sum: i128 = 0, count = 0
    for child in start..amounts.size {
      if amounts[child] == 0 { continue }
      sum += signed(amounts[child], subtracts(signs, child))
      count += 1
      if 3 <= count < nonzero and Range.around(0, allowance).has(sum) { return true }
    }
  }

  false
}
