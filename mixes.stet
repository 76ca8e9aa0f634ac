// Says which signs make a row a mix of its children. That's a difference which adds some later
// child too.

import ./bounds { Range }
import ./forest { Allowance, is_within, signed }

pub const most_children = 6

// This has a bit for each child that's subtracted. The lowest is for the first child.
pub type Signs = u8

pub fn subtracts(signs: Signs, child: Int) -> Bool {
  0 <= child < most_children and ((signs >> child) & 1) == 1
}

// What the first `count` children come to.
pub spec fn outcome(signs: Signs, amounts: [Int], count: Int) -> Int {
  if not 0 < count <= amounts.size <= most_children { return 0 }
  last = amounts[count - 1]
  outcome(signs, amounts, count - 1) + if subtracts(signs, count - 1) { -last } else { last }
}

// The children come to the total, and neither the first one nor a zero is subtracted.
pub spec fn are_sound(signs: Signs, amounts: [Int], total: Int, allowance: Int) -> Bool {
  amounts.size <= most_children
    and is_within(outcome(signs, amounts, amounts.size) - total, allowance)
    and every child, amount in amounts {
      if subtracts(signs, child) { child > 0 and amount != 0 }
    }
}

// Each choice of signs with which `total` is a mix of children that have these amounts.
pub fn find(amounts: [Int], total: Int, allowance: Allowance) -> List<Signs> {
  claim never panics
  claim every signs in result { are_sound(signs, amounts, total, allowance) }

  if not 3 <= amounts.size <= most_children { return [] }

  sums = Range.around(total, allowance)
  plain_sum = amounts.sum(amount => i128(amount))
  if sums.has(plain_sum) { return [] }

  // Each later child doubles the choices so far. A choice's signs are twice its position here.
  var outcomes = [plain_sum; 1 << (most_children - 1)], found = List<Signs>()
  for child in 1..amounts.size {
    count = 1 << (child - 1)
    change = 2 * i128(amounts[child])
    for choice in count..2 * count {
      outcomes[choice] = outcomes[choice - count] - change
      if not sums.has(outcomes[choice]) { continue }

      signs = u8(2 * choice)
      if is_mix(amounts, signs, total, allowance)
          and not has_canceling_part(amounts, signs, allowance) {
        found.push(signs)
      }
    }
  }

  found
}

// Whether the signs are sound, and add some later child that isn't zero.
fn is_mix(amounts: [Int], signs: Signs, total: Int, allowance: Allowance) -> Bool {
  proved require amounts.size <= most_children
  claim never panics
  claim if result { are_sound(signs, amounts, total, allowance) }

  var sum: i128 = 0, adds_later = false
  for child, amount in amounts {
    invariant sum == outcome(signs, amounts, child)

    sum += signed(amount, subtracts(signs, child))
    if subtracts(signs, child) {
      if child == 0 or amount == 0 { return false }
    } else if child > 0 and amount != 0 {
      adds_later = true
    }
  }

  adds_later and Range.around(total, allowance).has(sum)
}

// Whether three or more neighbors among the nonzero children cancel out, and aren't all of those.
// Without this rule, a mix could swallow any section along with its own total.
fn has_canceling_part(amounts: [Int], signs: Signs, allowance: Allowance) -> Bool {
  nonzero = amounts.count(amount => amount != 0)
  for start in 0..amounts.size {
    var sum: i128 = 0, count = 0
    for child in start..amounts.size {
      if amounts[child] == 0 { continue }
      sum += signed(amounts[child], subtracts(signs, child))
      count += 1
      if 3 <= count < nonzero and Range.around(0, allowance).has(sum) { return true }
    }
  }

  false
}
