// Inputs that the tests and the scripts share.
import subtotals { Options }

pub const subtracting = Options { allows_differences: true }

// A fixed sequence, so that tables made from it are easy to make again anywhere.
pub fn draws(count: Size) -> List<Int> {
  var all = List<Int>(), state = 1
  for _ in 0..count {
    state = state * 48271 % 2147483647
    all.push(state)
  }

  all
}

// Amounts from -100 to 100.
pub fn variances(count: Size) -> List<Int> { draws(count).map(draw => draw % 201 - 100) }
