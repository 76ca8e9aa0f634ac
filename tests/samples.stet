// Tables whose amounts come from a fixed sequence, so that they're easy to make again anywhere.

pub fn draws(count: Size) -> List<Int> {
  var all = List<Int>(), state = 1
  for _ in 0..count {
    state = state * 48271 % 2147483647
    all.push(state)
  }

  all
}
