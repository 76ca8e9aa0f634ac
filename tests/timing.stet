// Checks for the scripts that time the built package.
import subtotals { Options, Recovery, Row }

data Unmet { expectation: Text }

pub fn check(holds: Bool, expectation: Str) {
  if not holds { fail Unmet { expectation } }
}

// Also prints how long it took.
pub fn timed(name: Str, rows: [Row], options: Options) -> (Recovery, Duration) {
  start = Clock.monotonic()
  found = subtotals.recover(rows, options)
  time = Clock.monotonic() - start
  Console.print("{name}, {rows.size} rows: {time}")
  check(found.forest.flatten() == rows, "it flattens to its rows")
  (found, time)
}

// The aim is 5 s for 1,000 rows and 15 s for 2,000. This allows five times that, since the gate
// runs a script at about half the speed of `stet build`'s program, and maybe on a slow machine.
pub fn promptly(name: Str, rows: [Row], options: Options = Options {}) -> Recovery {
  (found, time) = timed(name, rows, options)
  limit = if rows.size < 1500 { 25s } else { 75s }
  check(time < limit, "it takes under {limit}")
  found
}

// Each of the tables has the first one's amounts, with other labels. The aim is about twice the
// first one's time, and this allows for some noise.
pub fn check_cost_of_labels(tables: [List<Row>], options: Options) {
  times = tables.map(rows => timed(rows[0].label, rows, options).1)
  check(times.all(time => time < times[0] * 5 / 2), "labels at most about double the time")
}
