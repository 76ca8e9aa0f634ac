import random
import subtotals { Conflict, Options, Row }
import ./helpers { layered_style, layouts, outcome, with_labels }
import ./reports

fn with_depths(rows: [(Int, Int?)]) -> List<Row> {
  rows.map(((amount, depth)) => Row { amount, depth })
}

test "depths say whether one of two equal rows totals the other" {
  expect outcome(with_depths([(5, 1), (5, 0)])) == "[5]=5"
  expect outcome(with_depths([(5, 0), (5, 1)])) == "5=[5]"
  expect outcome(with_depths([(5, 1), (5, 1), (70, 0)])) == "5 5 70 !2"
}

test "depths may be negative" {
  expect outcome(with_depths([(5, -1), (5, -2)])) == "[5]=5"
  expect outcome(with_depths([(5, -2), (5, -1)])) == "5=[5]"
}

test "depths say nothing if they're all the same" {
  expect outcome(with_depths([(5, 0), (5, 0)])) == "5 5?"
}

test "indentation gives a depth" {
  expect subtotals.indented_row("Rent ", 5) == Row { label: "Rent ", amount: 5, depth: 0 }
  expect subtotals.indented_row(" \u{a0}Rent", 5) == Row { label: "Rent", amount: 5, depth: 2 }
  expect subtotals.indented_row("  \t Rent", 5).depth == 9
  expect subtotals.indented_row("  ", 5) == Row { amount: 5, depth: 2 }
}

test "a zero goes where its depth puts it" {
  before = with_depths([(1, 2), (2, 2), (3, 1)])
  after = with_depths([(40, 2), (50, 2), (90, 1), (93, 0)])
  expect outcome(before + with_depths([(0, 2)]) + after) == "[[1 2]=3 [0 40 50]=90]=93"
  expect outcome(before + with_depths([(0, 1)]) + after) == "[[1 2]=3 0 [40 50]=90]=93"
  expect outcome(before + with_depths([(0, none)]) + after) == "[[1 2]=3 0 [40 50]=90]=93?"
}

test "a label is a hint if it has a total word of its own" {
  for label in [
    "Total", "TOTAL rent", "Rent, sub-total:", "Subtotals", "Subtotal", "Totals", "Tótal",
  ] {
    expect outcome(with_labels([("Rent", 5), (label, 5)])) == "[5]=5"
  }

  for label in ["", "Totally new", "Teetotal club", "Tota"] {
    expect outcome(with_labels([("Rent", 5), (label, 5)])) == "5 5?"
  }
}

test "a digit or an underscore ends a total word, but a letter doesn't" {
  expect outcome(with_labels([("Rent", 5), (each("Total2026", "Q1_total"), 5)])) == "[5]=5"

  found = subtotals.recover(with_labels([("Rent", 5), ("Totalx", 5)]))
  expect found.details == [0, 1] and found.is_uncertain(0) and found.is_uncertain(1)
}

test "the total words can be in any language" {
  options = Options { total_words: ["Итого", "合計", ""] }
  expect outcome(with_labels([("Аренда", 5), ("ИТОГО:", 5)]), options) == "[5]=5"
  expect outcome(with_labels([("売上合計", 5), ("売上", 5)]), options) == "5=[5]"
  expect outcome(with_labels([("Rent", 5), ("Total", 5)]), options) == "5 5?"
}

test "a label counts even if its row isn't indented differently" {
  rows = [
    Row { label: "Rent", amount: 5, depth: 1 },
    Row { label: "Total rent", amount: 5, depth: 1 },
    Row { label: "Other", amount: 70, depth: 0 },
  ]

  expect outcome(rows) == "[5]=5 70 !2"
}

test "a hinted section of one row isn't swallowed by a chance sum" {
  // 40 - 40 + 1 + 2 is 3 as well.
  rows = with_depths([(40, 1), (40, 0), (-40, 1), (-40, 0), (1, 1), (2, 1), (3, 0)])
  expect outcome(rows) == "[40]=40 [-40]=-40 [1 2]=3"
}

test "no hint makes a subtotal of a row that doesn't add up" {
  rows = [
    Row { label: "Rent", amount: 10, depth: 1 },
    Row { label: "Food", amount: 20, depth: 1 },
    Row { label: "Total", amount: 31, depth: 0 },
  ]

  expect outcome(rows) == "10 20 31 !2"
}

test "misleading hints don't hide a sum" {
  expect outcome(with_depths([(1, 0), (2, 0), (3, 4)])) == "[1 2]=3 !2"
  expect outcome(with_labels([("a", 1), ("b", 2), ("Total", 3), ("c", 4), ("d", 10)]))
    == "[1 2 3 4]=10 !2 !4"
}

fn conflicts(rows: [Row]) -> List<Conflict> { subtotals.recover(rows).conflicts }

test "a total that doesn't add up is reported, whether its label or its depth gives it away" {
  mistyped = Conflict { row: 2, kind: :no_sum }
  expect conflicts(with_labels([("Rent", 10), ("Food", 20), ("Total", 31)])) == [mistyped]
  expect conflicts(with_depths([(10, 1), (20, 1), (31, 0)])) == [mistyped]
  expect conflicts(with_depths([(31, 0), (10, 1), (20, 1)])) == [Conflict { row: 0, kind: :no_sum }]
}

test "a sum that the hints speak against is reported" {
  rows = with_depths([(10, 1), (20, 1), (30, 1), (7, 2)])
  expect conflicts(rows) == [Conflict { row: 2, kind: :against_hints }]
}

test "there's no conflict without hints, or for a detail that's beside a section" {
  expect conflicts(with_depths([(1, none), (2, none), (3, none), (70, none)])).is_empty()
  expect conflicts(with_depths([(70, 1), (1, 2), (2, 2), (3, 1), (73, 0)])).is_empty()
}

test "an item that's taken for the total of the section beside it is reported" {
  var rows = [
    subtotals.indented_row("Total travel", 70),
    subtotals.indented_row("  Flights", 70),
    subtotals.indented_row("Rent", 70),
    subtotals.indented_row("Other", 0),
  ]

  // Only this reading explains the zero. It leaves the rent out of the details.
  expect outcome(rows) == "70=[[70]=70 0] !2"
  expect conflicts(rows) == [Conflict { row: 2, kind: :against_hints }]
  rows.reverse()
  expect conflicts(rows) == [Conflict { row: 1, kind: :against_hints }]
}

test "an item that's taken for the total of a section is reported, though a depth is missing" {
  var rows = [
    subtotals.indented_row("Rent", 70),
    subtotals.indented_row("  Flights", 70),
    Row { label: "Hotels", amount: 40 },
    subtotals.indented_row("Total travel", 110),
  ]

  // Only this reading explains the rent, and it leaves the rent out of the details.
  expect outcome(rows) == "[70=[70] 40]=110 !0"
  expect conflicts(rows) == [Conflict { row: 0, kind: :against_hints }]
  rows.reverse()
  expect conflicts(rows) == [Conflict { row: 3, kind: :against_hints }]
}

test "an item that's put over a section whose total is indented like its rows is reported" {
  var rows = [
    subtotals.indented_row("Rent", 70),
    subtotals.indented_row("  Flights", 30),
    subtotals.indented_row("  Hotels", 40),
    subtotals.indented_row("  Total travel", 70),
  ]

  expect outcome(rows) == "70=[[30 40]=70] !0"
  expect conflicts(rows) == [Conflict { row: 0, kind: :against_hints }]
  rows.reverse()
  expect conflicts(rows) == [Conflict { row: 3, kind: :against_hints }]
}

test "an indented section needs no total word, even if it ends at a grand total" {
  rows = [
    subtotals.indented_row("Travel", 70),
    subtotals.indented_row("  Flights", 70),
    subtotals.indented_row("Office", 30),
    subtotals.indented_row("  Rent", 30),
    subtotals.indented_row("Total", 100),
  ]

  expect outcome(rows) == "[70=[70] 30=[30]]=100" and conflicts(rows).is_empty()
}

test "an indented section needs no total word, even if it has a labeled section inside" {
  rows = [
    subtotals.indented_row("Costs", 75),
    subtotals.indented_row("    Flights", 30),
    subtotals.indented_row("    Hotels", 40),
    subtotals.indented_row("  Total travel", 70),
    subtotals.indented_row("  Fees", 5),
  ]

  expect outcome(rows) == "75=[[30 40]=70 5]" and conflicts(rows).is_empty()
}

test "an unlabeled subtotal is reported if a labeled one under it stops short of its indented rows" {
  rows = [
    subtotals.indented_row("Rent", 75),
    subtotals.indented_row("    Fees", 5),
    subtotals.indented_row("    Flights", 30),
    subtotals.indented_row("    Hotels", 40),
    subtotals.indented_row("  Total travel", 70),
  ]

  expect outcome(rows) == "75=[5 [30 40]=70] !0"
  expect conflicts(rows) == [Conflict { row: 0, kind: :against_hints }]
}

// This is the harm that conflicts are there to prevent, whatever the rule for them says.
test "if just the totals are labeled as totals, wrong details always come with a conflict" (
  seed: Int,
) {
  set_time_limit(120s)
  var rng = random.new(seed)
  for _ in 0..20 {
    report = reports.generate(layered_style(edit rng), rng.below(1 << 60))
    true_details = report.details()
    if true_details.size == report.rows.size { continue }

    for rows in layouts(report.rows, edit rng) {
      found = subtotals.recover(rows, Options { breadth: [1, 32][rng.below(2)] })
      expect found.details == true_details or not found.conflicts.is_empty()
    }
  }
}

test "chance differences in a report of sums don't give wrong details with no conflict" (
  seed: Int,
) {
  set_time_limit(120s)
  var rng = random.new(seed)
  report = reports.generate(layered_style(edit rng), seed)
  if report.details().size == report.rows.size { return }

  for rows in layouts(report.rows, edit rng) {
    found =
      subtotals.recover(rows, Options { breadth: [1, 32][rng.below(2)], allows_differences: true })
    expect found.details == report.details() or not found.conflicts.is_empty()
  }
}
