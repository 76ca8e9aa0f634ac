# subtotals
A table that's copied from a report loses its nesting, so adding up its column counts the subtotals too. This Stet package finds the rows that total their neighbors, rebuilds the nesting, and gives you the total of the *details*, which are the rows that total nothing. The amounts decide what adds up. Labels and indentation are only hints.

## A first example
Make a program, and add the package to it.

```sh
stet new totals tool empty
cd totals
stet add PATH/TO/THIS/FOLDER reports/subtotals
```

Put this in src/main.stet, and run it with `stet run`.

```stet
import reports/subtotals

fn main() {
  rows = [
    subtotals.indented_row("    Salaries", 520),
    subtotals.indented_row("    Benefits", 130),
    subtotals.indented_row("  People", 650),
    subtotals.indented_row("  Rent", 90),
    subtotals.indented_row("Total", 740),
  ]

  found = subtotals.recover(rows)
  for conflict in found.conflicts { Console.print("Check {rows[conflict.row].label}.") }
  for tie in found.ties { Console.print("{rows[tie.row].label} is uncertain.") }
  if found.forest.roots.size > 1 { Console.print("No row totals the whole table.") }
  if not found.is_exhaustive { Console.print("Not every reading was tried.") }
  if found.is_cut_short { Console.print("There were too many chance sums, so this is a guess.") }

  Console.print("The column adds up to {rows.sum(row => row.amount)}.")
  Console.print("The true total is {found.forest.signed_total()}.")
}
```

It has no warnings to give for this table, so it prints:

```text
The column adds up to 2130.
The true total is 740.
```

demo/main.stet is a longer program, with dollars and cents, a rounded total and a tie.

## Before you trust the total
A row can equal its neighbors by chance, so a table can often be nested in several ways. Each way is a *reading*, and the package returns the best one that its search finds. There are three kinds of search:
- A **full** search considers every reading, and `is_exhaustive` is true.
- A **limited** search tries only the most promising sums, and `is_exhaustive` is false. That's usual under a grand total of more than about ten sections.
- A search that's **cut short** met so many chance sums that it tried far fewer readings, to save time. `is_cut_short` is true, and `is_exhaustive` is false.

Every subtotal adds up after any of them, but the reading may not be the one that your report meant. So check these:
1. **Look up each row of `conflicts` in your report.** A *conflict* is a row whose hints were overruled, such as a "Total" that doesn't add up. You can then *mark* it as a detail or a subtotal, as "Correcting a conflict" shows.
2. **Look at the rows in `ties`.** They're *uncertain*, since an equally good reading places them differently, and that reading may have another total.
3. **If your report has a grand total, check that it's the only row in `forest.roots`.** Those are the rows that are under no subtotal.
4. **If the search was cut short, treat the result as a guess,** unless hints or marks back it.

True labels are your best protection. If your table has totals, all of them and no other rows are labeled as such, and the amounts and any depths and marks are exact, wrong details always come with a conflict. That holds after any search, even if some rows have no depth, or a total is indented too far. It's tested, and not proved.

## How the total can be wrong with no warning
In each of these cases there may be no conflict, and no uncertain row.

**The hints may be too weak to show a chance sum.**
- A list with no totals can lose an item that happens to equal the rows beside it. With small amounts and no grand total, so can a table in which an item equals several sections.
- With depths alone, or a total that stands further out than its level, a chance sum can pass for a true one. Rent 70, then Flights 30 and Hotels 40 further in, then Total 70 at the margin, has a total of 70, even if Rent is an item.

**A search that's limited or cut short can miss a better or an equal reading.** Only its flags show that, and they're the same when it's right.
- A report can come back in pieces, and be counted partly twice, if its totals are rounded, or if its items are at uneven levels, as when some stand between the sections. An uneven one is most at risk if its amounts repeat and it also has one-row sections, or if the search is cut short. "Long tables" says which reports are safe.
- A row that you've marked as a subtotal can be given the wrong children. You only get a conflict if it's left with none.

**There are more ways if you allow differences,** so that a subtotal may subtract some rows, as in an income statement.
- Without hints, a one-row section can cancel against its own total. With totals below, 500, 500, 310, 420, 730 comes back as 730 = 500 - 500 + 310 + 420.
- Net words such as "profit" don't protect you as "total" does, so an item can be lost to a chance sum. The promise about true labels needs a word from `total_words` on every sum and difference, and no word from that list or `net_words` on any other row.
- If statements follow one another with no grand total, one can swallow the one before it. The amounts can't settle that, and the conflict for it depends on labels. So run such statements separately.

## What goes in
A `Row` has an `amount`, and may have a `label` and a `depth` as hints. `indented_row` takes the depth from the space before a label. A row may also have a `mark`, which is `:detail` or `:subtotal`. See "Correcting a conflict". Amounts are whole numbers of the smallest unit, so pass a Decimal's `.units`. Unless you allow differences, children are only ever added, so give a cost that's subtracted a minus sign.

| Option | Default | What it says |
|-|-|-|
| `allowance` | 0 | How far each subtotal may be from what its children come to |
| `side` | `:either` | Whether subtotals stand `:above` or `:below` their rows. Set it if you know, since it rules out many ties |
| `total_words` | total, totals, subtotal, subtotals | The words that make a label hint at a subtotal |
| `breadth` | By the table's length | How many different sums to try for each stretch of rows. If you set it, the search is never cut short |
| `allows_differences` | false | Whether a subtotal may subtract some of its children. See "Income statements" |
| `net_words` | net, gross, profit, loss, income, earnings, margin, surplus, deficit | More words that hint at a subtotal, if differences are allowed |

## What comes out
Rows are named by their positions, from 0.

| In the result | What it is |
|-|-|
| `forest` | `roots`, and in `nodes` each row's `parent`, `children`, span `start..end`, `is_subtracted`, overall `sign` and `is_subtotal()`. `flatten()` gives the rows back, and `signed_total()` adds up the details |
| `details` | The rows that total nothing. These are the ones to add up, each with its `sign` |
| `ties`, `is_uncertain(row)` | Each row that an equally good reading gives another parent, span or `is_subtracted`, with one such placement |
| `conflicts` | Rows whose hints or marks were overruled: `:no_sum` for a "total" that doesn't add up, and so is among the details, and `:against_hints` for a sum that may be chance |
| `is_exhaustive` | Whether the search was full |
| `is_cut_short` | Whether the search was cut short |

## Correcting a conflict
A chance sum can overrule your labels. Check the conflicts against the report, mark a row as what it really is, and run the table again.

```stet
import reports/subtotals { Row }

fn main() {
  var rows: List<Row> = [
    subtotals.indented_row("  Rent", 600),
    subtotals.indented_row("Total office", 600),
    subtotals.indented_row("  Flights", 300),
    subtotals.indented_row("  Hotels", 700),
    subtotals.indented_row("Total travel", 1000),
    subtotals.indented_row("  Benefits", 500),
    subtotals.indented_row("  Training", 100),
    subtotals.indented_row("  Salaries", 2600),
    subtotals.indented_row("Total people", 3200),
  ]

  // The salaries happen to equal the five rows above them.
  first = subtotals.recover(rows)
  Console.print("{first.conflicts.map(conflict => conflict.row)}")    // [4, 7]
  Console.print("{first.forest.signed_total()}")                      // 3200

  rows[7].mark = :detail
  second = subtotals.recover(rows)
  Console.print("{second.conflicts.size}")                            // 0
  Console.print("{second.forest.signed_total()}")                     // 4800
}
```

- **A row that's marked `:detail`** totals nothing, whatever it equals.
- **A row that's marked `:subtotal`** is made one if it can be, even if fewer rows are then explained. One child is enough, and so is a difference, if you allow those. It still has to add up. If it can't, or it loses to other marks, it comes back as a detail with a `:no_sum` conflict.
- **A row that comes back as you marked it is never a conflict,** whatever its label or depth. It can still be uncertain about its parent, span or sign.

Check the conflicts again after each run, since a true mark can bring out another chance sum.

Marks aren't hints. They cast no votes, and a marked row's label and depth count for other rows as they did before.

Marks apply in limited and cut-short searches too, where the sums that meet them are tried first. Without differences, every mark is met if the sums are exact, every subtotal is marked and no mark is wrong.

## Income statements
An income statement prints its costs without a sign. Set `allows_differences`, and a subtotal may subtract them.

```stet
import reports/subtotals { Options, Row }

fn main() {
  rows = [
    Row { label: "Sales", amount: 9000 },
    Row { label: "Materials", amount: 3100 },
    Row { label: "Labor", amount: 2200 },
    Row { label: "Total cost", amount: 5300 },
    Row { label: "Gross profit", amount: 3700 },
    Row { label: "Other income", amount: 150 },
    Row { label: "Taxes", amount: 820 },
    Row { label: "Net income", amount: 3030 },
  ]

  found = subtotals.recover(rows, Options { allows_differences: true, side: :below })
  Console.print("{found.details}")                          // [0, 1, 2, 5, 6]
  Console.print("{found.forest.nodes[3].is_subtracted}")    // true
  Console.print("{found.forest.nodes[1].sign}")             // minus
  Console.print("{found.forest.signed_total()}")            // 3030
}
```

`is_subtracted` says whether a row's parent subtracts it. Its `sign` is `:minus` if it's subtracted an odd number of times on the way to its root. The amounts themselves are never changed.

A *difference* stands directly below two or more children, so there's none with `side: :above`. It adds the first, subtracts at least one, and never subtracts a zero. Children whose plain sum matches the row are always that sum. There are two forms:
- **The first child less all the others,** however many.
- **A mix,** which adds some later nonzero child too. It has at most six children, zeros included. Passing over zeros, no three or more neighboring children may cancel out within the allowance, unless they're all of its children.

A difference counts as a subtotal, and a net word as a total word, in all that follows. But "Other income" is often a detail, so a net word doesn't make a detail a conflict if the whole table is one tree. If any label has a word from either list, a difference with none is an `:against_hints` conflict, unless you mark it as a subtotal.

A subtotal that may have swallowed the statement before it is an `:against_hints` conflict too. That's an unmarked one below its rows, which has a nonzero subtotal with a total word or a net word among its children, and would match just the two or more children after that one, as their sum or a difference.

Differences have three more limits:
- **Small amounts make chance differences common,** and so does an allowance. With amounts under about 100 and no hints, expect most rows to be uncertain.
- **Without hints, a total above its rows ties with a difference below them.** 100, 60, 40 comes back as 40 = 100 - 60, with all three rows uncertain. So set the `side` if you know it. With no hints or marks, a table that's one tree without differences is one with them too, and that tree's root is still the root or is uncertain, unless the search is cut short.
- **Fewer mixes are tried than sums,** unless you set `breadth`, which then applies to both. `is_exhaustive` is false if any were left out. A high breadth is slow with small amounts: at 1,000, 60 rows can take 10 s.

## Which reading is best
1. **The one that makes subtotals of the most rows that are marked so.** No reading makes a subtotal of a row that's marked as a detail, and such a row never counts as a possible one below.
2. **Then the one that explains the most rows.** A tree explains all its rows if some subtotal in it has several children, or has the hints on its side. So two equal neighbors aren't a subtotal and its child on that evidence alone.
3. **Then the one that keeps the most subtotals of subtotals whole.** Wherever a row could be the sum of two or more nonzero subtotals beside it, a reading scores for having all those rows in one tree. So Europe goes over France and Germany, rather than leaving them loose and being counted again as a detail. That's no tie, and no hint reverses it. Trees that come to zero are no such evidence, and nor is a row that only repeats one subtotal.
4. **Then the one that agrees best with the hints.** NOTES.md says how they're weighed.

Any readings that are left are tied, even if one is closer within the allowance. If one of them is a single tree that explains every row, such a one is returned. **So a table with no grand total can be given one by chance.** With no hints, 2, 2, 4, 8, 7, 15 comes back as one tree under 15, though it could as well be two sections. The rows that differ are uncertain, and labels would settle it.

After that, a reading with more nonzero subtotals is preferred. So with no hints, a row that repeats a subtotal is nested over it, and is uncertain if it could as well be a detail. Of readings that differ only in signs, the one that adds the earliest such row is returned. With an allowance, the tied reading that's returned needn't have the shortest tree, or the total below.

## Long tables
Each subtotal could also be a detail, so the sums to try can double with every section. That's why most long reports get a limited search.

A report of two or more positive items in exact sections under a grand total needs no hints to come back as one tree, even if its amounts are round or repeated. Many of its rows may then be uncertain. That holds after any search if the items are all at the same level, down to the sixth under the grand total. If they're at uneven levels, a report of up to about 1,000 rows usually comes back as one tree too, but that isn't promised.

Small amounts of both signs, as in a column of variances, add up by chance almost everywhere, and trying those sums would take minutes. So unless you set `breadth`, a search that has done about two seconds' work is cut short, which means that it starts again and tries far fewer readings. A table of more than about 1,700 rows gets longer. The work is counted and not timed, so the answer is the same on every machine.

A search that's cut short may not find all the uncertain rows. It keeps the subtotals that the hints back, so a fully labeled report with a grand total usually comes back whole. But if over three quarters of the rows have a total word, their labels back next to nothing.

## Speed
| Table | Rows | Time |
|-|-:|-:|
| Sections, with no grand total | 110,000 | 0.15 s |
| Three levels, with totals below | 10,000 | 1.2 s |
| Three levels, with totals above | 2,000 | 0.8 s |
| Three levels, with half the amounts negative | 2,000 | 1.6 s |
| Three levels of round or repeated amounts, with no hints | 1,000 | 0.1 to 3 s |
| Sections, with no grand total and half the amounts negative | 11,000 | 27 s |
| Three levels or a flat list, with amounts from -100 to 100, cut short | 1,000 | 2.1 s |
| The same | 2,000 | 3.7 s |
| Three levels, with amounts from -100 to 100, cut short | 5,000 | 25 s |
| Three levels, with amounts from -100 to 100 and every total marked, cut short | 1,000 | 2.5 s |
| A flat list with amounts from -100 to 100, all marked as details | 1,000 | 0.001 s |
| Running totals | 2,000 | 8 s |
| All zeros | 300 | 2 s |

| With differences allowed | Rows | Time |
|-|-:|-:|
| A statement, with amounts up to 10,000 | 60 | 0.003 s |
| The same, with amounts up to 10, an allowance of 2 and no hints | 60 | 0.5 s |
| Statements for 150 shops, under a grand total | 901 | 0.07 s |
| One statement with 150 results, each built on the last | 1,000 | 2 s |
| Statements for 43 shops, with amounts up to 100, cut short | 1,000 | 3.6 s |
| The same, with amounts up to 10 and no depths | 1,000 | 6 s |
| Statements for 215 shops, many at a loss | 5,000 | 17 s |
| Sections, with no grand total | 110,000 | 1 s |
| A flat list with amounts from -100 to 100, each labeled "Net change", cut short | 3,650 | 17 s |

Time grows with the square of the rows if there's a grand total, one very large amount near the top, or a mix of signs that cancels out. That holds for a search that's cut short too. It can still grow with the cube or faster in these cases:
- **Running totals, and long runs of equal amounts.** A thousand ones take 5 s.
- **A labeled report in which nearly every stretch matches every total,** since the labels then back all those sums. That takes amounts that are nearly all zero, or about as small as the allowance. With amounts from -3 to 3 and an allowance of 20, 1,000 rows take from 15 to 90 s. Differences match more stretches, so with them, amounts up to 10 and an allowance of 1 take 12 s.
- **A column of variances with a total word on many rows, but no more than three quarters,** if differences are allowed. With one on half of 2,000 rows, it takes 14 s and not 5.
- **Many subtotal marks among very small amounts,** for the same reason. With amounts from -10 to 10 and every row marked as a subtotal, 1,000 rows take 9 s, or 26 s with differences.
- **Any table that's full of chance sums, if you set `breadth`.** A thousand variances can then take minutes, and a low breadth isn't always enough: a flat list of 2,000 takes over a minute at a breadth of 2.

## What's proved, and what's tested
These are **proved,** for any rows and options, after any kind of search:
- `recover` never panics, and it returns unless memory runs out. There's no bound on how long that takes. `flatten`, `details`, `signed_total`, `is_uncertain` and `indented_row` never panic either.
- Flattening the forest gives back your rows, in order.
- Every subtotal equals its children, each added or subtracted as the result says, within your allowance, whatever the hints say. It stands on a side that you allowed.
- A subtotal that subtracts stands below its children, and subtracts neither the first one nor a zero. Unless you allow differences, nothing is subtracted and every sign is plus.
- A root's sign is plus. A child that's added has its parent's sign, and one that's subtracted has the other.
- `details` has exactly the rows with no children, in order. `signed_total` is their sum, each with its sign. It's the same as the roots' sum, to within one allowance for each subtotal.
- A row that's marked as a detail never comes back as a subtotal, and is never a conflict.
- A row that's marked as a subtotal is a conflict if it comes back with no children, and never if it has some, even the wrong ones.
- A detail whose label has a total word is always a `:no_sum` conflict, unless it's marked as a detail. With differences allowed, so is one with a net word, if there's more than one root. Which labels have such a word is only tested.
- `ties` is in row order, with at most one for each row, and each gives a placement other than the chosen one. `is_uncertain` is true of exactly the rows in `ties`.
- `is_cut_short` is never true along with `is_exhaustive`, or if you set `breadth`.

The forest is still checked on every call, and that check is proved to pass.

**It isn't proved that the reading is the best one, or that `signed_total` is your report's true total.** A subtotal that the search misses is added up with the details, and one that it finds may have the wrong children. A search that found no subtotals and no ties would satisfy all the proofs, even if rows were marked as subtotals.

So the rest is **only tested.** The model here is a slow, separate program that lists every reading of a small table.

| What's tested | How |
|-|-|
| A full search returns a best reading, with exactly the right ties and conflicts | Against the model, on drawn tables of up to 22 rows, or 12 with differences, with and without hints and marks |
| So does any other search, among the readings that it tried, and it says which kind it was. But a tie's other reading may keep fewer of the subtotals of subtotals that it missed | Against the model, and on long columns of variances |
| Which of several tied readings is returned | Against the model, mostly on tables of up to eight rows with no hints |
| With true labels and marks, wrong details come with a conflict, and marking each conflict in turn corrects them | On generated reports, most of them short |
| If every subtotal is marked, and is an exact sum, every mark is met | On generated reports of about 100 rows, and fixed samples of about 1,000 |
| Positive items in exact sections under a grand total are one tree | On generated reports with even levels, and fixed samples with uneven ones |
| Allowing differences keeps a single tree | On generated reports of up to about 80 rows |
| Long reports come back with their known nesting. With no hints and round or repeated amounts, only the single tree and its total are checked | On generated reports and statements |
| Long tables take seconds, and quick ones aren't cut short | On fixed samples, which are allowed 25 s for 1,000 rows and 75 s for 2,000 |
