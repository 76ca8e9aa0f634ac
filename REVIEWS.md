# Reviews

## 2027-01-08, at 12b716c
Two bugs, both in a limited search (`is_exhaustive` false, `is_cut_short` false) of a report with no hints. Rows count from 0, and options are the defaults unless given.

### Bug 1. A report of round amounts gets the wrong sum, and its grand total isn't flagged
**Input.** Start with x = 1. For each item, set x to 48271 times x, modulo 2147483647, and take 500 times (1 + x modulo 10). The first items are 1000, 2500, 3500 and 4000. Each nine items are followed by their total, and 40 such sections by the grand total, 1,004,000. That's 401 rows, with no labels, depths or marks.

**Right answer.** One tree under row 400, with details that add up to 1,004,000. That reading explains every row and keeps every subtotal of subtotals whole, so no other is better, and README.md has a single tree win a tie. A `breadth` of 200 finds such a tree in under 15 ms.

**What it did.** The roots are 9, 19 and 400, and `signed_total()` is 1,052,500. Row 400 covers only rows 20 to 400, and row 29, a section's total, is among the details. There's no conflict. 197 rows are uncertain, but not rows 0 to 19, 29 or 400. With `side: :below` the sum is 1,028,000. With true labels it's right.

README.md does say that a limited search can miss a better reading. I count this anyway, since the money doesn't add up, `is_exhaustive` is false for most long reports that come back right too, and the ticket in a213217 asks that a limited search "find the whole nesting of an ordinary report without hints". It's common. Of 30 drawn reports with totals below, these many came back with more than one root:

| Items | About 125 rows | About 300 | About 1,000 |
|-|-:|-:|-:|
| Multiples of 500, up to 10,000 | 0 | 8 | 30 |
| Prices of 999, 1999 or 4999 | 5 | 27 | 30 |
| Any amount up to 100, 10,000 or 10,000,000 | 0 | 0 | 0 |

### Bug 2. A marked subtotal's children are missed, and there's no conflict
**Input.** The same 401 rows, with row 400 marked as a subtotal.

**Right answer.** The one tree above, or at least a warning. README.md says of limited searches: "Those searches can still miss a marked subtotal's children, and you then get a conflict."

**What it did.** The same as with no mark. Row 400 gets chance children from row 20 on, and the details add up to 1,052,500. There's no conflict, and row 400 isn't uncertain, so the mark seems to have been met. That happened in 29 of the 30 drawn reports of about 1,000 multiples of 500. NOTES.md's rule 18 forbids a conflict on row 400 itself, so the two pages disagree wherever a search misses like this.

### For the owner to decide
- **Should wrong signs come with a conflict, as wrong details do?** Allow differences, with subtotals below, and take 5, 3, 6, 2\*, 6, 2, 8\*, 10, 8, 1, -9\*. The starred rows are labeled "Total" and the rest "Item", and the depths are 2, 2, 2, 1, 3, 3, 2, 2, 2, 2, 1. These are two statements, with results of 2 and -9. A full search puts the first inside the second, as 10 = 3 - 6 - 7 + 8 - 9. The details are right, but `signed_total()` is -9 and not -7, with no conflict and nothing uncertain. That follows the rules as written. It happened in 10 of 1,080 such pairs with amounts up to 10, and in none with amounts up to 100 or 1,000.
- **A known gap, which you've accepted before, still loses an item without warning.** Rent 70 at depth 1, Flights 30 and Hotels 40 at depth 2, and Total 70 at depth 0 has details that add up to 70. If Rent is an item, that should be 140.

### What I tried, and found no fault in
- 24,000 drawn tables of up to nine rows, against a model of my own, with marks, hints, differences, allowances and amounts near the limits of an Int. It compared votes and the exact set of uncertain rows only where no subtotal of subtotals was possible.
- 300,000 short reports with true labels, some true marks, and depths that were exact, lost or too far in, after full and limited searches. Wrong details always came with a conflict. Without differences, marking every subtotal met every mark.
- Long reports and statements built from a known answer, with labels, depths, marks, rounding or mostly zeros. With true labels, none lost its grand total without a conflict. An empty table, the same section twice, headings as zeros, and labels in odd case or with accents.
- Times. 110,000 rows of sections take under 0.3 s, with marks or without, and 1,000 zeros from 2 to 16 s. No table that clearly takes under a second with no budget was cut short. The nearest was 74 ones with differences, which is cut short, and takes 1.0 to 1.3 s with no budget.
