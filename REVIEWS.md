# Reviews

## 2027-01-08, at 12b716c
Two bugs, both in a limited search (`is_exhaustive` false, `is_cut_short` false) of a report with no hints. Rows count from 0, and options are the defaults unless given.

### Bug 1. A report of round amounts gets the wrong sum, and its grand total isn't flagged
**Input.** Start with x = 1. For each item, set x to 48271 times x, modulo 2147483647, and take 500 times (1 + x modulo 10). The first items are 1000, 2500, 3500 and 4000. Each nine items are followed by their total, and 40 such sections by the grand total, 1,004,000. That's 401 rows, with no labels, depths or marks.

**Right answer.** One tree under row 400, with details that add up to 1,004,000. That reading explains every row and keeps every subtotal of subtotals whole, so no other is better, and README.md has a single tree win a tie. A `breadth` of 200 finds such a tree in under 15 ms.

**What it did.** The roots are 9, 19 and 400, and `signed_total()` is 1,052,500. Row 400 covers only rows 20 to 400, and row 29, a section's total, is among the details. There's no conflict. 197 rows are uncertain, but not rows 0 to 19, 29 or 400. With `side: :below` the sum is 1,028,000. With true labels it's right.

README.md does say that a limited search can miss a better reading. I count this anyway, since the money doesn't add up, `is_exhaustive` is false for most long reports that come back right too, and the ticket in a213217 asks that a limited search "find the whole nesting of an ordinary report without hints". It's common. Of 30 drawn reports with totals below, these many came back with more than one root:

| Items | About 125 rows | About 300 | About 1,000 |
|-|-:|-:|-:|
| Multiples of 500, up to 10,000 | 0 | 8 | 30 |
| Prices of 999, 1999 or 4999 | 5 | 27 | 30 |
| Any amount up to 100, 10,000 or 10,000,000 | 0 | 0 | 0 |

### Bug 2. A marked subtotal's children are missed, and there's no conflict
**Input.** The same 401 rows, with row 400 marked as a subtotal.

**Right answer.** The one tree above, or at least a warning. README.md says of limited searches: "Those searches can still miss a marked subtotal's children, and you then get a conflict."

**What it did.** The same as with no mark. Row 400 gets chance children from row 20 on, and the details add up to 1,052,500. There's no conflict, and row 400 isn't uncertain, so the mark seems to have been met. That happened in 29 of the 30 drawn reports of about 1,000 multiples of 500. NOTES.md's rule 18 forbids a conflict on row 400 itself, so the two pages disagree wherever a search misses like this.

### For the owner to decide
- **Should wrong signs come with a conflict, as wrong details do?** Allow differences, with subtotals below, and take 5, 3, 6, 2\*, 6, 2, 8\*, 10, 8, 1, -9\*. The starred rows are labeled "Total" and the rest "Item", and the depths are 2, 2, 2, 1, 3, 3, 2, 2, 2, 2, 1. These are two statements, with results of 2 and -9. A full search puts the first inside the second, as 10 = 3 - 6 - 7 + 8 - 9. The details are right, but `signed_total()` is -9 and not -7, with no conflict and nothing uncertain. That follows the rules as written. It happened in 10 of 1,080 such pairs with amounts up to 10, and in none with amounts up to 100 or 1,000.
- **A known gap, which you've accepted before, still loses an item without warning.** Rent 70 at depth 1, Flights 30 and Hotels 40 at depth 2, and Total 70 at depth 0 has details that add up to 70. If Rent is an item, that should be 140.

### What I tried, and found no fault in
- 24,000 drawn tables of up to nine rows, against a model of my own, with marks, hints, differences, allowances and amounts near the limits of an Int. It compared votes and the exact set of uncertain rows only where no subtotal of subtotals was possible.
- 300,000 short reports with true labels, some true marks, and depths that were exact, lost or too far in, after full and limited searches. Wrong details always came with a conflict. Without differences, marking every subtotal met every mark.
- Long reports and statements built from a known answer, with labels, depths, marks, rounding or mostly zeros. With true labels, none lost its grand total without a conflict. An empty table, the same section twice, headings as zeros, and labels in odd case or with accents.
- Times. 110,000 rows of sections take under 0.3 s, with marks or without, and 1,000 zeros from 2 to 16 s. No table that clearly takes under a second with no budget was cut short. The nearest was 74 ones with differences, which is cut short, and takes 1.0 to 1.3 s with no budget.

## 2027-01-08, a second review, at 2559fed
Three more bugs, worst first. The code is the same as above, so bugs 1 and 2 are still open. Rows count from 0, and options are the defaults unless given. Where amounts are drawn, start with x = 1, and for each one set x to 48271 times x, modulo 2147483647.

### Bug 3. With differences, 61 rows with totals above are read upside down, and nothing is uncertain
**Input.** Allow differences. The grand total, 24,447,236, comes first. Then come 12 sections, each a total followed by its four items. An item is 1 + x modulo 1,000,000. There are no hints or marks. The rows begin 24447236, 1769592, 48272, 605795, 394887, 720638, and end in 13969.

**Right answer.** One tree under row 0, as with differences off, or else a tie with it. README.md says that a total above its rows ties with a difference below them, and SPEC.md that tied rows are marked as uncertain. A `breadth` of 100,000 makes a full search in under 0.2 s, and has 17 uncertain rows, including 0, 56 and 60.

**What it did.** `signed_total()` is 13,969, with no uncertain row and no conflict. The grand total is a detail, row 56 is row 0 less the other 11 sections, and the only root is 60 = 56 - 57 - 58 - 59. The search is limited, and not cut short. Marking row 0 as a subtotal gives 26,411,474, again with no uncertain row or conflict, as in bug 2.

NOTES.md's rule 8 lets a limited search miss a tie. I count this for the same reasons as bug 1, and it needs neither a long table nor round amounts. Row 0 was uncertain in all 30 drawn reports of 11 sections, and in none of 30 with 12 sections, or of 30 with 30 sections. `is_exhaustive` was false for all 90, so it doesn't tell them apart. With true labels, true depths or `side: :above`, it's right.

### Bug 4. A column of variances takes minutes if its labels have a net word
**Input.** Allow differences. Take 3,650 rows, as for ten years of days, each labeled "Net change", with no depths or marks. An amount is x modulo 201, less 100, so the first are -69, 8, -64 and -36.

**Right answer.** About the time that the same rows take when labeled "Change". README.md says that a cut-short search's time grows with the square of the rows. Its exception for labels needs amounts that are nearly all zero, or about as small as the allowance, and these are neither. The tickets in 299ec49 and cd58140 ask for about 5 s for 1,000 rows, and the first for 15 s for 2,000.

**What it did.** It took nearly four minutes. All six of these searches are cut short:

| Label | 1,000 rows | 2,000 | 3,650 |
|-|-:|-:|-:|
| Change | 3.5 s | 8 s | 22 s |
| Net change | 8 s | 41 s | 226 s |

With depths, a true "Total" at the end and `side: :below`, the 2,000 rows still take 35 s against 6.

### Bug 5. With an allowance, a tie isn't settled as NOTES.md says
This one is minor, since the rows are rightly uncertain. NOTES.md says that the reading that's returned "has the shortest tree at each choice, going down the table, and then a total below its rows rather than above". Both of these are full searches, with an allowance of 1 and no hints:

| Input | Right answer | What it did |
|-|-|-|
| 400, 1, 200, 300, 500, 901 | 4 = 2 + 3 and 5 = 0 + 1 + 4, which has the shorter tree at row 1, and is exact | 4 = 1 + 2 + 3 and 5 = 0 + 4, each out by 1 |
| 500, 300, 301, 801 | 2 = 1 and 3 = 0 + 2, which has the total below, and details of 800 | 1 = 2 and 3 = 0 + 1, with details of 801 |

With every amount negated, both come back with the right nesting.

### For the owner to decide
All of these follow the rules as written.
- **Should a true mark be able to spoil a right answer?** With subtotals below, take 100, 200, 300\*, 300, 300, 600\*. The starred rows are "Total" at depth 0, and the rest "Item" at depth 1. That comes back right, with details of 900. Mark row 3 as the detail that it already is, and it becomes 4 = 3 and 5 = 2 + 4, with details of 600. Row 4 is a conflict, and marking it too mends that.
- **Should a mix be able to swallow a one-row section with its total?** Rule 16 only forbids three or more children that cancel out. With differences, subtotals below and no hints, 500, 500, 310, 420, 730 is 4 = 0 - 1 + 2 + 3. So the 500 vanishes from `signed_total()`, and nothing is uncertain. That takes no coincidence in the amounts. With "Total" labels it's right, at 1230.
- **A list with no totals can lose an item without warning.** README.md's promise begins "If your table has totals". Rent 900, Phone 40, Power 60 and Fuel 100, all at depth 1, has details of 1000 and not 1100, with no conflict and nothing uncertain.
- **So can a statement with net words alone, a gap that you've accepted.** With differences and subtotals below, take Sales 2000, Cost 600, Gross profit 1400, Wages 300, Rent 300, Operating income 800, Other income 800, Interest income 500, Taxes 400 and Net income 1700. Other income becomes the total of Operating income, and Taxes is added, with no conflict and nothing uncertain. Of 5,000 such statements in round hundreds, 179 had wrong details with no warning where costs went up to 1,000, and 2 where they went up to 10,000.

### What I tried, and found no fault in
- 30,000 unmarked tables against the code from before marks, and those without differences against the code from before differences too. Every answer was the same.
- 315,000 full searches of reports of up to 26 rows, with subtotals of subtotals and random marks, where the last review's model didn't compare ties. The same rows were uncertain with the amounts negated, or without differences, the table reversed. The largest `breadth` changed nothing, and rule 7 held.
- A million calls on short reports with one-row sections, zeros, and repeated, offsetting or rounded amounts. Without differences, none with true labels or depths got a wrong sum without a warning.
- Reports of up to 3,000 rows with one mistyped item, or rounded to thousands, and flat lists of up to 20,000 rows.
- Cut-short reports of about 1,000 rows, with totals above or below, with a grand total or none, and with all their details or all their subtotals marked. With true labels, wrong details always came with a conflict.
- Total words in other scripts, and `stet add` with README.md's three programs, and the demo.
