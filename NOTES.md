# Notes

## Rules that must always hold
README.md says what full, limited and cut-short searches are. A rule holds after all three, unless it or rule 12 says otherwise.

1. Flattening the forest gives me back my rows, each once, in my order.
2. Every subtotal equals its children, each added or subtracted as the result says, within my allowance, whatever the hints and marks say. So the detail rows, each with its overall sign, add up to the roots, within one allowance for each subtotal.
3. The reading that I get is a best one, and hides no tie, even where a single tree is preferred. No other reading makes subtotals of more of the rows that I marked as such, and of those that make as many, none explains more rows. A row, marked or not, is uncertain exactly when an equally good reading puts it somewhere else, or differs on whether its parent subtracts it.
4. After a full search, no detail row is the sum, or an allowed difference, of two or more loose, nonzero trees right beside it, on a side that I allowed, unless I marked it as a detail.
5. Hints only settle ties, and say whether a row that equals its neighbor is that row's total. A sum that they're against is kept, and listed as a conflict unless I marked it as a subtotal.
6. If my table has totals, all of them and no other rows are labeled as such, and my amounts and any depths and marks are exact, wrong details always come with a conflict. That holds even if some rows have no depth, or a total is indented too far. With differences allowed, it holds if a total word is on every sum and difference, and no other row has a total word or a net word.
7. A row that I mark as a detail never comes back as a subtotal. A row that comes back as I marked it is never a conflict, and one that doesn't always is. Marks cast no votes, and change nothing about how labels and depths count for other rows.
8. Unless I allow differences, nothing is subtracted, net words mean nothing, and the search does no work for them.
9. A difference stands below its children. It adds the first, subtracts at least one, and never subtracts a zero. Children whose plain sum matches the row are never a difference. One that also adds a later nonzero child is a mix. A mix has at most six children, and no three or more neighbors among its nonzero children cancel out within my allowance, unless they're all of those.
10. With no hints or marks, two or more positive items in exact sections under a grand total come back as one tree after any search, if they're all equally far under it, and by at most six levels.
11. With no hints or marks, a table that comes back as one tree without differences does with them too, and the first tree's root is either still the root or uncertain. Only a search that's cut short is excused.
12. A search that isn't full always says so, and says separately whether it was cut short. Rule 3 then covers only the readings that it tried.
13. A table that a search with no budget reads in under a second is never cut short. Nor are the first four in README.md's table of speeds, or any call that sets `breadth`.
14. The answer never depends on the clock or the machine.

## Other rules
Here a row is *labeled* if it has a total word, or a net word where differences are allowed. A word is found whatever its case and accents, if it has no ASCII letter on either side.

### Conflicts
These are all the ways to be a conflict. A row with a mark can only be one in the first way.

| The row | Is a conflict if | Kind |
|-|-|-|
| A detail that's marked as a subtotal | Always, whatever its label. | `:no_sum` |
| A detail | It has a total word, or it has a net word and the forest has several roots. | `:no_sum` |
| | The row just above or below it is deeper, and has the same parent. | `:no_sum` |
| A subtotal | Its votes add up to less than 0. | `:against_hints` |
| | It may have swallowed a statement. That is, differences are allowed, it's below its rows, one of its children is a nonzero, labeled subtotal, and it also matches just the two or more children after that one, zeros included. | `:against_hints` |
| An unlabeled subtotal, where some row is labeled | It's a difference. | `:against_hints` |
| | The row just beyond its children has no depth. | `:against_hints` |
| | A row anywhere under it has an unclear depth. That is, it has none, or it's a labeled subtotal whose depth doesn't vote for it. | `:against_hints` |
| | It has a rival. That is, the row just beyond its children is labeled, has the same depth, and matches those children too, even if it's marked as a detail. | `:against_hints` |

A row *matches* some children if it's their sum or an allowed difference, within the allowance.

### Choosing a reading
- Where marks can't all be met, each counts the same.
- A mark is no evidence. A marked subtotal with one child explains its rows only if it would without the mark.
- A zero that a neighboring sum can take in is never left outside every tree, even if its depth says so.
- A subtotal of subtotals may have zeros among its children. The rows to keep in one tree are those of the shortest one that each row could be, on each side. They stop short of any place where a row repeats a subtotal, even with zero trees between the two.
- A subtotal of subtotals counts when its rows are in one tree, even if they're nested another way. So, rarely, a chance sum that isn't in the forest overrules true hints.
- A sum of details doesn't outrank hints that explain as many rows. So Rent 500, Total 500, Food 1000, Fuel 300, Total 1300 stays two sections, though 500 and 500 make 1000.
- Each subtotal gets a vote from its label and one from its depth, and the reading with the most votes agrees best with the hints. A vote for it counts 2, and a vote against it counts -1.
- A label votes for a subtotal that's labeled. Otherwise it votes against, unless no row is labeled.
- A depth votes against a subtotal that covers a row which isn't deeper. Otherwise it votes for one that covers a deeper row, unless the next row beyond its children is deeper too. Rows without a depth are passed over, and depths that are all the same don't vote.
- `indented_row` counts each Unicode space as one column, and a tab as reaching the next multiple of 8.
- Where a tie goes to the most nonzero subtotals, only those in trees that explain their rows count. With hints, that count may include nestings that they rule out. Next it goes to the shortest tree at each choice, going down the table, and then to a total below its rows rather than above. With an allowance, it needn't go to either of those two.

### How far a search goes
- Unless the caller sets `breadth`, it's 4,000,000 over the square of the number of rows, and at least 32. The sums that meet the most marks are kept ahead of all others. Beyond it, the search still tries each stretch as all details, as exact trees that all have their details at the same level, down to the sixth, with just its marked subtotals, and as the marks and then the hints would best have it.
- For a mix, the search keeps as many ways to split each stretch into trees as the caller's `breadth`, and beyond it the one with all details and the one that the marks and hints favor. By default that's 300,000,000 over the fourth power of the number of rows, and at least 16.
- The budget of work is 1,500,000,000 units (1,000,000,000 with differences allowed), or 500 times the square of the number of rows if that's more. It covers finding the ties too. work.stet says what a unit is.
- If a limited search without differences leaves the table in pieces, with no conflict on an unmarked row, and the first or last row is further from zero than any other, up to two simpler searches look for one tree. They take totals only on that side, and don't favor subtotals for their number. The first also leaves out one-row sections. Each is given up after 500,000,000 units of work. If one finds a tree, the first search is repeated with that tree among its readings, and is then never cut short.
- After a limited search with differences, the table is read again without them. If that gives one tree, and the first answer isn't one tree in which that root is the root or uncertain, the first search is repeated in the same way.
- A search that's cut short has a breadth of 2, over the whole table. Of the subtotals whose spans begin at the same row, it keeps the shortest, until it has four. It also keeps any that covers the whole table, and any whose rows are positive and add up to one to six times as much as it.
- Beyond those, it keeps one that's marked as a subtotal, if its children meet as many marks as any reading that it tried of those rows. One whose own votes add up to more than 0 is kept too, if its children have as many marks and then votes. In two cases its depth also has to vote for it, unless it begins at the top of the table. One is a difference, once its row has 12 trees. The other is an unmarked subtotal, if over three quarters of the rows are labeled.
