# Notes

## Open questions
- Does a report "with positive items in exact sections under a grand total" take in one whose items are at uneven levels, as when some stand between the sections? Finding its tree is a subset sum problem, so rule 22 leaves it out. The search tries hard for it, and README.md says when it still misses.

## Rules that must always hold
1. Flattening the forest gives me back my rows, each once, in my order.
2. Every subtotal equals its children, each added or subtracted as the result says, within my allowance, whatever the hints and marks say.
3. The detail rows, each with its overall sign, add up to the roots, within one allowance for each subtotal. Nothing is counted twice, or left out.
4. No other reading makes subtotals of more of the rows that I marked as such. Of those that make as many, none explains more of my rows than the one that I get.
5. A row is uncertain exactly when an equally good reading puts it somewhere else, or differs on whether its parent subtracts it. That goes for a row that I marked too.
6. Hints only settle ties, and say whether a row that equals its neighbor is that row's total. A sum that they're against is kept, and listed as a conflict unless I marked it as a subtotal. If my table has totals, all of them and no other rows are labeled as such, and my amounts and any depths and marks are exact, wrong details always come with a conflict. That holds even if some rows have no depth, or a total is indented too far. With differences allowed, it holds if a total word is on every sum and difference, and no other row has a total word or a net word. Net words alone don't give that promise.
7. After a full search, no detail row is the sum, or an allowed difference, of two or more loose, nonzero trees right beside it, on a side that I allowed, unless I marked it as a detail.
8. A limited search says so. Rules 4 and 5 then cover only the readings that it tried.
9. Preferring a single tree never gives me a worse reading, and never hides a tie.
10. However short the search is cut, rules 1, 2, 6, 17 and 18 hold.
11. A search that was cut short always says so, separately from rule 8.
12. A table that a search with no budget reads in under a second is never cut short. Nor are the first four in README.md's table of speeds, or any call that sets `breadth`.
13. The answer never depends on the clock or the machine.
14. Unless I allow differences, nothing is subtracted, net words mean nothing, and the search does no work for them.
15. A difference stands below its children. It adds the first, subtracts at least one, and never subtracts a zero. Children whose plain sum matches the row are never a difference.
16. A difference that also adds a later nonzero child is a mix. It has at most six children, and no three or more neighbors among its nonzero children cancel out within my allowance, unless they're all of those.
17. A row that I mark as a detail never comes back as a subtotal.
18. A row that comes back as I marked it is never a conflict. One that doesn't always is.
19. Marks cast no votes, and change nothing about how labels and depths count for other rows.
20. A table with no marks gets the same answer as if there were no such thing, and as quickly.
21. With no hints or marks, a table that comes back as one tree without differences does with them too, and the first tree's root is either still the root or uncertain. Only a search that's cut short is excused.
22. With no hints or marks, two or more positive items in exact sections under a grand total come back as one tree after any search, if they're all equally far under it, and by at most six levels.

## Other rules
- A row that's marked as a detail is no possible subtotal. So it's never a subtotal of subtotals, one of their sections, or a repeat of one.
- A row that's marked as a subtotal, but totals nothing or loses to other marks, comes back as a detail with a `:no_sum` conflict, whatever its label.
- A labeled row that's marked as a detail still counts as the row just beyond an unlabeled subtotal's children, and so can make that subtotal a conflict.
- Where marks can't all be met, each counts the same, and the other rules choose among the readings that meet the most.
- A mark is no evidence. A marked subtotal with one child explains its rows only if it would without the mark.
- A difference counts as a subtotal in every rule here. With differences allowed, a net word counts as a total word in every rule but two: rule 6, and that a detail is no conflict for a net word if the forest has one root.
- A subtotal of subtotals may have zeros among its children. The rows to keep in one tree are those of the shortest one that each row could be, on each side. They stop short of any place where a row repeats a subtotal, even with zero trees between the two.
- A subtotal of subtotals counts when its rows are in one tree, even if they're nested another way. So, rarely, a chance sum that isn't in the forest overrules true hints. tests/reports.tests has an example, and rule 6 still holds there.
- A sum of details doesn't outrank hints that explain as many rows. So Rent 500, Total 500, Food 1000, Fuel 300, Total 1300 stays two sections, though 500 and 500 make 1000.
- Each subtotal gets a vote from its label and one from its depth. Among the readings that are otherwise equal, those with the most votes are best. A vote for it counts 2, and a vote against it counts -1.
- A label votes for a subtotal if it has a total word, ignoring case and accents, with no ASCII letter on either side. Otherwise it votes against, unless no label in the table has one.
- A depth votes against a subtotal that covers a row which isn't deeper. Otherwise it votes for one that covers a deeper row, unless the next row beyond its children is deeper too. Rows without a depth are passed over, and depths that are all the same don't vote.
- Among equally good readings, a single tree that explains every row is preferred. Next, the one that's returned has the most nonzero subtotals in trees that explain their rows. Where hints are given, that count may include nestings that they rule out. Then it has the shortest tree at each choice, going down the table, and then a total below its rows rather than above. With an allowance, it needn't have either of those two. Of readings that differ only in signs, it's the one that adds the earliest row that they differ on.
- Unless the caller sets `breadth`, it's 4,000,000 over the square of the number of rows, and at least 32. The sums that meet the most marks are kept ahead of all others. Beyond it, the search still tries each stretch as all details, as exact trees that all have their details at the same level, down to the sixth, with just its marked subtotals, and as the marks and then the hints would best have it.
- For a mix, the search keeps as many ways to split each stretch into trees as the caller's `breadth`, and beyond it the one with all details and the one that the marks and hints favor. By default that's 300,000,000 over the fourth power of the number of rows, and at least 16.
- If a limited search without differences leaves the table in pieces, with no conflict on an unmarked row, and the first or last row is further from zero than any other, up to two simpler searches look for one tree. They take totals only on that side, and don't favor subtotals for their number. The first also leaves out one-row sections that no hint backs. Each is given up after 500,000,000 units of work. If one finds a tree, the first search is repeated with that tree among its readings, and is then never cut short.
- After a limited search with differences, the table is read again without them. If that gives one tree, and the first answer isn't one tree in which that root is the root or uncertain, the first search is repeated in the same way.
- The budget of work is 1,500,000,000 units (1,000,000,000 with differences allowed), or 500 times the square of the number of rows if that's more. It covers finding the ties too. work.stet says what a unit is.
- A search that's cut short has a breadth of 2, over the whole table. Of the subtotals whose spans begin at the same row, it keeps the shortest, until it has four. It also keeps any that covers the whole table, any whose rows are positive and add up to one to six times as much as it, and any that's marked as a subtotal, if its children meet as many marks as any reading that it tried of those rows. One whose own votes add up to more than 0 is kept too, if its children have as many marks and then votes. Once a row has 12 trees, it only keeps a difference for its mark or its votes if its depth votes for it, or it begins at the top of the table. If over three quarters of the rows have a total word, it only keeps any subtotal for its votes on those terms, however few trees the row has.
- `indented_row` counts each Unicode space as one column, and a tab as reaching the next multiple of 8.
- The rules for conflicts that follow are about rows with no mark. Rule 18 covers the others.
- A detail is a `:no_sum` conflict if its label has a total word, or the row just above or below it is deeper and has the same parent. A subtotal is `:against_hints` if its votes add up to less than 0.
- Where some label has a total word, a subtotal with none is also `:against_hints` in three cases. The row just beyond its children has a total word and the same depth, and matches those children too, as their sum or as a difference that's allowed. Or that row, or any row under the subtotal, has no depth. Or there's a labeled subtotal anywhere under it whose depth doesn't vote for it.
- Where some label has a total word, a difference with none is always `:against_hints`.
- So an item that's taken for the total of a labeled section beside it is a conflict, though its depth votes for that. The price is a needless conflict where an unlabeled subtotal equals the labeled one next to its rows, is over a labeled one that's indented like its own rows, or is near a row with no depth.
- With differences allowed, a subtotal below its rows is `:against_hints` if one of its children is a nonzero subtotal with a total word or a net word, and it also matches just the two or more children after that one, as their sum or an allowed difference, within the allowance. Zeros count among those two. The reading is kept.
- A labeled total that stands further out than a lone section is no conflict. Rent 70, then Flights 30 and Hotels 40 further in, then Total 70 at the margin, is read as a heading under a grand total, even if Rent is an item.
- A zero that a neighboring sum can take in is never left outside every tree, even if its depth says so.
