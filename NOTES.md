# Notes

## Open questions
- **What does "explains the most" count?** We count the rows that take part in a sum, as a subtotal or as one of its parts. A row that only repeats one neighbor is too common to count by itself. It counts if it's in a tree with a sum of several rows, or with a subtotal that the hints are for.
- **May a hint outweigh a sum that works?** We assume not. So a chance sum among rows that nothing else explains is taken as a subtotal, and is listed in `conflicts` if the hints are against it.
- **How far should the search go?** Finding the best reading is as hard as subset sum, since each subtotal could also be a detail. So a long table gets a limited search, and the result says so in `is_exhaustive`. Rules 4 and 5 then cover only the readings that were tried. The other choice was to refuse most tables with more than a dozen sections.

## Rules that must always hold
1. Flattening the forest gives me back my rows, each once, in my order.
2. Every subtotal equals the sum of its children within my allowance, whatever the hints say.
3. Adding up the detail rows counts nothing twice, and leaves nothing out.
4. No other reading explains more of my rows than the one that I get.
5. A row is marked as uncertain exactly when an equally good reading puts it somewhere else.
6. Hints only settle ties, and say whether a row that equals its neighbor is that row's total.

## Other rules
- Each subtotal gets a vote from its label and one from its depth. Among the readings that explain the most, those with the most votes are best. A vote for it counts 2, and a vote against it counts -1.
- A label votes for a subtotal if it has a total word, ignoring case and accents, with no ASCII letter on either side. Otherwise it votes against, unless no label in the table has one.
- A depth votes against a subtotal that covers a row which isn't deeper. Otherwise it votes for one that covers a deeper row, unless the next row beyond its children is deeper too. Rows without a depth are passed over, and depths that are all the same don't vote.
- Among equally good readings, the one that's returned has the shortest tree at each choice, going down the table, and then a total below its rows rather than above.
- Unless the caller sets `breadth`, it's 4,000,000 over the square of the number of rows, and at least 32. Beyond it, the search still tries each stretch as all details, and as the hints would best have it.
- `indented_row` counts each Unicode space as one column, and a tab as reaching the next multiple of 8.
- A detail is a `:no_sum` conflict if its label has a total word, or the row just above or below it is deeper and has the same parent. A subtotal is `:against_hints` if its votes add up to less than 0.
- A zero that a neighboring sum can take in is never left outside every tree, even if its depth says so.
