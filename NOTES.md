# Notes

## Open questions
- **What does "explains the most" count?** We count the rows that take part in a sum, as a subtotal or as one of its parts.
- **May a hint outweigh a sum that works?** We assume not. Hints only choose among the readings that explain the most.

## Rules that must always hold
1. Flattening the forest gives me back my rows, each once, in my order.
2. Every subtotal equals the sum of its children within my allowance, whatever the hints say.
3. Adding up the detail rows counts nothing twice, and leaves nothing out.
4. No other reading explains more of my rows than the one that I get.
5. A row is marked as uncertain exactly when an equally good reading puts it somewhere else.
6. Hints only settle ties.
