# Notes

## Open questions
There are none.

## Rules that must always hold
1. I get back what I last stored under two keys, and changing one cell leaves the others alone.
2. Reading by rows and reading by columns give me the same cells.
3. A row or a column exists exactly while it holds a cell, even in a rectangle or its grid.
4. A rectangle gives me every cell inside it, and no other.
5. Transposing twice gives me my table back.
6. Regrouping feeds each of my cells into exactly one result.
7. Combining or exporting never drops a cell that I asked for, invents one, or puts one under the
   wrong keys.
8. Each of my records goes into the cell under its keys exactly once, in list order, after what was
   stored there, and no other cell changes. Gathering a list, or adding it in one call, makes the same
   calls in the same order as adding its records one by one. So it gives the same table, or stops at
   the same failure.
9. If adding a record or a list of records fails, my table is exactly as it was, however I read it.
10. Each total of a report covers exactly the cells shown for it, once each. Every cell of my table is
    either shown once, under its own keys, or counted as not shown.
11. A report or a grid comes with one line for each row key, and one place in it for each column key.
    A report has one total for each key.
12. A refusal that's shown or logged names the axis and the key that I listed twice, when both types of
    key can be shown. Otherwise, as with `()` keys, I catch it and take it apart.
13. A long run of short lists is quick however many cells the table has, pauses included. A rare list
    may pause in proportion to the whole table, so a larger table needs a longer run. Each list still
    takes the time to copy the values that it adds to.

## Other rules
- A span whose low end is above its high end is empty, and isn't an error.
- A stored none, in a table of optionals, keeps its row and column alive, and is combined and counted.
- Regrouping asks for each row's or column's new key once. A cell that meets no other is kept as it
  is, with no call of `combine`.
- Combining two tables calls the function once for each cell of the result, in no promised order.
- Which of a report's totals is worked out first isn't promised, so nor is which failure you get if
  several would fail.
- On a long list, `add_all` takes at most about twice as long as a loop of `add`. On millions of
  records, gathering by sum takes at most about twice as long as `Table.of`.
