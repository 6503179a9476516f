# Notes

## Open questions
- If only one axis's keys can be shown, should a refusal on that axis still name its key? It doesn't,
  since Stet decides whether a type can be shown for all of its cases at once. Rule 13 is read as
  needing both types of key. The refusal can still be caught and taken apart.

## Rules that must always hold
1. I get back what I last stored under two keys, and changing one cell leaves the others alone.
2. Reading by rows and reading by columns give me the same cells.
3. A row or a column exists exactly while it holds a cell.
4. A rectangle gives me every cell inside it, and no other.
5. Transposing twice gives me my table back.
6. Regrouping feeds each of my cells into exactly one result.
7. Combining or exporting never drops a cell that I asked for, invents one, or puts one under the
   wrong keys.
8. Each of my records goes into the cell under its keys exactly once, in order, after what was
   stored there. Gathering a list, or adding it in one call, gives the same table as adding its
   records one by one.
9. Each total of a report covers exactly the cells shown for it, once each. Every cell of my table is
   either shown once, under its own keys, or counted as not shown.
10. If adding a record or a list of records fails, my table is exactly as it was, however I read it.
11. When I add a list, a cell that no record names is left alone.
12. A report or a grid has one line for each row key, with one place for each column key. A report has
    one total for each key.
13. A refusal that's shown or logged names the axis and the key that I listed twice, whenever my keys
    can be shown.
14. A long run of short lists is quick however large the table is, pauses included.

## Other rules
- Floats aren't keys, since a cell under a NaN could never be found again. They're fine as values.
- Two tables' shared keys are the (row, column) pairs at which both have a cell.
- A row or a column that has lost most of its cells may keep its memory.
- A span whose low end is above its high end is empty, and isn't an error.
- A stored none, in a table of optionals, is a cell like any other. It keeps its row and column alive,
  is combined and counted, and can be told from a gap.
- A rectangle, and so its grid, has only the rows and columns that have a cell inside it.
- Regrouping asks for each row's or column's new key once. A cell that meets no other is kept as it
  is, with no call of `combine`.
- Combining two tables calls the function once for each cell of the result, in no promised order.
- Records with the same keys are combined in list order, and one that meets no other is kept with no
  call. Gathering a list, or adding it in one call, makes the calls that adding one by one would, in
  the same order, so it stops at the same failure.
- Adding a list returns the number of cells that are new. Each counts once, however many records go
  into it.
- A rare short list may pause, for a time in proportion to the whole table. Rule 14 counts that pause
  as spread over a run, so a larger table needs a longer run. It's about the number of cells, and a
  list still takes the time to copy each value that it adds to.
- Adding a long list takes at most about twice as long as adding its records one by one.
- Collecting values in one cell takes time in proportion to the records if they come as one list. A
  record or a few at a time, it takes quadratic time. That can't be mended while a row and a column
  each lend their own copy of the value, and `combine` is called once for each record.
- On millions of records, gathering by sum takes at most about twice as long as `Table.of`.
- A report shows the keys listed for an axis in their own order, even those that the table lacks, or
  else all of the table's keys on that axis, ascending, whatever the other axis shows.
- A report totals each row from left to right, each column from top to bottom, and the row totals
  from top to bottom. A line with no shown cell has no total. Which total is worked out first isn't
  promised, so nor is which failure you get if several would fail.
- A key that's listed twice on one axis is refused before any call of `combine`. The refusal names the
  first entry that repeats an earlier one, looking at rows before columns.
- A report or a grid that I've been given is mine to edit, even out of shape.
- A report on a few listed rows and columns is quick however large the table or long those lines.
- Keys are numbered in 32 bits, so one axis can't have over 4 billion of them. More would panic, and
  would take hundreds of gigabytes to hold.
