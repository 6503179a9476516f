# Notes

## Open questions
- **Do floats count as "ordered types"?** Here they don't. A NaN is neither below, above nor equal
  to any key, so its cell could never be found again. Integers, Decimals, text, times, tuples, lists
  and records that say `is Ordered` are all keys. Floats are fine as values.
- **What are two tables' "shared keys"?** Here they're the (row, column) pairs at which both have a
  cell, and "all keys" are those at which either has. The other reading is every cell that lies in
  a shared row and a shared column, even if only one table has it.

## Rules that must always hold
1. I get back what I last stored under two keys, and changing one cell leaves the others alone.
2. Reading by rows and reading by columns give me the same cells.
3. A row or a column exists exactly while it holds a cell.
4. A rectangle gives me every cell inside it, and no other.
5. Transposing twice gives me my table back.
6. Regrouping feeds each of my cells into exactly one result.
7. Combining or exporting never drops a cell that I asked for, invents one, or puts one under the
   wrong keys.

## Other rules
- A span whose low end is above its high end is empty, and isn't an error.
- A stored none, in a table of optionals, is a cell like any other. It keeps its row and column alive.
- A rectangle, and so its grid, has only the rows and columns that have a cell inside it.
- Regrouping asks for each row's or column's new key once. A cell that meets no other is kept as it
  is, with no call of `combine`.
- Combining two tables calls the function once for each cell of the result, in no promised order.
- Keys are numbered in 32 bits, so one axis can't have over 4 billion of them. More would panic, and
  would take hundreds of gigabytes to hold.
