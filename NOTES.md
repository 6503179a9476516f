# Notes

## Open questions
- **Do floats count as "ordered types"?** Here they don't. A NaN is neither below, above nor equal
  to any key, so its cell could never be found again. Integers, Decimals, text, times, tuples, lists
  and records that say `is Ordered` are all keys. Floats are fine as values.
- **What are two tables' "shared keys"?** Here they're the (row, column) pairs at which both have a
  cell, and "all keys" are those at which either has. The other reading is every cell that lies in
  a shared row and a shared column, even if only one table has it.

## Rules that must always hold
1. I get back what I last stored under two keys, and changing one cell leaves the others alone.
2. Reading by rows and reading by columns give me the same cells.
3. A row or a column exists exactly while it holds a cell.
4. A rectangle gives me every cell inside it, and no other.
5. Transposing twice gives me my table back.
6. Regrouping feeds each of my cells into exactly one result.
7. Combining or exporting never drops a cell that I asked for, invents one, or puts one under the
   wrong keys.
