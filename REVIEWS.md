# Reviews

## 2027-01-07, at 866b3d2
No bug was found.

### Tried
All of it was from a separate project that used `stet add`, in a built program with real threads.
- 8,000 random steps against a plain Map: building, gathering, adding, lists that fail partway,
  removing, rectangles, transposing, regrouping, combining, grids and reports. Lists had up to 20,000
  records, including each side of 32, 1,024 and 2,048. Values were optional texts, and the combining
  function depended on order.
- Those steps with keys that the proofs don't cover: u64, i128, i8, Bool, `()`, Decimals, times, lists,
  tuples, records and Frozens. Also the extreme Ints, and empty, NUL, accented and emoji texts.
- Times on a million cells, as a full table, one row, a diagonal, a band, random cells, one repeated
  cell, and keys that differ only in their high bits. Nothing took over 3 seconds, and gathering took
  at most 1.6 times as long as `of`.
- Values of 0 bytes to 64 KB, a table as a `const`, tables built in parallel or in an isolated task,
  and a release of README.md's first example.
- Editing a lent row, editing the table from `combine`, and keys that hold a float or have their own
  `==`. The compiler refuses each.

### For the owner to decide
README.md names the first three in general terms. These are their sizes.
1. **One short list in many is slow.** The ticket asks that it stay quick however large the table is.
   Of 60,000 lists of ten new cells, added to 2 million, the mean took 9 microseconds, and one took
   131 ms as the index grew. On a diagonal of 2,097,145 cells from `map`, which has no index, one took
   547 ms. That's more than the 70 ms that the ticket complains of, but it's rare.
2. **A loop of `add` that collects values in one cell takes quadratic time,** even with
   `(a, b) => { a += b; a }`. Collecting 40,000 Ints in a list took 0.7 s, and 80,000 took 3.9 s.
   `add_all` and `gather` joined 100,000 texts in 5 ms or less.
3. **A report on `:all` and `:all` of a sparse table takes memory for every gap,** even if you only
   want its totals. A diagonal of just 10,000 cells took 900 MB and 1.4 s, and that grows as the square.
4. **A table with one cell in each row and column is large.** Building 2 million Int cells peaked at
   930 MB as a diagonal, and at 230 MB as 2,000 rows of 1,000. README.md doesn't give that cost.
5. **`add_all` is at its limit of about twice the loop** on a table with no index and long keys. With
   500,000 stored cells from `within`, and keys of 100 to 1,000 bytes, it took 1.4 to 2.0 times as
   long, and once 2.3. The test and the benchmark of long lists only use tables from `of`.
6. **A table that holds a NaN isn't `==` to itself,** or to itself transposed twice, as with any
   Stet value. NOTES.md says that floats are fine as values.

## 2027-01-07, a second review, at 22ec55e
No bug was found. This one looked where the first didn't.

### Tried
All of it was from a separate project that used `stet add`.
- Larger tables against a plain Map: 16,383 to 700,001 records, on each side of the sizes where
  dealers and batches stop growing. There were five shapes, including a cross and heavily skewed
  rows. Each was gathered, added to, regrouped, cut, combined, transposed, mostly removed and refilled.
- The same at 16,384 and 131,073 records, built for JavaScript and for Wasm. Also a Python library
  that holds a table, called from four threads and after a fork.
- A function that fails partway, in each call that takes one, with long texts as keys and values.
  Keys and values borrowed from the table that's being edited, and a table combined with itself.
- Four cores adding to and removing from one table behind a `locked port`. A `combine` that waits,
  in six tasks at once and in a canceled one. Builds that a CPU or memory limit stopped partway,
  while they read another table and shared its Frozen.
- Tables as the values of a table, `==` on tables inside other values, and a regrouping whose two
  functions fail with different types.
- Times on sorted records, which suit the loop best. `add_all` took 0.8 to 1.6 times as long as the
  loop, with and without an index, and `gather` 1.1 to 1.7 times as long as `of`. Nothing was
  quadratic in filling backwards, filling a gap, removing every row from either end, or joining
  800,000 texts in a regrouping or a report. `t = t.transposed()` didn't copy, even in a field.
- A user's release with record and tuple keys, float values and a `combine` that prints, and one
  with a claim of their own about `put`.

### For the owner to decide
1. **Rows that are cut down keep their memory,** as README.md says. Filling each of 100,000 rows
   with 500 cells, and at once removing all but one, peaked at 450 MB. The same 100,000 cells took
   25 MB when they were stored directly.
2. **The index keeps keys whose cells have gone,** until it has eight for each cell that's left.
   README.md doesn't say so. A rolling year of 73,000 cells, with new products each day, peaked at
   14 MB over 1,000 days and at 56 MB over 400,000.
3. **README.md's way to print a report can't be released under `must only panic explicitly`.**
   The release couldn't prove `report.values[at]` or `report.row_totals[at]` for an `at` from
   `row_keys`, though `report`'s claims give those sizes. I didn't find whether that's down to the
   package or the prover. Under `must not panic`, even `put` is refused.
4. **A refusal that reaches `main` doesn't name its key.** Listing "Jan" twice logs just
   `error: RepeatedKey` and the line, and `"{refusal}"` doesn't compile. `stet check` warns of the
   first, and README.md's example shows how to `match` it.
5. **A table can't be saved as it is.** A record that holds one can't be `Json`, though one that
   holds a `SortedMap` can. SPEC.md doesn't ask for it.
