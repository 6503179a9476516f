# rowcol
rowcol is a package for Stet programs. It keeps values under a row key and a column key, such as
marks by student and assignment, or prices by product and region. It stores only the cells that you
fill, and a column is as quick to read as a row. You can also regroup a table, combine two of them,
or turn a list of records into a report with totals.

## Storing and reading a table
Add the package with `stet add PATH/TO/THIS/FOLDER local/rowcol`. This program stores some prices,
reads a column and a range of rows, and makes two new tables from them.

```stet
import local/rowcol { Span, Table }

fn main() {
  var prices = Table<Text, Text, Int>.of([("tea", "north", 300), ("tea", "south", 280)])
  _ = prices.put("jam", "south", 450)

  if prices.column("south") is some(by_product) {
    for (name, price) in by_product.pairs() { Console.print("{name} costs {price} in the south") }
  }

  a_to_m = prices.within(Span.between("a", "m"), Span.all())
  Console.print("From a to m: {a_to_m.rows().keys()}")

  cheapest = prices.regroup_columns(_ => "anywhere", min)
  Console.print("The cheapest tea: {cheapest.get("tea", "anywhere") else 0}")

  rises = Table<Text, Text, Int>.of([("tea", "north", 20)])
  raised = prices.combine_all(rises, (price, rise) => (price else 0) + (rise else 0))
  Console.print("Raised, by region: {raised.transposed().to_grid_filled(0).values}")
}
```

```text
jam costs 450 in the south
tea costs 280 in the south
From a to m: ["jam"]
The cheapest tea: 280
Raised, by region: [[0, 320], [450, 280]]
```

## What's proved
These rules are proved for a `Table<Text, Int, Int>` of any size. Where a call takes a function,
that can be any function that has no effects, and it may fail.

- You get back what you last stored. An edit changes just the cells that it names, and `of` stores
  just those that you list.
- Rows, columns, `get`, `cells()` and `size` all agree, and a row or a column exists exactly while
  it holds a cell. Two tables are `==` exactly when they have the same cells.
- Gathering and adding combine each record into its own cell once, in list order, and change no
  other cell. A whole list gives the same table as its records do one by one, or else both ways
  fail. `add_all` returns how much `size` grew. If `add` or `add_all` fails, the table is as it was.
- A rectangle has every cell inside it, and no other. Transposing swaps each cell's keys, and doing
  it twice restores the table.
- Regrouping feeds each cell into exactly one result, the one under its new key. Cells that meet are
  combined in the order of their old keys.
- `map` has a cell just where the table does, `combine_shared` where both tables do, and
  `combine_all` where either does. Each value is your function's answer for that cell.
- A grid or a report has the right keys in order, with each value in its place. Its shape is also
  checked on every call, whatever the types.
- Each of a report's totals combines just its line's shown cells, once each and in order, and the
  grand total combines the row totals. No cell is shown twice, `not_shown` counts all the others,
  and a key that's listed twice is refused.
- Apart from that refusal, a call fails exactly when your function fails on something that the call
  has to give it.
- With simple functions such as `max`, the package never indexes out of range or fails a conversion,
  and its loops end. `stet add` doesn't use these proofs, so it reports 66 guards and 5 loops as
  unproved.

The proofs assume that std and the `sorted` package keep their own claims. They say nothing of a
call that panics, as one does if your sum overflows, memory runs out or an axis reaches about 4
billion keys.

## What's only tested
- Other types of key and value run the same code, but count the rules as tested for those. The tests
  compare small and large tables with plain models, and run millions of cells on real threads.
- Functions that have effects are only tested. So are how often and in what order yours are called,
  and that the failure you get is the one that yours gave.
- Scripts in test/ check what a refusal logs, that a program which proves its indexing can be
  released, and that the programs on this page print what's shown.
- Speed is tested with Ints, and with room for a busy machine. The tests allow a call on a few
  cells, or a long run of short lists, five times as long on 2 million cells as on 20,000. They
  allow gathering three times as long as `of`, and `add_all` twice as long as a loop of `add` on a
  table from `of`. Collecting a list of 160,000 in one cell gets half a second.
- When a table gains or loses its index is tested. The times and sizes under [Costs](#costs) are
  only measured.

## The calls
Keys can be integers, Decimals, text, times, tuples, lists or records that say `is Ordered`. They
can't be floats, since a cell under a NaN could never be found again. Values can be anything that
can be copied and holds no borrow, though a table that holds a NaN isn't `==` to itself.

| Call | What it does |
|-|-|
| `Table.new()`, `Table.of(cells)` | Makes a table. Of two cells with the same keys, `of` keeps the later. |
| `get`, `has`, `put`, `remove` | Reads or changes one cell. `put` and `remove` return the old value. |
| `size`, `is_empty()`, `cells()`, `==` | Counts, lists or compares the cells. |
| `row(key)`, `column(key)` | Lends one as a `sorted.SortedMap`, or returns none if it has no cells. |
| `rows()`, `columns()` | Lends them all, as a sorted map of those maps. |
| `remove_row(key)`, `remove_column(key)` | Takes one out, and returns it. |
| `Table.gather(records, combine)` | Makes a table. Records with the same keys are combined in list order. |
| `add(row, column, value, combine)` | Combines the stored value with a new one. A new cell takes the value with no call. |
| `add_all(records, combine)` | Adds a list of records in order, and returns the number of cells that are new, counting each once. |
| `within(rows, columns)` | Copies a rectangle. Each side is `Span.all()`, `Span.between(a, b)`, which includes both ends, or a span such as `Span { low: :excluding(a) }`. |
| `transposed()` | Swaps rows and columns. |
| `regroup_rows(key_of, combine)`, `regroup_columns(…)` | Moves each row or column to a new key. Cells that meet are combined in the order of their old keys. |
| `map(f)` | Replaces each value by `f(row, column, value)`, which may have another type. |
| `combine_shared(other, f)` | Has a cell wherever both tables do. |
| `combine_all(other, f)` | Has a cell wherever either does. `f` gets none for the one that's missing. |
| `to_grid()`, `to_grid_filled(blank)` | Exports the keys and a dense grid, with none or `blank` in the gaps. |
| `report(rows, columns, combine)` | Lays out some rows and columns, with totals. |

The functions that you pass may fail. The call then passes that failure on, and changes no table. So
if `add_all` fails, you can mend the list and add all of it again. Large tables are built on several
threads, but your functions are only called on yours.

## From records to a report
```stet
import local/rowcol { Table }

fn sum(a: Int, b: Int) -> Int { a + b }

fn main() {
  var sales = Table<Text, Text, Int>.gather([("tea", "Jan", 3), ("tea", "Jan", 5)], sum)
  new_cells = sales.add_all([("tea", "Feb", 4), ("jam", "Jan", 1), ("oil", "Mar", 7)], sum)
  Console.print("New cells: {new_cells}")

  report = sales.report(:all, :listed(["Jan", "Feb"]), sum)
  for at, product in report.row_keys {
    amounts = report.values[at].map(amount => amount else 0)
    Console.print("{product} {amounts}, total {report.row_totals[at] else 0}")
  }

  Console.print("In all: {report.grand_total else 0}. Cells not shown: {report.not_shown}")
}
```

```text
New cells: 3
jam [1, 0], total 1
oil [0, 0], total 0
tea [8, 4], total 12
In all: 13. Cells not shown: 1
```

`:listed(keys)` shows those keys in your own order, even if the table lacks them. `:all` shows all
of the table's keys on that axis, ascending, whatever the other axis shows. Check `not_shown` to
catch a misspelled key. demo/sales/main.stet prints a report in neat columns.

A row's total combines its shown cells from left to right, a column's from top to bottom, and the
grand total combines the row totals from top to bottom. A gap is none, and so is the total of a line
that has only gaps. In a table of optionals, a stored none is `some(none)`.

**A key that's listed twice is refused** before your function is called. The failure is a
`RepeatedKey`, which is `:row(key)` or `:column(key)` for the first repeat, looking at rows before
columns. If both types of key can be shown, it reads like "the row tea is listed twice" in a message
or a log, and `Log.line` puts that in quotes. Otherwise, as with `()` keys, a message doesn't
compile and the log says only `RepeatedKey`, so catch it and `match` it.
`catch RepeatedKey(refusal) { … }` leaves your own failures alone. A function can pass on only one
kind of `RepeatedKey`, so it has to catch those with other types of key.

**If your release proves its indexing,** by `must only panic explicitly`, you can read a report or a
grid by the positions of its keys, as above. Your own `sum` would then need a `checked_add`. Anyone
can build or edit a report or a grid, even out of shape. So where one comes from a parameter, a
field, a list or a function of yours, or you've edited it, first write `require report.is_aligned()`
or test that. The stricter `must not panic` refuses even `Table.of`.

## Costs
Reading a row or a column copies nothing. A call on a few cells, or a report on a few listed keys,
is quick however large the table is, apart from the pause below. A rectangle takes a search for each
row in its span, or each column if those are fewer. `transposed` takes constant time, unless you
still use the original, which then has to be copied. For a new table, `of` and `gather` are quicker
than adding to an empty one. The figures below come from four cores of a shared machine, and bench/
has programs that time the calls on yours.

**Collect values in one cell from one long list.** Join lists or texts by `(a, b) => { a += b; a }`,
since `a + b` copies `a` each time, and give `add_all` or `gather` all the records at once. That
takes time in proportion to the records. A loop of `add` takes quadratic time, even with that
function or a `Frozen`, since each call copies the cell's whole value for its row and its column.
Many short lists are slow in the same way.

| Ints collected in one cell | 40,000 | 160,000 |
|-|-|-|
| One record at a time | 0.6 to 0.9 s | 21 to 28 s |
| In lists of ten | 0.06 s | 2.4 s |
| As one list | under 10 ms | under 10 ms |

**A rare `put`, `add` or `add_all` pauses.** A table of 1,024 cells or more keeps a hash index for
`get`, and a new cell may make that grow. The result of `within`, `map`, regrouping or combining
starts without one, and builds it when a new cell brings its size to a power of two. A pause is in
proportion to the whole table, but it comes just a few times as the table doubles, so a long run is
still quick.

| A table of Ints | The longest pause |
|-|-|
| 2,000 rows of 1,000 cells | 60 to 90 ms |
| 2.1 million cells from `map`, one in each row and column | about 0.3 s |
| 8.4 million cells of that kind | about 1.2 s |

**A row or a column takes at least as much memory as a cell,** so a very sparse table is large. To
estimate the peak as you build one, add up its cells, rows and columns at these rates. By `of`, two
million cells with Int keys take about 250 MB as 2,000 rows of 1,000, and 970 MB with one cell in
each row and column. The estimate was within a tenth for `of`, and a quarter for `put`.

| Bytes, with Int values | Each cell | Each row, and each column |
|-|-|-|
| Int keys, by `of`, counting the list that you pass | 125 | 180 |
| Int keys, by a loop of `put` | 75 | 165 |
| Text keys of 8 bytes, by `of`, counting the list | 270 | 270 |
| Text keys of 8 bytes, by a loop of `put` | 145 | 220 |

A value is kept in its row, its column and the index, and each cell has a copy of both its keys. So
store a large value or a long key as a `Frozen`, which those copies share.

**Removing cells doesn't free all of their memory.** A row or a column that loses most of its cells
may keep the room that they had. The index also keeps keys whose cells have gone, until it has about
eight keys for each cell that's left. `within(Span.all(), Span.all())` makes a table without either.

**A grid or a report takes memory for every gap.** If you want just the totals of a large sparse
table, regroup it instead. `sales.regroup_columns(_ => (), sum)` has each row's total in the one
column `()`, and `regroup_rows` does the same for columns. With 10,000 cells, one in each row and
column, a report on everything took about 950 MB, and regrouping took under 15 MB.
