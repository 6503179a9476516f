# rowcol
A sparse table for Stet programs, addressed by a row key and a column key: marks by student and
assignment, or prices by product and region. A column is as quick to read as a row.

Add it with `stet add PATH/TO/THIS/FOLDER local/rowcol`, and then:

```stet
import local/rowcol { Span, Table }

fn main() {
  var prices = Table<Text, Text, Int>.of([("tea", "north", 300), ("tea", "south", 280)])
  _ = prices.put("jam", "south", 450)

  if prices.column("south") is some(by_product) {
    for (name, price) in by_product.pairs() { Console.print("{name} {price}") }  // jam 450, tea 280
  }

  a_to_m = prices.within(Span.between("a", "m"), Span.all())
  Console.print("{a_to_m.rows().keys()}")  // ["jam"]

  cheapest = prices.regroup_columns(_ => "anywhere", min)
  Console.print("{cheapest.get("tea", "anywhere") else 0}")  // 280

  rises = Table<Text, Text, Int>.of([("tea", "north", 20)])
  raised = prices.combine_all(rises, (price, rise) => (price else 0) + (rise else 0))
  Console.print("{raised.transposed().to_grid_filled(0).values}")  // [[0, 320], [450, 280]]
}
```

demo/main.stet is a longer example. Keys can be integers, Decimals, text, times, tuples, lists or
records that say `is Ordered`, but not floats. Values can be anything that can be copied and holds
no borrow.

| Call | What it does |
|-|-|
| `Table.new()`, `Table.of(cells)` | Makes a table. Of two cells with the same keys, `of` keeps the later. |
| `Table.gather(records, combine)` | Makes a table. Records with the same keys are combined in list order. |
| `add(row, column, value, combine)` | Combines the stored value with a new one, or makes a new cell. A loop of these is [slow at collecting values in one cell](#collecting-values-in-one-cell). |
| `add_all(records, combine)` | Adds a list of records in order, and returns the number of cells that are new. |
| `get`, `has`, `put`, `remove` | Reads or changes one cell. `put` and `remove` return the old value. |
| `size`, `is_empty()`, `cells()`, `==` | Counts, lists or compares the cells. |
| `row(key)`, `column(key)` | Lends one as a `sorted.SortedMap`, or returns none if it has no cells. |
| `rows()`, `columns()` | Lends them all, as a sorted map of those maps. |
| `remove_row(key)`, `remove_column(key)` | Takes one out, and returns it. |
| `within(rows, columns)` | Copies a rectangle. Each side is `Span.all()`, `Span.between(a, b)`, which includes both ends, or a span such as `Span { low: :excluding(a) }`. |
| `transposed()` | Swaps rows and columns. |
| `regroup_rows(key_of, combine)`, `regroup_columns(…)` | Moves each row or column to a new key. Cells that meet are combined in the order of their old keys. |
| `map(f)` | Replaces each value by `f(row, column, value)`, which may have another type. |
| `combine_shared(other, f)` | Has a cell wherever both tables do. |
| `combine_all(other, f)` | Has a cell wherever either does. `f` gets none for the one that's missing. |
| `to_grid()`, `to_grid_filled(blank)` | Exports the keys and a dense grid, with none or `blank` in the gaps. |
| `report(rows, columns, combine)` | Lays out some rows and columns, with totals. Each side is `:listed(keys)`, in your own order, or `:all` of the table's, ascending. |
| `grid.is_aligned()`, `report.is_aligned()` | Whether its lines, places and totals match its keys in number, as they do until you edit it. |

The functions that you pass may fail. The call then passes that failure on, and changes no table.

## From records to a report
This is demo/sales/main.stet.

```stet
import local/rowcol { Table }
import unicode

fn sum(a: Int, b: Int) -> Int { a + b }

fn shown(amount: Int?) -> Text {
  if amount is some(n) { "{n}" } else { "-" }
}

fn line(title: Str, amounts: [Int?], total: Int?) -> List<Text> {
  [copy title].list() + amounts.map(shown) + [shown(total)]
}

fn main() {
  records: List<(Text, Text, Int)> = [
    ("tea", "Jan", 3),
    ("tea", "Feb", 4),
    ("jam", "Mar", 2),
    ("tea", "Jan", 5),
    ("jam", "Jan", 1),
    ("oil", "Feb", 7),
  ]

  var sales = Table<Text, Text, Int>.gather(records, sum)
  sales.add("tea", "Jan", 2, sum)

  report = sales.report(
    :listed(["tea", "rye", "jam"]),
    :listed(["Jan", "Feb", "Mar", "Apr"]),
    sum,
  ) catch refusal {
    match refusal {
      :row(product) => Log.line("the product {product} is listed twice")
      :column(month) => Log.line("the month {month} is listed twice")
    }

    return
  }

  var lines: List<List<Text>> = [["Sales"]]
  lines[0] += report.column_keys + ["Total"]
  for at, product in report.row_keys {
    lines.push(line(product, report.values[at], report.row_totals[at]))
  }

  lines.push(line("Total", report.column_totals, report.grand_total))
  alignments = [unicode.Align.left].list() + List.filled(lines[0].size - 1, unicode.Align.right)
  Console.print(unicode.format_table(lines, alignments).trim_end())
  Console.print("Cells not shown: {report.not_shown}")
}
```

```text
Sales  Jan  Feb  Mar  Apr  Total
tea     10    4    -    -     14
rye      -    -    -    -      -
jam      1    -    2    -      3
Total   11    4    2    -     17
Cells not shown: 1
```

A row's total combines its shown cells from left to right, a column's from top to bottom, and the
grand total combines the row totals from top to bottom. A gap is none, and so is the total of a line
that has only gaps. In a table of optionals, a stored none is `some(none)`. `not_shown` counts the
cells that were left out, here the oil, so check it to catch a misspelled key.

A key that's listed twice is refused with a `RepeatedKey`, which is `:row(key)` or `:column(key)`,
before your function is called. If your function can fail too, `catch RepeatedKey(refusal) { … }`
handles just the refusal. A function that reports on tables with different types of key has to catch
their refusals, since Stet lets it pass on only one kind of `RepeatedKey`.

In a message, as `"{refusal}"`, or in the log of a program that doesn't catch it, a refusal reads
"the row tea is listed twice" or "the column Jan is listed twice". `Log.line` puts those words in
quotes. If either of the table's types of key isn't `Shown`, the message doesn't compile and the log
says only `RepeatedKey`, so catch the refusal and `match` it, as above.

### If your release proves its indexing
Under `must only panic explicitly`, you can read a report's or a grid's lines, places and totals by
the positions of its keys, as above, with any types. Your own arithmetic has to be proved too, so
there `sum` would need a `checked_add`.

Anyone can build or edit a `Report` or a `Grid`, so the type alone doesn't give its shape. Where one
comes from a parameter, a field, a list or a function of yours, or you've edited it, `require` or test
`is_aligned()`:

```stet
fn print_totals(report: Report<Text, Text, Int>) {
  require report.is_aligned()

  for at, product in report.row_keys { Console.print("{product} {report.row_totals[at] else 0}") }
}
```

The stricter `must not panic` covers this package's code too, so it refuses even `Table.of`.

## Adding a day's records
`add_all` adds a list to a table that you already have. With the `sales` and `sum` from above:

```stet
new_cells = sales.add_all([("tea", "Jan", 1), ("rye", "Apr", 6), ("rye", "Apr", 2)], sum)
Console.print("{new_cells} new")  // 1 new, which is rye/Apr with 8. tea/Jan is now 11.
```

The stored value comes first, and then the records under its keys, in list order. Where nothing is
stored, the first record becomes the cell with no call. A new cell counts once, however many records
go into it, so check the count to notice a key that you didn't expect.

If your function fails, none of the list is added, so you can mend the list and add all of it again.
A loop of `add` would keep the records that came before the failure.

## Collecting values in one cell
To join many lists or texts, write `(a, b) => { a += b; a }`, since `a + b` copies `a` each time.
Then give `add_all` or `gather` all the records as one list. That takes time in proportion to the
records, and so does joining with that function as you regroup or total.

**A loop of `add` takes quadratic time here, even with that function.** The cell's row and its column
each have their own copy of the value, and the old one has to survive if your function fails. So each
`add` copies all that the cell has collected, and a `Frozen` has to be copied too before it can grow.
`add_all` makes those copies once for each list, so many short lists are slow in the same way.

| Ints collected in one cell | 40,000 | 80,000 | 160,000 |
|-|-|-|-|
| One record at a time | 0.6 to 0.9 s | about 4 s | 21 to 28 s |
| In lists of ten | 0.06 s | 0.4 s | 2.4 s |
| As one list | under 10 ms | under 10 ms | under 10 ms |

## Costs
Each cell is kept in its row and in its column, so reading either copies nothing. A table of 1,024
cells or more that comes from `of`, `gather`, `put`, `add` or `add_all` also keeps each value in a
hash index, where `get` finds it. That takes about 35 bytes a cell for Ints. Store a large value as a
`Frozen`, so that the three places share it. Each cell has a copy of both its keys too, so the same
goes for a long key. A row or a column that loses most of its cells may keep the memory that they
had, and `within(Span.all(), Span.all())` makes a table without it.

**A row or a column costs at least as much memory as a cell,** so a very sparse table is large. To
estimate the peak as you build one, add up its cells, rows and columns at these rates, which include
the index.

| Bytes, with Int values | Each cell | Each row, and each column |
|-|-|-|
| Int keys, by `of`, counting the list that you pass | 125 | 180 |
| Int keys, by a loop of `put` | 75 | 165 |
| Text keys of 8 bytes, by `of`, counting the list | 270 | 270 |
| Text keys of 8 bytes, by a loop of `put` | 145 | 220 |

So by `of`, two million cells with Int keys come to 250 MB as 2,000 rows of 1,000, and to 970 MB with
one cell in each row and column. They measured 246 and 976, where a MB is a million bytes. On 1 to 8
million cells in various shapes, the estimate was within a tenth for `of`, and a quarter for `put`.
`gather` took about 10 bytes more for each cell than `of`, with Int keys. Larger keys and values cost
more. bench/memory/main.stet builds these tables for measuring.

A rectangle takes one search for each of the table's rows in its span, or each of its columns if
those are fewer, and then the time to copy its cells. `add` always copies the stored value, and costs
a `get` and a `put`. `add_all` costs that once for each cell that its list names, and keeps those
cells in a temporary map until your function has made them all. For a new table, `gather` is quicker.

**A rare `put`, `add` or `add_all` pauses,** when a new cell makes the index grow or be built. That
happens just a few times as the table doubles, so a long run of short lists is quick with its pauses
counted. But each pause is in proportion to the whole table, so a larger one takes a longer run to
make up for it. These times are for Ints, and lists of ten new cells.

| The table at the start | The longest pause | 60,000 lists, pauses included |
|-|-|-|
| 20 rows of 1,000 cells | 20 ms | 0.17 s |
| 2,000 rows of 1,000 cells | 60 to 90 ms | 0.25 s |
| 2.1 million cells from `map`, one in each row and column | about 300 ms | 0.7 s |
| 8.4 million cells of that kind | about 1.2 s | 1.5 s |

The result of `within`, `map`, regrouping or combining has no index until a `put` brings its size
to a power of two, and finding a cell there takes two binary searches. `transposed` takes constant
time, unless you still use the original, which then has to be copied. A grid takes memory for every
pair of a row and a column. So does a report, for the keys that it shows, and it makes one search for
each pair. On a whole table of 2 million cells, that took up to five times as long as a grid.

Large tables are built on several threads. The functions that you pass are only called on yours.

bench/load/main.stet runs a mixed load on two tables of 2 million cells. These times are from
four cores of a shared machine, where they varied by a quarter or more. The peak was 800 MB.

| Seconds | Text keys | Int keys |
|-|-|-|
| Build from a list | 0.3 | 0.15 |
| Look up 2 million cells | 0.7 | 0.4 |
| Store or remove 500,000 | 2.2 | 1.5 |
| Read every row and column | 0.04 | 0.02 |
| Copy every strip along both axes, and 10,000 rectangles | 1.9 | 0.7 |
| Regroup along both axes, map, and combine both ways | 1.2 | 0.5 |
| Remove a tenth of the rows and columns | 0.5 | 0.3 |
| The whole load | 7.2 | 3.7 |

bench/main.stet times other shapes, with a million random cells of Ints. A `get` took under 0.2
microseconds, and a `put` or a `remove` 1 to 4. Regrouping or combining took 0.04 to 0.5 s. The
slower times are for tables that have only a cell or two in each row or column. Any call that makes
a table of three cells takes about a microsecond.

bench/gather/main.stet gathers 2 million records by sum. That took 1.1 to 1.8 times as long as `of`
on the same list when few records met, and half as long or less when nearly all did.

bench/add/main.stet adds lists by sum. Ten records into 2 million cells took about 30 microseconds. A
million records took 0.6 to 1.5 times as long as a loop of `add` when few met, and under a fifth as
long when nearly all did. It also times the pauses.

## What's proved
These rules are proved for a `Table<Text, Int, Int>` of any size, however it was made. Where a call
takes a function, that can be any function that has no effects, and it may fail. Other types run the
same code, but see "Where the proofs stop" below.

Storing and reading:
- `get` and `has` find what you last stored, after any series of edits.
- `of` stores just the cells that you list, and keeps the later of two that have the same keys.
- `put`, `remove`, `remove_row` and `remove_column` change just the cells that they name, and return
  what was there.
- Reading by rows, reading by columns and `get` all give the same cells.
- A row or a column exists exactly while it holds a cell.
- `cells()` lists each cell once, in order, and `size` and `is_empty()` agree with it.
- Two tables are `==` exactly when they have the same cells.

Gathering and adding:
- `gather`, `add` and `add_all` combine each record into the cell under its keys exactly once, in
  list order, after what was stored there. They make or change no other cell.
- `gather` and `add_all` give the same table as adding the records one by one, or else both ways fail.
- `add_all` returns how much `size` grew.
- If `add` or `add_all` fails, the table is exactly as it was.

Making one table from another:
- A rectangle has every cell inside it, and no other.
- Transposing swaps each cell's keys, and doing it twice restores the table.
- Regrouping feeds each cell into exactly one result, the one under its new key. Cells that meet are
  combined in the order of their old keys.
- `map` has a cell just where the table does, `combine_shared` where both tables do, and
  `combine_all` where either does. Each value is your function's answer for that cell.

Grids and reports:
- A grid or a report has one line for each row key, with one place for each column key, and a report
  has one total for each key. This is also checked on every call, whatever the types, and that check
  is what your own release relies on.
- A grid has the table's keys in order, with each value in its place and blanks elsewhere.
- A report has the keys that you chose, in order, with each value in its place and gaps elsewhere.
  No cell is shown twice, and `not_shown` counts all the others.
- Each total combines just its line's shown cells, once each and in order. The grand total combines
  the row totals.
- A report that lists a key twice is refused, with the first repeat, looking at rows before columns.

Failing:
- Apart from that refusal, a call fails exactly when your function fails on a key or a value that the
  call has to give it. So a failure never just loses a cell.
- The package's own code never indexes out of range or fails a conversion, and each of its loops
  ends. That's proved for the simple functions, such as `max`, that guards/main.stet passes.
  `stet add` doesn't use these proofs, so it still reports 66 guards and 5 loops as unproved. Those
  guards are still tested at run time.

### Where the proofs stop
- With other mixes of Int and Text keys, the proofs cover only the calls that this project's demos
  and benchmarks make, with the functions that those pass. For your own types, count the rules as
  tested. Floats bend one rule: a table that holds a NaN isn't `==` to itself.
- The proofs say nothing of a call that panics. That happens if your function panics, as a sum does
  when it overflows, or if memory runs out. It would also happen if an axis reached about 4 billion
  keys, or a count of cells overflowed.
- The proofs assume that std and the `sorted` package keep their own claims.

## What's only tested
- Other types of key and value. That includes that a stored none is a cell like any other.
- Functions that have effects, how often and in what order yours are called, and that a refused
  report makes no call.
- That the failure you get is the one that your function gave.
- That a program which proves its own indexing can be released (test/careful.sh).
- What a refusal says in a message or a log (tests/model.tests and test/refusal.sh).
- When a table gains or loses its index.
- That a call on a few cells takes at most five times as long in a table of 2 million rows and
  columns as in one of 20,000 (test/scaling.stet). The same goes for a small report, even on a row
  and a column of a million cells. That leaves out the rare pause.
- That a long run of short lists, pauses included, takes at most five times as long on 2 million cells
  as on tables that start with 20,000 (test/scaling.stet). It adds 60,000 lists as the index grows,
  and 200,000 to a table that has to build one.
- That gathering millions of records takes at most three times as long as `of` (test/long_lists.stet).
  That's looser than the times above, to allow for a busy machine.
- That `add_all` on millions of records takes at most twice as long as a loop of `add`, for Int keys
  and a table that has an index (test/long_lists.stet).
- That `gather` and `add_all` collect a list of 160,000 Ints in one cell within half a second
  (test/collecting.sh).

tests/model.tests compares small tables with a plain list of cells. tests/large.tests compares large
ones with a plain version of the package, on generated tables and on each side of the sizes where
the method changes: 32, 1,024 and 2,048 cells. test/load.sh checks the full-size load's totals, on
real threads, and test/long_lists.stet takes 2.6 million records through to a report. tests/gather.tests,
tests/add.tests and tests/report.tests have worked cases of that job. The times and sizes above are only measured.
