# rowcol
A sparse table for Stet programs, addressed by a row key and a column key: marks by student and
assignment, or prices by product and region. A column is as quick to read as a row.

Add it with `stet add PATH/TO/THIS/FOLDER local/rowcol`, and then:

```stet
import local/rowcol { Span, Table }

fn main() {
  var prices = Table<Text, Text, Int>.of([("tea", "north", 300), ("tea", "south", 280)])
  _ = prices.put("jam", "south", 450)

  if prices.column("south") is some(by_product) {
    for (name, price) in by_product.pairs() { Console.print("{name} {price}") }  // jam 450, tea 280
  }

  a_to_m = prices.within(Span.between("a", "m"), Span.all())
  Console.print("{a_to_m.rows().keys()}")  // ["jam"]

  cheapest = prices.regroup_columns(_ => "anywhere", min)
  Console.print("{cheapest.get("tea", "anywhere") else 0}")  // 280

  rises = Table<Text, Text, Int>.of([("tea", "north", 20)])
  raised = prices.combine_all(rises, (price, rise) => (price else 0) + (rise else 0))
  Console.print("{raised.transposed().to_grid_filled(0).values}")  // [[0, 320], [450, 280]]
}
```

demo/main.stet is a longer example. Keys can be integers, Decimals, text, times, tuples, lists or
records that say `is Ordered`, but not floats. Values can be anything that can be copied and holds
no borrow.

| Call | What it does |
|-|-|
| `Table.new()`, `Table.of(cells)` | Makes a table. Of two cells with the same keys, `of` keeps the later. |
| `get`, `has`, `put`, `remove` | Reads or changes one cell. `put` and `remove` return the old value. |
| `size`, `is_empty()`, `cells()`, `==` | Counts, lists or compares the cells. |
| `row(key)`, `column(key)` | Lends one as a `sorted.SortedMap`, or returns none if it has no cells. |
| `rows()`, `columns()` | Lends them all, as a sorted map of those maps. |
| `remove_row(key)`, `remove_column(key)` | Takes one out, and returns it. |
| `within(rows, columns)` | Copies a rectangle. Each side is `Span.all()`, `Span.between(a, b)`, which includes both ends, or a span such as `Span { low: :excluding(a) }`. |
| `transposed()` | Swaps rows and columns. |
| `regroup_rows(key_of, combine)`, `regroup_columns(…)` | Moves each row or column to a new key. Cells that meet are combined in the order of their old keys. |
| `map(f)` | Replaces each value by `f(row, column, value)`, which may have another type. |
| `combine_shared(other, f)` | Has a cell wherever both tables do. |
| `combine_all(other, f)` | Has a cell wherever either does. `f` gets none for the one that's missing. |
| `to_grid()`, `to_grid_filled(blank)` | Exports the keys and a dense grid, with none or `blank` in the gaps. |

The functions that you pass may fail. The call then passes that failure on, and changes no table.

## Costs
Each cell is kept twice, in its row and in its column, so store a large value as a `Frozen` to share
it. Finding a cell takes two binary searches, and reading a row or a column copies nothing.
`transposed` takes constant time, unless you still use the original, which then has to be copied. A
grid takes memory for every pair of a row and a column.

With a million random cells of Ints (bench/main.stet), a `put` took 1 to 2 microseconds and a `get`
under 1. Reading every cell took 2 to 30 ms along either axis, and regrouping or combining took 0.1
to 1.3 s. The slower times are for tables that have only a cell or two in each row or column.

## What's proved
- `put`, `remove`, `remove_row` and `remove_column` change just the cells that they name, return
  what was there, and keep `size` right. `get` finds what was stored.
- Reading by rows and reading by columns give the same cells, in any table that the package returns
  and after any edits.
- A row or a column exists exactly while it holds a cell.
- `within` has every cell inside the rectangle, and no other.
- Transposing swaps each cell's keys, and doing it twice restores the table.
- Each cell of a regrouped table is the combination, in order, of just the cells that were sent
  there, each taken once. No cell is left without a result.
- `map`, `combine_shared` and `combine_all` have cells just where they should, each with your
  function's answer for the values there.
- A grid has the table's keys in order, with each value in its place and blanks elsewhere.

The proofs are checked for the Int and Text keys that this project uses, and for the functions that
its demo and benchmark pass. They rely on the claims of the `sorted` package. They cover the calls
that return, so they don't rule out a panic.

Only tested, mostly against a plain list of cells: other types and functions, `cells`, `is_empty`,
`==`, the values that `of` stores, how often your functions are called, and what happens when one
fails. Speed is only measured.
