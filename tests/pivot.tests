// Worked cases of the whole job, from raw records to a report with totals.
import rowcol { Table }

type Sales = Table<Text, Text, Int>

const sales: List<(Text, Text, Int)> = [
  ("tea", "Jan", 3),
  ("tea", "Feb", 4),
  ("jam", "Mar", 2),
  ("tea", "Jan", 5),
  ("jam", "Jan", 1),
  ("oil", "Feb", 7),
  ("tea", "Jan", 2),
]

fn summed_sales() -> Sales {
  Sales.of([
    ("jam", "Jan", 1),
    ("jam", "Mar", 2),
    ("oil", "Feb", 7),
    ("tea", "Feb", 4),
    ("tea", "Jan", 10),
  ])
}

fn sum(a: Int, b: Int) -> Int { a + b }

data OverCap { total: Int }

fn capped_sum(a: Int, b: Int) -> Int {
  if a + b > 10 { fail OverCap { total: a + b } }
  a + b
}

fn bracket(edit calls: Int, a: Str, b: Str) -> Text {
  calls += 1
  "({a}+{b})"
}

// Shows a none too, so that a result says which cells went into it.
fn bracket_optionals(a: Text?, b: Text?) -> Text? { "({a else "none"}+{b else "none"})" }

// Expects a value by its keys, in its row and in its column.
fn expect_cell<K: Key + Ordered + Copy + Owned>(
  table: Table<K, K, Int>,
  row: K,
  column: K,
  value: Int,
) {
  expect table.get(row, column) == value
  expect table.row(row)?.get(column) == value and table.column(column)?.get(row) == value
}

test "gathering sums the sales that have the same keys" {
  table = Sales.gather(sales, sum)
  expect table.size == 5 and table == summed_sales()
  expect table.column("Jan")?.keys() == ["jam", "tea"] and table.column("Jan")?.values() == [1, 10]
  expect Sales.gather([], sum).is_empty()
}

test "gathering combines in list order, and makes no call for a record that meets no other" {
  var calls = 0
  table = Table<Int, Int, Text>.gather(
    [(1, 1, "a"), (2, 1, "x"), (1, 1, "b"), (1, 1, "c")],
    (a, b) => bracket(edit calls, a, b),
  )
  expect table == Table.of([(1, 1, "((a+b)+c)"), (2, 1, "x")]) and calls == 2
}

test "gathering passes on a failure" {
  expect Sales.gather(sales, capped_sum) == summed_sales()
  expect Sales.gather(sales + [("tea", "Jan", 1)], capped_sum) fails OverCap { total: 11 }
}

test "a stored none is gathered like any other value" {
  table = Table<Int, Int, Text?>.gather(
    [(1, 1, none), (2, 2, none), (1, 1, none), (1, 1, "a")],
    bracket_optionals,
  )
  expect table.size == 2 and table.get(2, 2) is some(none)
  expect table.get(1, 1) is some(some("((none+none)+a)"))
}

test "an added record is combined with the stored value, or becomes a cell with no call" {
  var table = Table<Int, Int, Text>.of([(1, 1, "((a+b)+c)"), (2, 1, "x")]), calls = 0
  table.add(1, 1, "d", (a, b) => bracket(edit calls, a, b))
  expect table.get(1, 1) == "(((a+b)+c)+d)" and table.size == 2 and calls == 1
  table.add(2, 2, "y", (a, b) => bracket(edit calls, a, b))
  expect table.get(2, 2) == "y" and table.size == 3 and calls == 1
}

test "an add that fails changes nothing" {
  var table = summed_sales()
  expect table.add("tea", "Jan", 1, capped_sum) fails OverCap { total: 11 }
  expect_cell<Text>(table, "tea", "Jan", 10)
  expect table == summed_sales()

  table.add("rye", "Apr", 50, capped_sum)
  expect_cell<Text>(table, "rye", "Apr", 50)
}

test "nor does one whose function edits its argument and then fails, with an index or without" {
  before = Table<Int, Int, Text>.of(List.filled_by(each(10, 2000), n => (n / 3, n % 3, "v{n}")))
  var table = copy before
  expect table.add(1, 2, "more", (a, b) => {
    a += b
    if a.size > 2 { fail OverCap { total: a.size } }
    a
  }) fails OverCap { total: 6 }

  expect table.get(1, 2) == "v5" and table.size == before.size
  expect table.cells() == before.cells()
    and table.transposed().cells() == before.transposed().cells()
}

test "an add reaches a large table's rows, columns and index" {
  var table = Table<Int, Int, Int>.of(List.filled_by(2000, n => (n / 50, n % 50, 200)))
  table.add(5, 5, 1, sum)
  expect_cell(table, 5, 5, 201)
}

test "a stored none is combined with an added record" {
  var table = Table<Int, Int, Text?>.new()
  table.add(1, 1, none, bracket_optionals)
  expect table.get(1, 1) is some(none)
  table.add(1, 1, "a", bracket_optionals)
  expect table.get(1, 1) is some(some("(none+a)"))
}
