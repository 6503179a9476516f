// The sales table and the combining functions that the worked cases share.
import rowcol { Table }

pub type Sales = Table<Text, Text, Int>

pub const sales: List<(Text, Text, Int)> = [
  ("tea", "Jan", 3),
  ("tea", "Feb", 4),
  ("jam", "Mar", 2),
  ("tea", "Jan", 5),
  ("jam", "Jan", 1),
  ("oil", "Feb", 7),
  ("tea", "Jan", 2),
]

pub fn summed_sales() -> Sales {
  Sales.of([
    ("jam", "Jan", 1),
    ("jam", "Mar", 2),
    ("oil", "Feb", 7),
    ("tea", "Feb", 4),
    ("tea", "Jan", 10),
  ])
}

pub fn sum(a: Int, b: Int) -> Int { a + b }

pub data OverCap { total: Int }

pub fn capped_sum(a: Int, b: Int) -> Int {
  if a + b > 10 { fail OverCap { total: a + b } }
  a + b
}

pub fn bracket(edit calls: Int, a: Str, b: Str) -> Text {
  calls += 1
  "({a}+{b})"
}

// Shows a none too, so that a result says which cells went into it.
pub fn bracket_optionals(a: Text?, b: Text?) -> Text? { "({a else "none"}+{b else "none"})" }

// Expects a value by its keys, in its row and in its column.
pub fn expect_cell<K: Key + Ordered + Copy + Owned>(
  table: Table<K, K, Int>,
  row: K,
  column: K,
  value: Int,
) {
  expect table.get(row, column) == value
  expect table.row(row)?.get(column) == value and table.column(column)?.get(row) == value
}
