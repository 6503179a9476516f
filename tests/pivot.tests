// Worked cases of the whole job, from raw records to a report with totals.
import rowcol { RepeatedKey, Report, Selection, Table }

type Sales = Table<Text, Text, Int>

const sales: List<(Text, Text, Int)> = [
  ("tea", "Jan", 3),
  ("tea", "Feb", 4),
  ("jam", "Mar", 2),
  ("tea", "Jan", 5),
  ("jam", "Jan", 1),
  ("oil", "Feb", 7),
  ("tea", "Jan", 2),
]

fn summed_sales() -> Sales {
  Sales.of([
    ("jam", "Jan", 1),
    ("jam", "Mar", 2),
    ("oil", "Feb", 7),
    ("tea", "Feb", 4),
    ("tea", "Jan", 10),
  ])
}

fn sum(a: Int, b: Int) -> Int { a + b }

data OverCap { total: Int }

fn capped_sum(a: Int, b: Int) -> Int {
  if a + b > 10 { fail OverCap { total: a + b } }
  a + b
}

fn bracket(edit calls: Int, a: Str, b: Str) -> Text {
  calls += 1
  "({a}+{b})"
}

// Shows a none too, so that a result says which cells went into it.
fn bracket_optionals(a: Text?, b: Text?) -> Text? { "({a else "none"}+{b else "none"})" }

// Expects a value by its keys, in its row and in its column.
fn expect_cell<K: Key + Ordered + Copy + Owned>(
  table: Table<K, K, Int>,
  row: K,
  column: K,
  value: Int,
) {
  expect table.get(row, column) == value
  expect table.row(row)?.get(column) == value and table.column(column)?.get(row) == value
}

test "gathering sums the sales that have the same keys" {
  table = Sales.gather(sales, sum)
  expect table.size == 5 and table == summed_sales()
  expect table.column("Jan")?.keys() == ["jam", "tea"] and table.column("Jan")?.values() == [1, 10]
  expect Sales.gather([], sum).is_empty()
}

test "gathering combines in list order, and makes no call for a record that meets no other" {
  var calls = 0
  table = Table<Int, Int, Text>.gather(
    [(1, 1, "a"), (2, 1, "x"), (1, 1, "b"), (1, 1, "c")],
    (a, b) => bracket(edit calls, a, b),
  )
  expect table == Table.of([(1, 1, "((a+b)+c)"), (2, 1, "x")]) and calls == 2
}

test "gathering passes on a failure" {
  expect Sales.gather(sales, capped_sum) == summed_sales()
  expect Sales.gather(sales + [("tea", "Jan", 1)], capped_sum) fails OverCap { total: 11 }
}

test "a stored none is gathered like any other value" {
  table = Table<Int, Int, Text?>.gather(
    [(1, 1, none), (2, 2, none), (1, 1, none), (1, 1, "a")],
    bracket_optionals,
  )
  expect table.size == 2 and table.get(2, 2) is some(none)
  expect table.get(1, 1) is some(some("((none+none)+a)"))
}

test "an added record is combined with the stored value, or becomes a cell with no call" {
  var table = Table<Int, Int, Text>.of([(1, 1, "((a+b)+c)"), (2, 1, "x")]), calls = 0
  table.add(1, 1, "d", (a, b) => bracket(edit calls, a, b))
  expect table.get(1, 1) == "(((a+b)+c)+d)" and table.size == 2 and calls == 1
  table.add(2, 2, "y", (a, b) => bracket(edit calls, a, b))
  expect table.get(2, 2) == "y" and table.size == 3 and calls == 1
}

test "an add that fails changes nothing" {
  var table = summed_sales()
  expect table.add("tea", "Jan", 1, capped_sum) fails OverCap { total: 11 }
  expect_cell<Text>(table, "tea", "Jan", 10)
  expect table == summed_sales()

  table.add("rye", "Apr", 50, capped_sum)
  expect_cell<Text>(table, "rye", "Apr", 50)
}

test "nor does one whose function edits its argument and then fails, with an index or without" {
  before = Table<Int, Int, Text>.of(List.filled_by(each(10, 2000), n => (n / 3, n % 3, "v{n}")))
  var table = copy before
  expect table.add(1, 2, "more", (a, b) => {
    a += b
    if a.size > 2 { fail OverCap { total: a.size } }
    a
  }) fails OverCap { total: 6 }

  expect table.get(1, 2) == "v5" and table.size == before.size
  expect table.cells() == before.cells()
    and table.transposed().cells() == before.transposed().cells()
}

test "an add reaches a large table's rows, columns and index" {
  var table = Table<Int, Int, Int>.of(List.filled_by(2000, n => (n / 50, n % 50, 200)))
  table.add(5, 5, 1, sum)
  expect_cell(table, 5, 5, 201)
}

test "a stored none is combined with an added record" {
  var table = Table<Int, Int, Text?>.new()
  table.add(1, 1, none, bracket_optionals)
  expect table.get(1, 1) is some(none)
  table.add(1, 1, "a", bracket_optionals)
  expect table.get(1, 1) is some(some("(none+a)"))
}

test "records that are added one at a time can be collected in a cell, in order" {
  var table = Table<Int, Int, List<Int>>.new()
  for n in 0..1000 {
    table.add(1, 1, [n], (a, b) => {
      a += b
      a
    })
  }

  expect table.size == 1 and table.get(1, 1) == List.filled_by(1000, n => n)
}

test "adding a list sums it into the table, and counts each new cell once" {
  var table = summed_sales()
  day: List<(Text, Text, Int)> = [
    ("tea", "Jan", 1),
    ("rye", "Apr", 6),
    ("oil", "Feb", 3),
    ("rye", "Apr", 2),
  ]
  expect table.add_all(day, sum) == 1
  expect table == Sales.of([
    ("jam", "Jan", 1),
    ("jam", "Mar", 2),
    ("oil", "Feb", 10),
    ("rye", "Apr", 8),
    ("tea", "Feb", 4),
    ("tea", "Jan", 11),
  ])

  expect table.column("Apr")?.keys() == ["rye"] and table.column("Apr")?.values() == [8]
  expect table.report(:all, :all, sum).grand_total == 36
}

test "a list is combined in its own order, after what was stored" {
  var table = Table<Int, Int, Text>.of([(1, 1, "a")]), calls = 0
  new_cells = table.add_all(
    [(1, 1, "b"), (2, 1, "x"), (1, 1, "c"), (2, 1, "y"), (2, 2, "z")],
    (a, b) => bracket(edit calls, a, b),
  )
  expect new_cells == 2 and calls == 3
  expect table == Table.of([(1, 1, "((a+b)+c)"), (2, 1, "(x+y)"), (2, 2, "z")])
}

test "an empty list changes nothing, and makes no call" {
  var table = summed_sales(), calls = 0
  new_cells = table.add_all([], (a, b) => {
    calls += 1
    a + b
  })

  expect new_cells == 0 and calls == 0 and table.size == 5 and table == summed_sales()
}

test "adding two lists to an empty table gives what gathering them does" {
  var table = Sales.new()
  expect table.add_all(sales[..3], sum) == 3
  expect table.add_all(sales[3..], sum) == 2
  expect table == summed_sales()
}

test "a stored none is combined with a list's record, and a new none is a new cell" {
  var table = Table<Int, Int, Int?>.of([(1, 1, none)]), calls = 0
  new_cells = table.add_all([(1, 1, 5), (1, 2, none)], (a, b) => {
    calls += 1
    some((a else -1) + (b else -1))
  })

  expect new_cells == 1 and calls == 1 and table.size == 2
  expect table.get(1, 1) is some(some(4)) and table.get(1, 2) is some(none)
}

test "a none in a list is combined with the records after it" {
  var table = Table<Int, Int, Text?>.new()
  expect table.add_all([(1, 1, none), (1, 1, none), (1, 1, "a")], bracket_optionals) == 1
  expect table.get(1, 1) is some(some("((none+none)+a)"))
}

test "a list reaches a large table's rows, columns and index" {
  var table = Table<Int, Int, Int>.of(List.filled_by(13_000, n => (n / 13, n % 13, 200)))
  expect table.add_all(List.filled_by(2002, n => (n % 1001, 0, 1)), sum) == 1
  expect table.size == 13_001
  for row in 0..1000 { expect_cell(table, row, 0, 202) }
  expect_cell(table, 1000, 0, 2)

  report = table.report(:all, :all, sum)
  expect report.column_totals
    == List.filled_by(13, column => some(if column == 0 { 202_002 } else { 200_000 }))
  expect report.grand_total == 2_602_002
}

test "a list that fails partway leaves none of its records, so it can be added again" {
  var table = summed_sales()
  day: List<(Text, Text, Int)> = [
    ("jam", "Jan", 1),
    ("rye", "Apr", 6),
    ("tea", "Jan", 1),
    ("oil", "Feb", 9),
  ]
  expect table.add_all(day, capped_sum) fails OverCap { total: 11 }
  expect table == summed_sales() and table.row("rye") is none and table.column("Apr") is none
  expect_cell<Text>(table, "jam", "Jan", 1)

  expect table.add_all(day, sum) == 1
  expect_cell<Text>(table, "jam", "Jan", 2)
}

test "a list changes nothing if its function edits its argument and then fails, at any call" {
  before = Table<Int, Int, Text>.of(List.filled_by(each(10, 2000), n => (n / 3, n % 3, "v{n}")))
  records: List<(Int, Int, Text)> = [
    (1, 2, "a"),
    (-1, 7, "b"),
    (1, 2, "c"),
    (-1, 7, "d"),
    (0, 0, "e"),
  ]
  last_call = each(1..=4)
  var table = copy before, calls = 0
  expect table.add_all(records, (a, b) => {
    a += b
    calls += 1
    if calls == last_call { fail OverCap { total: calls } }
    a
  }) fails OverCap { .. }

  expect calls == last_call and table.size == before.size
  expect table.get(1, 2) == "v5" and table.get(0, 0) == "v0" and not table.has(-1, 7)
  expect table.cells() == before.cells()
    and table.transposed().cells() == before.transposed().cells()
}

test "a report has the listed keys in their own order, with gaps and totals" {
  table = summed_sales()
  rows = Selection<Text>.listed(["tea", "rye", "jam"])
  columns = Selection<Text>.listed(["Jan", "Feb", "Mar", "Apr"])
  expect table.report(rows, columns, sum) == Report {
    row_keys: ["tea", "rye", "jam"],
    column_keys: ["Jan", "Feb", "Mar", "Apr"],
    values: [[10, 4, none, none], [none, none, none, none], [1, none, 2, none]],
    row_totals: [14, none, 3],
    column_totals: [11, 4, 2, none],
    grand_total: 17,
    not_shown: 1,
  }

  expect table.row("rye") is none and table.column("Apr") is none
  expect table.report(rows, columns, capped_sum) fails OverCap { .. }
}

test "all of an axis's keys are shown, whatever the other axis shows" {
  expect summed_sales().report(:all, :listed(["Mar"]), sum) == Report {
    row_keys: ["jam", "oil", "tea"],
    column_keys: ["Mar"],
    values: [[2], [none], [none]],
    row_totals: [2, none, none],
    column_totals: [2],
    grand_total: 2,
    not_shown: 4,
  }

  expect summed_sales().report(:listed([]), :all, sum) == Report {
    row_keys: [],
    column_keys: ["Feb", "Jan", "Mar"],
    values: [],
    row_totals: [],
    column_totals: [none, none, none],
    grand_total: none,
    not_shown: 5,
  }
}

test "totals go from left to right and from top to bottom, as the report shows them" {
  table =
    Table<Int, Int, Text>.of([(1, 1, "a"), (1, 2, "b"), (1, 3, "c"), (2, 1, "d"), (2, 3, "e")])
  var calls = 0
  report = table.report(:listed([2, 1]), :listed([3, 1, 2]), (a, b) => bracket(edit calls, a, b))
  expect report.row_totals == ["(e+d)", "((c+a)+b)"]
  expect report.column_totals == ["(e+c)", "(d+a)", "b"]
  expect report.grand_total == "((e+d)+((c+a)+b))"
  expect report.not_shown == 0 and calls == 6
}

test "a failure in a row's total, a column's or the grand total is passed on" {
  (row, column) = each((1, 2), (2, 1), (2, 2))
  table = Table<Int, Int, Int>.of([(1, 1, 6), (row, column, 7)])
  expect table.report(:all, :all, capped_sum) fails OverCap { total: 13 }
}

test "and so is one in a column's total alone" {
  table = Table<Int, Int, Int>.of([(1, 1, 6), (1, 2, -6), (2, 1, 7)])
  expect table.report(:all, :all, capped_sum) fails OverCap { total: 13 }
}

// Returns the refusal as a caller would catch it, having checked that the function wasn't called.
fn refusal_of(rows: Selection<Text>, columns: Selection<Text>) -> RepeatedKey<Text, Text>? {
  var calls = 0
  _ = summed_sales().report(rows, columns, (a, b) => {
    calls += 1
    capped_sum(a, b)
  }) catch RepeatedKey(refusal) {
    expect calls == 0
    return refusal
  }

  none
}

test "a key that's listed twice is refused, by the first repeat, and rows come first" {
  expect refusal_of(:listed(["tea", "jam", "jam", "tea"]), :listed(["Jan", "Jan"])) == :row("jam")
  expect refusal_of(:all, :listed(["Jan", "Apr", "Apr"])) == :column("Apr")
  expect refusal_of(:listed(["Jan"]), :listed(["Jan"])) is none
}

test "a refusal can be put in a message" {
  table = Table<Text, Int, Int>.of([("tea", 2026, 1)])
  var message = ""
  _ = table.report(:all, :listed([2026, 2027, 2026]), sum) catch refusal { message = "{refusal}" }
  expect message == "the column 2026 is listed twice"
}

// It can't be shown as text, since it isn't `data`.
type Sku { id: Int }
Sku is Ordered

test "keys that can't be shown still get a report, and a refusal that has the key" {
  sku = Sku { id: 7 }
  table = Table<Sku, Text, Int>.of([(sku, "Jan", 3)])
  report = table.report(:all, :all, sum)
  expect report.row_keys == [sku] and report.column_keys == ["Jan"] and report.values == [[3]]

  var repeated: Sku? = none
  _ = table.report(:listed([sku, sku]), :all, sum) catch :row(key) { repeated = key }
  expect repeated == sku
}

test "a report shows, totals and counts a stored none" {
  table = Table<Int, Int, Text?>.of([(1, 1, none), (1, 2, "a"), (2, 1, none), (4, 1, none)])
  report = table.report(:listed([1, 2, 3]), :all, bracket_optionals)
  expect report.values[1][0] is some(none) and report.values[1][1] is none
  expect report.row_totals[0] is some(some("(none+a)"))
  expect report.row_totals[1] is some(none) and report.row_totals[2] is none
  expect report.column_totals[0] is some(some("(none+none)"))
  expect report.grand_total is some(some("((none+a)+none)")) and report.not_shown == 1
}

test "a report can still be edited a field at a time, and then isn't aligned" {
  var report = summed_sales().report(:all, :all, sum)
  expect report.is_aligned()
  match each(0..4) {
    0 => report.values.push([none, none, none])
    1 => report.values[2].push(none)
    2 => report.row_totals.push(none)
    else => report.column_totals.push(none)
  }

  expect not report.is_aligned()
}

test "and so can a grid" {
  var grid = summed_sales().to_grid_filled(0)
  grid.row_keys.push("rye")
  expect not grid.is_aligned()
  grid.values.push([0, 0])
  expect not grid.is_aligned()
  grid.values[3].push(0)
  expect grid.is_aligned()
}
