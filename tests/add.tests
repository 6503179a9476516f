// Worked cases of adding records to a table, one at a time and then as a list.
import rowcol { Span, Table }
import ./sales {
  OverCap, Sales, bracket, bracket_optionals, capped_sum, expect_cell, sales, sum, summed_sales,
}

test "an added record is combined with the stored value, or becomes a cell with no call" {
  var table = Table<Int, Int, Text>.of([(1, 1, "((a+b)+c)"), (2, 1, "x")]), calls = 0
  table.add(1, 1, "d", (a, b) => bracket(edit calls, a, b))
  expect table.get(1, 1) == "(((a+b)+c)+d)" and table.size == 2 and calls == 1
  table.add(2, 2, "y", (a, b) => bracket(edit calls, a, b))
  expect table.get(2, 2) == "y" and table.size == 3 and calls == 1
}

test "an add that fails changes nothing" {
  var table = summed_sales()
  expect table.add("tea", "Jan", 1, capped_sum) fails OverCap { total: 11 }
  expect_cell<Text>(table, "tea", "Jan", 10)
  expect table == summed_sales()

  table.add("rye", "Apr", 50, capped_sum)
  expect_cell<Text>(table, "rye", "Apr", 50)
}

test "an add changes nothing if its function edits its argument and then fails, index or not" {
  before = Table<Int, Int, Text>.of(List.filled_by(each(10, 2000), n => (n / 3, n % 3, "v{n}")))
  var table = copy before
  expect table.add(1, 2, "more", (a, b) => {
    a += b
    if a.size > 2 { fail OverCap { total: a.size } }
    a
  }) fails OverCap { total: 6 }

  expect table.get(1, 2) == "v5" and table.size == before.size
  expect table.cells() == before.cells()
    and table.transposed().cells() == before.transposed().cells()
}

test "an add reaches a large table's rows, columns and index" {
  var table = Table<Int, Int, Int>.of(List.filled_by(2000, n => (n / 50, n % 50, 200)))
  table.add(5, 5, 1, sum)
  expect_cell(table, 5, 5, 201)
}

test "a stored none is combined with an added record" {
  var table = Table<Int, Int, Text?>.new()
  table.add(1, 1, none, bracket_optionals)
  expect table.get(1, 1) is some(none)
  table.add(1, 1, "a", bracket_optionals)
  expect table.get(1, 1) is some(some("(none+a)"))
}

test "records that are added one at a time can be collected in a cell, in order" {
  var table = Table<Int, Int, List<Int>>.new()
  for n in 0..1000 {
    table.add(1, 1, [n], (a, b) => {
      a += b
      a
    })
  }

  expect table.size == 1 and table.get(1, 1) == List.filled_by(1000, n => n)
}

test "adding a list sums it into the table, and counts each new cell once" {
  var table = summed_sales()
  day: List<(Text, Text, Int)> = [
    ("tea", "Jan", 1),
    ("rye", "Apr", 6),
    ("oil", "Feb", 3),
    ("rye", "Apr", 2),
  ]
  expect table.add_all(day, sum) == 1
  expect table == Sales.of([
    ("jam", "Jan", 1),
    ("jam", "Mar", 2),
    ("oil", "Feb", 10),
    ("rye", "Apr", 8),
    ("tea", "Feb", 4),
    ("tea", "Jan", 11),
  ])

  expect table.column("Apr")?.keys() == ["rye"] and table.column("Apr")?.values() == [8]
  expect table.report(:all, :all, sum).grand_total == 36
}

test "an added list is combined in its own order, after what was stored" {
  var table = Table<Int, Int, Text>.of([(1, 1, "a")]), calls = 0
  new_cells = table.add_all(
    [(1, 1, "b"), (2, 1, "x"), (1, 1, "c"), (2, 1, "y"), (2, 2, "z")],
    (a, b) => bracket(edit calls, a, b),
  )
  expect new_cells == 2 and calls == 3
  expect table == Table.of([(1, 1, "((a+b)+c)"), (2, 1, "(x+y)"), (2, 2, "z")])
}

test "adding an empty list changes nothing, and makes no call" {
  var table = summed_sales(), calls = 0
  new_cells = table.add_all([], (a, b) => {
    calls += 1
    a + b
  })

  expect new_cells == 0 and calls == 0 and table.size == 5 and table == summed_sales()
}

test "adding two lists to an empty table gives what gathering them does" {
  var table = Sales.new()
  expect table.add_all(sales[..3], sum) == 3
  expect table.add_all(sales[3..], sum) == 2
  expect table == summed_sales()
}

test "a stored none is combined with a list's record, and a new none is a new cell" {
  var table = Table<Int, Int, Int?>.of([(1, 1, none)]), calls = 0
  new_cells = table.add_all([(1, 1, 5), (1, 2, none)], (a, b) => {
    calls += 1
    some((a else -1) + (b else -1))
  })

  expect new_cells == 1 and calls == 1 and table.size == 2
  expect table.get(1, 1) is some(some(4)) and table.get(1, 2) is some(none)
}

test "a none in an added list is combined with the records after it" {
  var table = Table<Int, Int, Text?>.new()
  expect table.add_all([(1, 1, none), (1, 1, none), (1, 1, "a")], bracket_optionals) == 1
  expect table.get(1, 1) is some(some("((none+none)+a)"))
}

test "an added list reaches a large table's rows, columns and index" {
  var table = Table<Int, Int, Int>.of(List.filled_by(13_000, n => (n / 13, n % 13, 200)))
  expect table.add_all(List.filled_by(2002, n => (n % 1001, 0, 1)), sum) == 1
  expect table.size == 13_001
  for row in 0..1000 { expect_cell(table, row, 0, 202) }
  expect_cell(table, 1000, 0, 2)

  report = table.report(:all, :all, sum)
  expect report.column_totals
    == List.filled_by(13, column => some(if column == 0 { 202_002 } else { 200_000 }))
  expect report.grand_total == 2_602_002
}

test "an added list refills a transposed table that has lost a row and a column" {
  var table = Table<Int, Int, Int>.of(List.filled_by(2000, n => (n / 50, n % 50, 1))).transposed()
  expect table.remove_row(49)?.size == 40
  expect table.remove_column(0)?.size == 49
  expect table.add_all([(49, 0, 5), (1, 1, 5), (49, 0, 5)], sum) == 1

  expect table.size == 1912
  expect_cell(table, 49, 0, 10)
  expect_cell(table, 1, 1, 6)
  expect not table.has(49, 1) and not table.has(1, 0) and not table.has(0, 49)
  expect table.report(:all, :all, sum).grand_total == 1926
}

test "a list added to a rectangle leaves its table alone, and a report outlasts both edits" {
  var table = summed_sales()
  report = table.report(:all, :all, sum)
  var rectangle = table.within(Span.between("jam", "oil"), Span.all())
  expect rectangle.add_all([("jam", "Jan", 5), ("tea", "Jan", 5)], sum) == 1
  _ = table.remove_column("Feb")

  expect rectangle
    == Sales.of([("jam", "Jan", 6), ("jam", "Mar", 2), ("oil", "Feb", 7), ("tea", "Jan", 5)])
  expect table == Sales.of([("jam", "Jan", 1), ("jam", "Mar", 2), ("tea", "Jan", 10)])
  expect report.grand_total == 24
}

test "an added list that fails partway leaves none of its records, so it can be added again" {
  var table = summed_sales()
  day: List<(Text, Text, Int)> = [
    ("jam", "Jan", 1),
    ("rye", "Apr", 6),
    ("tea", "Jan", 1),
    ("oil", "Feb", 9),
  ]
  expect table.add_all(day, capped_sum) fails OverCap { total: 11 }
  expect table == summed_sales() and table.row("rye") is none and table.column("Apr") is none
  expect_cell<Text>(table, "jam", "Jan", 1)

  expect table.add_all(day, sum) == 1
  expect_cell<Text>(table, "jam", "Jan", 2)
}

test "add_all changes nothing if its function edits its argument and then fails, at any call" {
  before = Table<Int, Int, Text>.of(List.filled_by(each(10, 2000), n => (n / 3, n % 3, "v{n}")))
  records: List<(Int, Int, Text)> = [
    (1, 2, "a"),
    (-1, 7, "b"),
    (1, 2, "c"),
    (-1, 7, "d"),
    (0, 0, "e"),
  ]
  last_call = each(1..=4)
  var table = copy before, calls = 0
  expect table.add_all(records, (a, b) => {
    a += b
    calls += 1
    if calls == last_call { fail OverCap { total: calls } }
    a
  }) fails OverCap { .. }

  expect calls == last_call and table.size == before.size
  expect table.get(1, 2) == "v5" and table.get(0, 0) == "v0" and not table.has(-1, 7)
  expect table.cells() == before.cells()
    and table.transposed().cells() == before.transposed().cells()
}
