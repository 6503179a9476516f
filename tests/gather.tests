// Worked cases of gathering records into a new table.
import rowcol { Table }
import ./sales { OverCap, Sales, bracket, bracket_optionals, capped_sum, sales, sum, summed_sales }

test "gathering sums the sales that have the same keys" {
  table = Sales.gather(sales, sum)
  expect table.size == 5 and table == summed_sales()
  expect table.column("Jan")?.keys() == ["jam", "tea"] and table.column("Jan")?.values() == [1, 10]
  expect Sales.gather([], sum).is_empty()
}

test "gathering combines in list order, and makes no call for a record that meets no other" {
  var calls = 0
  table = Table<Int, Int, Text>.gather(
    [(1, 1, "a"), (2, 1, "x"), (1, 1, "b"), (1, 1, "c")],
    (a, b) => bracket(edit calls, a, b),
  )
  expect table == Table.of([(1, 1, "((a+b)+c)"), (2, 1, "x")]) and calls == 2
}

test "gathering passes on a failure" {
  expect Sales.gather(sales, capped_sum) == summed_sales()
  expect Sales.gather(sales + [("tea", "Jan", 1)], capped_sum) fails OverCap { total: 11 }
}

test "a stored none is gathered like any other value" {
  table = Table<Int, Int, Text?>.gather(
    [(1, 1, none), (2, 2, none), (1, 1, none), (1, 1, "a")],
    bracket_optionals,
  )
  expect table.size == 2 and table.get(2, 2) is some(none)
  expect table.get(1, 1) is some(some("((none+none)+a)"))
}

type Money = Decimal(2)

test "gathered Decimals are summed exactly, and a total of zero isn't a gap" {
  table = Table<Text, Text, Money>.gather(
    [("tea", "Jan", 0.10), ("tea", "Jan", 0.20), ("tea", "Feb", -0.30), ("jam", "Feb", 1.05)],
    (a, b) => a + b,
  )
  expect table.size == 3

  report = table.report(:all, :listed(["Jan", "Feb"]), (a, b) => a + b)
  expect report.row_keys == ["jam", "tea"] and report.row_totals == [1.05, 0.00]
  expect report.column_totals == [0.30, 0.75] and report.grand_total == 1.05
}
