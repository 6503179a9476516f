// Worked cases of reports: their keys, totals, refusals and shape.
import rowcol { RepeatedKey, Report, Selection, Table }
import ./sales { OverCap, Sales, bracket, bracket_optionals, capped_sum, sum, summed_sales }

test "a report has the listed keys in their own order, with gaps and totals" {
  table = summed_sales()
  rows = Selection<Text>.listed(["tea", "rye", "jam"])
  columns = Selection<Text>.listed(["Jan", "Feb", "Mar", "Apr"])
  expect table.report(rows, columns, sum) == Report {
    row_keys: ["tea", "rye", "jam"],
    column_keys: ["Jan", "Feb", "Mar", "Apr"],
    values: [[10, 4, none, none], [none, none, none, none], [1, none, 2, none]],
    row_totals: [14, none, 3],
    column_totals: [11, 4, 2, none],
    grand_total: 17,
    not_shown: 1,
  }

  expect table.row("rye") is none and table.column("Apr") is none
  expect table.report(rows, columns, capped_sum) fails OverCap { .. }
}

test "a report can show all of an axis's keys, whatever the other axis shows" {
  expect summed_sales().report(:all, :listed(["Mar"]), sum) == Report {
    row_keys: ["jam", "oil", "tea"],
    column_keys: ["Mar"],
    values: [[2], [none], [none]],
    row_totals: [2, none, none],
    column_totals: [2],
    grand_total: 2,
    not_shown: 4,
  }

  expect summed_sales().report(:listed([]), :all, sum) == Report {
    row_keys: [],
    column_keys: ["Feb", "Jan", "Mar"],
    values: [],
    row_totals: [],
    column_totals: [none, none, none],
    grand_total: none,
    not_shown: 5,
  }
}

test "an empty table's report has just the keys that were listed, and no totals" {
  whole = Sales.new().report(:all, :all, sum)
  expect whole.is_aligned()
    and whole == Report {
      row_keys: [],
      column_keys: [],
      values: [],
      row_totals: [],
      column_totals: [],
      grand_total: none,
      not_shown: 0,
    }

  expect Sales.new().report(:listed(["tea"]), :listed(["Jan", "Feb"]), sum) == Report {
    row_keys: ["tea"],
    column_keys: ["Jan", "Feb"],
    values: [[none, none]],
    row_totals: [none],
    column_totals: [none, none],
    grand_total: none,
    not_shown: 0,
  }
}

test "a transposed table's report has its old columns as rows" {
  expect summed_sales().transposed().report(:listed(["Mar", "Jan"]), :all, sum) == Report {
    row_keys: ["Mar", "Jan"],
    column_keys: ["jam", "oil", "tea"],
    values: [[2, none, none], [1, none, 10]],
    row_totals: [2, 11],
    column_totals: [3, none, 10],
    grand_total: 13,
    not_shown: 2,
  }
}

test "totals go from left to right and from top to bottom, as the report shows them" {
  table =
    Table<Int, Int, Text>.of([(1, 1, "a"), (1, 2, "b"), (1, 3, "c"), (2, 1, "d"), (2, 3, "e")])
  var calls = 0
  report = table.report(:listed([2, 1]), :listed([3, 1, 2]), (a, b) => bracket(edit calls, a, b))
  expect report.row_totals == ["(e+d)", "((c+a)+b)"]
  expect report.column_totals == ["(e+c)", "(d+a)", "b"]
  expect report.grand_total == "((e+d)+((c+a)+b))"
  expect report.not_shown == 0 and calls == 6
}

test "a failure in a row's total, a column's or the grand total is passed on" {
  (row, column) = each((1, 2), (2, 1), (2, 2))
  table = Table<Int, Int, Int>.of([(1, 1, 6), (row, column, 7)])
  expect table.report(:all, :all, capped_sum) fails OverCap { total: 13 }
}

test "a report passes on a failure that's only in a column's total" {
  table = Table<Int, Int, Int>.of([(1, 1, 6), (1, 2, -6), (2, 1, 7)])
  expect table.report(:all, :all, capped_sum) fails OverCap { total: 13 }
}

// Returns the refusal as a caller would catch it, having checked that the function wasn't called.
fn refusal_of(rows: Selection<Text>, columns: Selection<Text>) -> RepeatedKey<Text, Text>? {
  var calls = 0
  _ = summed_sales().report(rows, columns, (a, b) => {
    calls += 1
    capped_sum(a, b)
  }) catch RepeatedKey(refusal) {
    expect calls == 0
    return refusal
  }

  none
}

test "a key that's listed twice is refused, by the first repeat, and rows come first" {
  expect refusal_of(:listed(["tea", "jam", "jam", "tea"]), :listed(["Jan", "Jan"])) == :row("jam")
  expect refusal_of(:all, :listed(["Jan", "Apr", "Apr"])) == :column("Apr")
  expect refusal_of(:listed(["Jan"]), :listed(["Jan"])) is none
}

test "a refusal can be put in a message" {
  table = Table<Text, Int, Int>.of([("tea", 2026, 1)])
  var message = ""
  _ = table.report(:all, :listed([2026, 2027, 2026]), sum) catch refusal { message = "{refusal}" }
  expect message == "the column 2026 is listed twice"
}

// It can't be shown as text, since it isn't `data`.
type Sku { id: Int }
Sku is Ordered

test "keys that can't be shown still get a report, and a refusal that has the key" {
  sku = Sku { id: 7 }
  table = Table<Sku, Text, Int>.of([(sku, "Jan", 3)])
  report = table.report(:all, :all, sum)
  expect report.row_keys == [sku] and report.column_keys == ["Jan"] and report.values == [[3]]

  var repeated: Sku? = none
  _ = table.report(:listed([sku, sku]), :all, sum) catch :row(key) { repeated = key }
  expect repeated == sku
}

test "a report shows, totals and counts a stored none" {
  table = Table<Int, Int, Text?>.of([(1, 1, none), (1, 2, "a"), (2, 1, none), (4, 1, none)])
  report = table.report(:listed([1, 2, 3]), :all, bracket_optionals)
  expect report.values[1][0] is some(none) and report.values[1][1] is none
  expect report.row_totals[0] is some(some("(none+a)"))
  expect report.row_totals[1] is some(none) and report.row_totals[2] is none
  expect report.column_totals[0] is some(some("(none+none)"))
  expect report.grand_total is some(some("((none+a)+none)")) and report.not_shown == 1
}

test "a report can be edited a field at a time, and then isn't aligned" {
  var report = summed_sales().report(:all, :all, sum)
  expect report.is_aligned()
  match each(0..4) {
    0 => report.values.push([none, none, none])
    1 => report.values[2].push(none)
    2 => report.row_totals.push(none)
    else => report.column_totals.push(none)
  }

  expect not report.is_aligned()
}
