fn marks() -> Table<Text, Int, Int> {
  Table.of([("bo", 2, 60), ("ann", 3, 90), ("ann", 1, 70), ("cy", 1, 50), ("bo", 1, 80)])
}

test "a value is found under its two keys, and nowhere else" {
  table = marks()
  expect table.size == 5 and not table.is_empty()
  expect table.get("ann", 3) == 90 and table.has("ann", 3)
  expect table.get("ann", 2) is none and not table.has("ann", 2)
  expect table.get("di", 1) is none and table.get("ann", 4) is none
}

test "put and remove return the value that was there" {
  var table = Table<Text, Int, Text>.new()
  expect table.put("ann", 1, "late") is none
  expect table.put("ann", 1, "done") == "late" and table.size == 1
  expect table.remove("ann", 2) is none and table.remove("bo", 1) is none
  expect table.remove("ann", 1) == "done" and table.is_empty()
}

test "of keeps the later of two cells that have the same keys" {
  table = Table<Int, Int, Int>.of([(1, 1, 5), (1, 1, 6)])
  expect table.size == 1 and table.get(1, 1) == 6
}

test "a row and a column are read in the order of their keys" {
  table = marks()
  expect table.row("ann")?.keys() == [1, 3] and table.row("ann")?.values() == [70, 90]
  expect table.column(1)?.keys() == ["ann", "bo", "cy"]
  expect table.column(1)?.values() == [70, 80, 50]
  expect table.rows().keys() == ["ann", "bo", "cy"] and table.columns().keys() == [1, 2, 3]
  expect table.cells().map(cell => cell.value) == [70, 90, 80, 60, 50]
}

test "a row or a column goes with its last cell" {
  var table = marks()
  _ = table.remove("cy", 1)
  expect table.row("cy") is none and table.column(1) is not none
  _ = table.remove("bo", 2)
  expect table.column(2) is none and table.row("bo") is not none
}

test "removing a row also removes the columns that only it had" {
  var table = marks()
  expect table.remove_row("ann")?.values() == [70, 90]
  expect table.columns().keys() == [1, 2] and table.size == 3
  expect table.remove_row("ann") is none
}

test "removing a column also removes the rows that only it had" {
  var table = marks()
  expect table.remove_column(1)?.keys() == ["ann", "bo", "cy"]
  expect table.rows().keys() == ["ann", "bo"] and table.size == 2
  expect table.remove_column(1) is none
}

test "a transposed table has rows for columns, and can be edited apart from the original" {
  table = marks()
  var by_assignment = table.transposed()
  expect by_assignment.row(1)?.values() == [70, 80, 50] and by_assignment.get(3, "ann") == 90
  _ = by_assignment.put(3, "cy", 40)
  expect by_assignment.column("cy")?.keys() == [1, 3] and table == marks()
}

test "a rectangle has only the rows and columns that have a cell inside it" {
  inside = marks().within(Span.between("b", "d"), Span { low: :excluding(1) })
  expect inside == Table.of([("bo", 2, 60)])
  expect inside.rows().keys() == ["bo"] and inside.columns().keys() == [2]
  expect marks().within(Span.all(), Span.all()) == marks()
}

test "a span that runs backward is empty" {
  expect marks().within(Span.between("cy", "ann"), Span.all()).is_empty()
  expect marks().within(Span.all(), Span.between(3, 1)).is_empty()
}

test "regrouping combines the cells that meet, and keeps the others" {
  best = marks().regroup_rows(name => name.size, max)
  expect best == Table.of([(2, 1, 80), (2, 2, 60), (3, 1, 70), (3, 3, 90)])

  totals = marks().regroup_columns(_ => (), (a, b) => a + b)
  expect totals == Table.of([("ann", (), 160), ("bo", (), 140), ("cy", (), 50)])
}

test "each row's new key is asked for once, and combine is called once for each meeting" {
  var asked = List<Text>(), meetings = List<(Int, Int)>()
  _ = marks().regroup_rows(
    name => {
      asked.push(name)
      0
    },
    (a, b) => {
      meetings.push((a, b))
      a + b
    },
  )
  expect asked == ["ann", "bo", "cy"] and meetings == [(70, 80), (150, 50)]
}

data UnknownStudent { name: Text }
data Clash {}

test "a failure in the caller's function reaches the caller" {
  expect marks().regroup_rows(
    name => if name == "ann" { 1 } else { fail UnknownStudent { name } },
    max,
  ) fails UnknownStudent { name: "bo" }
  expect marks().regroup_columns(_ => 0, (_, _) => fail Clash {}) fails Clash {}
  expect marks().map((_, _, mark) => if mark < 90 { mark } else { fail Clash {} }) fails Clash {}
}

test "map lets a regrouping work out a mean" {
  means = marks()
    .map((_, _, mark) => (mark, 1))
    .regroup_columns(_ => 0, (a, b) => (a.0 + b.0, a.1 + b.1))
    .map((_, _, (total, count)) => total / count)
  expect means.column(0)?.values() == [80, 70, 50]
}

fn remarks() -> Table<Text, Int, Text> {
  Table.of([("ann", 1, "late"), ("ann", 2, "absent"), ("di", 4, "new")])
}

test "shared keys are those at which both tables have a cell" {
  // Both tables have the row ann and the column 2, but only one has that cell.
  both = marks().combine_shared(remarks(), (mark, remark) => "{mark} {remark}")
  expect both == Table.of([("ann", 1, "70 late")]) and both.columns().keys() == [1]
}

test "combining over all keys says which table lacks a cell" {
  either = marks().combine_all(remarks(), (mark, remark) => "{mark else 0} {remark else "-"}")
  expect either.size == 7 and either.get("di", 4) == "0 new"
  expect either.row("ann")?.values() == ["70 late", "0 absent", "90 -"]
}

test "a failure to combine two cells reaches the caller" {
  expect marks().combine_shared(remarks(), (mark, _) => if mark > 90 {
    mark
  } else {
    fail Clash {}
  }) fails Clash {}

  expect marks().combine_all(remarks(), (mark, _) => mark else fail Clash {}) fails Clash {}
}

test "a grid has a place for every row and column" {
  grid = marks().to_grid_filled(0)
  expect grid.row_keys == ["ann", "bo", "cy"] and grid.column_keys == [1, 2, 3]
  expect grid.values == [[70, 0, 90], [80, 60, 0], [50, 0, 0]]
  expect marks().to_grid().values[0] == [70, none, 90]
  expect Table<Int, Int, Int>.new().to_grid() == Grid { row_keys: [], column_keys: [], values: [] }
}

test "a stored none is a cell, and a grid tells it from a gap" {
  table = Table<Int, Int, Int?>.of([(1, 1, none), (2, 2, 5)])
  expect table.size == 2 and table.has(1, 1) and not table.has(1, 2)
  first_row = table.to_grid().values[0]
  expect first_row[0] is some(none) and first_row[1] is none
  expect table.combine_all(table, (a, b) => a is not none and b is not none).get(1, 1) == true
}

// The maps inside a table split into blocks at 512 entries, which the model's few keys never reach.
test "long rows and columns stay in step" {
  var table = Table<Int, Int, Int>.new()
  for n in 0..2000 {
    key = n * 7919 % 2000
    _ = table.put(0, key, key)
    _ = table.put(key, 0, key)
  }

  expect table.size == 3999 and table.transposed() == table
  expect table.within(Span.between(500, 1499), Span.all()).size == 1000
  expect table.within(Span.all(), Span.between(500, 1499)).size == 1000
  expect table.regroup_rows(_ => 0, (a, b) => a + b).get(0, 0) == 1999 * 2000 / 2
  expect table.remove_row(0)?.size == 2000 and table.columns().keys() == [0]
  expect table.remove_column(0)?.size == 1999 and table.rows().is_empty() and table.is_empty()
}

type Price = Decimal(2)
data Term { year: Int, number: Int }
Term is Ordered

test "keys can be records, Decimals, times and tuples, and values needn't be comparable" {
  spring = Term { year: 2027, number: 1 }
  autumn = Term { year: 2026, number: 3 }
  shares = Table<Term, Price, F64>.of([(spring, 9.99, 0.5), (autumn, 10.00, 0.25)])
  expect shares.rows().keys() == [autumn, spring]
  expect shares.within(Span.all(), Span { high: :excluding(10.00) }).rows().keys() == [spring]

  var scans = Table<Moment, (Text, Int), Frozen<Heap<Int>>>.new()
  _ = scans.put(Moment.epoch(), ("ann", 1), Frozen.of(Heap<Int>()))
  expect scans.column(("ann", 1))?.keys() == [Moment.epoch()]
}

test "the least and greatest keys are like any others" {
  (least, greatest) = (Int.min_value(), Int.max_value())
  table = Table<Int, Text, Int>.of([(greatest, "", 1), (least, "", 2)])
  expect table.within(Span.between(least, greatest), Span.between("", "")) == table
  expect table.within(Span { low: :excluding(least), high: :excluding(greatest) }, Span.all())
    .is_empty()
}

test "a table gains an index as it grows, and loses it as it shrinks" {
  var table = Table<Int, Int, Int>.new()
  for n in 0..5000 { _ = table.put(n / 70, n % 70, n) }
  expect table.index is not none
  for row in 1..100 { _ = table.remove_row(row) }
  expect table.index is none and table.get(0, 69) == 69 and not table.has(1, 0)
}

test "a rectangle has no index until a put brings its size to a power of two" {
  whole = Table<Int, Int, Int>.of(List.filled_by(3000, n => (n / 50, n % 50, n)))
  var table = whole.within(Span.between(0, 39), Span.all())
  for n in 2000..2048 {
    expect table.size == n and table.index is none
    _ = table.put(n / 50, n % 50, n)
  }

  expect table.index is not none
  for n in 0..3000 {
    expect table.get(n / 50, n % 50) == if n < 2048 { some(n) } else { none }
  }
}

test "the index doesn't keep every key that has come and gone" {
  var table = Table<Int, Int, Int>.of(List.filled_by(1100, n => (n, n, n)))
  for n in 0..4000 {
    expect table.put(n + 1100, n + 1100, n + 1100) is none and table.remove(n, n) == n
    expect table.index is some(index) and not index.is_wasteful(1100)
  }

  for n in 0..5200 {
    expect table.get(n, n) == if 4000 <= n < 5100 { some(n) } else { none }
  }
}

test "the index tells a stored none from a gap" {
  table = Table<Int, Int, Int?>.of(List.filled_by(2000, n => (n, n, none)))
  expect table.index is not none
  for n in 0..2000 {
    expect table.get(n, n) is some(none) and not table.has(n, n + 1)
  }
}

test "a long list of repeats makes a small table, with no index" {
  table = Table<Int, Int, Int>.of(List.filled_by(3000, n => (n % 2, 0, n)))
  expect table.index is none and table == Table.of([(0, 0, 2998), (1, 0, 2999)])
}

test "a gathered table has an index if it has enough cells, however many records there were" {
  expect Table<Int, Int, Int>.gather(List.filled_by(3000, n => (n % 1024, 0, n)), max).index
    is not none
  expect Table<Int, Int, Int>.gather(List.filled_by(3000, n => (n % 1023, 0, n)), max).index is none
}
