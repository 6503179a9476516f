// Compares the package with its plain version, on tables that are large enough to have an index,
// to be worked on in parts, and to have lines of several blocks.
import random { Rng }
import rowcol { Bound, Cell, Span, Table }
import ./plain { PlainTable }

type Subject = Table<Text, Int, Int>
type Expected = PlainTable<Text, Int>

// How many keys there are to draw from.
table Shape | rows: Int | columns: Int {
  dense     | 50        | 60
  tall      | 3000      | 3
  wide      | 3         | 3000
  scattered | 3000      | 3000
}

// These keys don't sort as their numbers do.
fn Shape.row(self, edit rng: Rng) -> Text { "r{rng.below(@rows)}" }
fn Shape.column(self, edit rng: Rng) -> Int { rng.below(@columns) * 7 - 100 }

fn Shape.cells(self, edit rng: Rng, count: Int) -> List<(Text, Int, Int)> {
  List.filled_by(count, _ => (@row(edit rng), @column(edit rng), rng.below(1000)))
}

// Returns cells that all have different keys, so that a table of them has just `count`.
fn Shape.distinct_cells(self, edit rng: Rng, count: Int) -> List<(Text, Int, Int)> {
  require count <= @rows * @columns

  var places = Set<(Text, Int)>()
  while places.size < count { places.add((@row(edit rng), @column(edit rng))) }
  places.keys().map(((row, column)) => (copy row, column, rng.below(1000)))
}

// Reads the table along both axes and cell by cell, and expects the plain one's cells each time.
fn expect_same(table: Subject, plain: Expected) {
  cells = plain.cells()
  expect table.size == cells.size and table.cells() == cells
  expect table.transposed().cells() == plain.transposed().cells()
  expect table.rows().iter().all((_, row) => not row.is_empty())
  expect table.columns().iter().all((_, column) => not column.is_empty())
  for at, Cell { row, column, value } in cells {
    elsewhere = cells[at * 31 % cells.size].column
    expect table.get(row, column) == value
    expect table.get(row, elsewhere) == plain.get(row, elsewhere)
  }
}

fn edit_both(
  edit table: Subject,
  edit plain: Expected,
  shape: Shape,
  edit rng: Rng,
  put_share: F64,
) {
  (row, column) = (shape.row(edit rng), shape.column(edit rng))
  expect table.get(row, column) == plain.get(row, column)
  if rng.chance(put_share) {
    value = rng.below(1000)
    expect table.put(row, column, value) == plain.values.put((copy row, column), value)
  } else {
    expect table.remove(row, column) == plain.values.remove((copy row, column))
  }

  expect table.get(row, column) == plain.get(row, column)
}

test "a large table matches the plain version as it grows, is edited, and shrinks to nothing" {
  set_time_limit(120s)
  shape = each(Shape.all)
  var rng = random.new(1)
  cells = shape.cells(edit rng, each(0, 2500))
  var table = Subject.of(cells), plain = Expected.of(cells)
  expect_same(table, plain)

  for put_share in [0.9, 0.4] {
    for _ in 0..4000 {
      edit_both(edit table, edit plain, shape, edit rng, put_share)
    }

    expect_same(table, plain)
  }

  var places = plain.values.keys()
  rng.shuffle(edit places)
  for at, (row, column) in places {
    expect table.remove(row, column) == plain.values.remove((copy row, column))
    if at % 1000 == 0 { expect_same(table, plain) }
  }

  expect_same(table, plain)
}

test "a large table's rows and columns can be removed whole, and their keys used again" {
  set_time_limit(120s)
  shape = each(Shape.all)
  var rng = random.new(2)
  cells = shape.cells(edit rng, 3000)
  var table = Subject.of(cells), plain = Expected.of(cells)
  for (row, column, _) in cells[..8] {
    in_row = plain.cells().filter(cell => cell.row == row).map(cell => (cell.column, cell.value))
    expect (table.remove_row(row)?.iter().map((key, value) => (key, value)) else []) == in_row
    plain.values.retain((place, _) => place.0 != row)

    in_column = plain.cells().filter(cell => cell.column == column).map(cell => cell.value)
    expect (table.remove_column(column)?.values() else []) == in_column
    plain.values.retain((place, _) => place.1 != column)

    for _ in 0..100 { edit_both(edit table, edit plain, shape, edit rng, 1.0) }
  }

  expect_same(table, plain)
  for (row, column, _) in cells { expect table.get(row, column) == plain.get(row, column) }
}

test "a large transposed table is edited apart from the original" {
  var rng = random.new(3)
  cells = Shape.dense.cells(edit rng, 3000)
  original =
    Table<Int, Text, Int>.of(cells.map(((row, column, value)) => (column, copy row, value)))
  var table = original.transposed(), plain = Expected.of(cells)
  for _ in 0..1000 { edit_both(edit table, edit plain, :dense, edit rng, 0.5) }
  expect_same(table, plain)
  expect_same(original.transposed(), Expected.of(cells))
}

fn any_bound<K: Owned>(edit rng: Rng, take key: K) -> Bound<K> {
  match rng.below(3) {
    0 => :unbounded
    1 => :including(key)
    else => :excluding(key)
  }
}

fn any_span<K: Key + Ordered + Copy + Owned>(edit rng: Rng, a: K, b: K) -> Span<K> {
  Span { low: any_bound(edit rng, min(a, b)), high: any_bound(edit rng, max(a, b)) }
}

// Its answer depends on the order of the values.
fn mix(a: Int, b: Int) -> Int { (a * 31 + b) % 1_000_003 }

fn expect_same_results(shape: Shape, edit rng: Rng, cells: [(Text, Int, Int)], other_count: Int) {
  other_cells = shape.cells(edit rng, other_count)
  (table, plain) = (Subject.of(cells), Expected.of(cells))
  (other, plain_other) = (Subject.of(other_cells), Expected.of(other_cells))
  expect_same(table, plain)

  for _ in 0..4 {
    rows = any_span<Text>(edit rng, shape.row(edit rng), shape.row(edit rng))
    columns = any_span(edit rng, shape.column(edit rng), shape.column(edit rng))
    expect_same(table.within(rows, columns), plain.within(rows, columns))
  }

  // The first keeps a group's lines together, and the second comes back to each group.
  expect_same(
    table.regroup_rows(row => copy row[..2], mix),
    plain.regroup_rows(row => row[..2], mix),
  )
  expect_same(
    table.regroup_columns(column => column % 5, mix),
    plain.transposed().regroup_rows(column => column % 5, mix).transposed(),
  )

  expect_same(
    table.map((row, column, value) => mix(row.size + column, value)),
    plain.map((row, column, value) => mix(row.size + column, value)),
  )

  expect_same(
    table.combine_shared(other, mix),
    plain.combined(plain_other, (a, b) => mix(try a, try b)),
  )

  expect_same(
    table.combine_all(other, (a, b) => mix(a else -1, b else -2)),
    plain.combined(plain_other, (a, b) => mix(a else -1, b else -2)),
  )

  last_row = Span<Text> { high: :excluding("r11") }
  (grid, strip) = (table.within(last_row, Span.all()).to_grid(), plain.within(last_row, Span.all()))
  expect grid.values.sum(row => row.count(value => value is not none)) == strip.values.size
  expect grid.values
    == grid.row_keys.map(row => grid.column_keys.map(column => strip.get(row, column)))
}

test "every way of making a table from large ones matches the plain version" {
  set_time_limit(120s)
  var rng = random.new(4)
  (count, other_count) = each((5000, 3000), (3000, 40), (40, 3000))
  shape = each(Shape.all)
  cells = shape.cells(edit rng, count)
  expect_same_results(shape, edit rng, cells, other_count)
}

test "every way of making a table from small generated ones matches the plain version" (
  shape: Shape,
  seed: u32,
  count: u8,
  other_count: u8,
) {
  set_time_limit(120s)
  var rng = random.new(seed)
  cells = shape.cells(edit rng, count)
  expect_same_results(shape, edit rng, cells, other_count)
}

type LargeCount = Int where 1000 <= it <= 3200

test "generated tables that have an index or are built in parts match the plain version" (
  shape: Shape,
  seed: u32,
  count: LargeCount,
) {
  set_time_limit(120s)
  var rng = random.new(seed)
  cells = shape.cells(edit rng, count)
  other_count = rng.below(count)
  expect_same_results(shape, edit rng, cells, other_count)

  var table = Subject.of(cells), plain = Expected.of(cells)
  for _ in 0..500 { edit_both(edit table, edit plain, shape, edit rng, 0.5) }
  expect_same(table, plain)
}

// From these sizes on, a table is built in bulk, gets an index, and is built in parts.
const turning_sizes = [32, 1024, 2048]

test "tables match the plain version at and beside each size where the method changes" {
  set_time_limit(120s)
  var rng = random.new(6)
  shape = each(Shape.all)
  cells = shape.distinct_cells(edit rng, each(turning_sizes) + each(-1, 0, 1))
  expect_same_results(shape, edit rng, cells, 1)
}

test "of keeps a list's last cell over its first, around each size where the method changes" {
  set_time_limit(120s)
  var rng = random.new(7)
  var cells = each(Shape.all).cells(edit rng, each(turning_sizes) + each(-1, 0, 1))
  cells[cells.size - 1] = (copy cells[0].0, cells[0].1, -1)
  table = Subject.of(cells)
  expect table.get(cells[0].0, cells[0].1) == -1
  expect_same(table, Expected.of(cells))
}

test "large tables are equal exactly when their cells are, with an index or without" {
  var rng = random.new(8)
  cells = each(Shape.all).distinct_cells(edit rng, 1500)
  indexed = Subject.of(cells)
  var other = Subject.of(cells.reversed())
  if each(true, false) { other = other.map((_, _, value) => value) }  // This has no index.
  expect indexed == other and other == indexed

  (row, column, value) = cells[700]
  _ = other.put(row, column, value + 1)
  expect indexed != other and other != indexed
  _ = other.remove(row, column)
  expect indexed != other and other != indexed
  _ = other.put(row, column + 1, value)
  expect indexed.size == other.size and indexed != other and other != indexed
}

test "regrouping and mapping call your functions row by row" {
  var rng = random.new(5)
  cells = each(Shape.all).cells(edit rng, 1000)
  (table, plain) = (Subject.of(cells), Expected.of(cells))

  var calls = List<(Int, Int)>(), plain_calls = List<(Int, Int)>()
  _ = table.regroup_rows(row => copy row.last_bytes(1), (a, b) => noted(edit calls, a, b))
  _ = plain.regroup_rows(row => row.last_bytes(1), (a, b) => noted(edit plain_calls, a, b))
  _ = table.map((_, column, value) => noted(edit calls, column, value))
  _ = plain.map((_, column, value) => noted(edit plain_calls, column, value))
  expect calls == plain_calls
}

fn noted(edit calls: List<(Int, Int)>, a: Int, b: Int) -> Int {
  calls.push((a, b))
  mix(a, b)
}

test "gathering gives the table, and makes the calls, of adding one by one" {
  set_time_limit(120s)
  var rng = random.new(9)
  shape = each(Shape.all)

  // The number of cells is on each side of where the method changes, and there are more records.
  cells = shape.distinct_cells(edit rng, each(1023, 1024, 2047, 2048))
  var records = cells + List.filled_by(1000, n => cells[rng.below(n + 1)])
  rng.shuffle(edit records)

  var calls = List<(Int, Int)>(), plain_calls = List<(Int, Int)>(), added = Subject.new()
  var table = Subject.gather(records, (a, b) => noted(edit calls, a, b))
  var plain = Expected.gather(records, (a, b) => noted(edit plain_calls, a, b))
  for (row, column, value) in records { added.add(row, column, value, mix) }
  expect calls == plain_calls and table == added
  expect_same(table, plain)

  for _ in 0..200 { edit_both(edit table, edit plain, shape, edit rng, 0.5) }
  expect_same(table, plain)
}

test "adding a list gives the table, and makes the calls, of the plain version" {
  set_time_limit(120s)
  var rng = random.new(10)
  shape = each(Shape.all)

  // The list gives the first two tables an index, and outgrows the third's. The last has none.
  (count, is_mapped) = each((0, false), (1023, false), (1024, false), (1500, true))
  cells = shape.distinct_cells(edit rng, count)
  var table = Subject.of(cells)
  if is_mapped { table = table.map((_, _, value) => value) }

  others = shape.distinct_cells(edit rng, 1200)
  var records = others + others[..300] + cells.first_items(300)
  rng.shuffle(edit records)

  // The stored cells are all distinct, so gathering them first makes no calls.
  var calls = List<(Int, Int)>(), plain_calls = List<(Int, Int)>()
  new_cells = table.add_all(records, (a, b) => noted(edit calls, a, b))
  var plain = Expected.gather(cells + records, (a, b) => noted(edit plain_calls, a, b))
  expect calls == plain_calls and new_cells == plain.values.size - count
  expect_same(table, plain)

  for _ in 0..200 { edit_both(edit table, edit plain, shape, edit rng, 0.5) }
  expect_same(table, plain)
}
