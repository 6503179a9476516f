// Compares the package with a plain model, which is an unordered list of cells that's searched from
// the start. The model is written from SPEC.md, and calls nothing of the package's.
import rowcol { Bound, Cell, Grid, Report, Selection, Span, Table }
import ./plain { is_inside }

// With so few keys, cells often meet. The two axes have different types, so they can't be mixed up.
type Row = u8 where it < 4
type Column = Char where 'a' <= it <= 'd'

type Subject = Table<u8, Char, Text>
type ModelCell = Cell<u8, Char, Text>
type Model = List<ModelCell>

const all_rows: List<u8> = [0, 1, 2, 3]
const all_columns: List<Char> = ['a', 'b', 'c', 'd']

fn value_at(model: Model, row: u8, column: Char) -> Text? {
  model.first_where(cell => cell.row == row and cell.column == column)?.value
}

fn store(edit model: Model, row: u8, column: Char, value: Str) {
  model.retain(cell => cell.row != row or cell.column != column)
  model.push(Cell { row, column, value })
}

// Each value names its own cell, so that a result shows which cells went into it.
fn model_of(places: [(Row, Column)], tag: Str) -> Model {
  var model = Model()
  for (row, column) in places { store(edit model, row, column, "{tag}{row}{column}") }
  model
}

fn table_of(model: Model) -> Subject {
  Table.of(model.map(cell => (cell.row, cell.column, cell.value)))
}

// Reads the table in every way that there is, and expects just the model's cells each time.
fn expect_same(table: Subject, model: Model) {
  in_row_order = model.sorted_by(cell => (cell.row, cell.column))
  expect table.size == model.size and table.is_empty() == model.is_empty()
  expect table.cells() == in_row_order

  for row in all_rows {
    for column in all_columns {
      expect table.get(row, column) == value_at(model, row, column)
      expect table.has(row, column) == (value_at(model, row, column) is not none)
    }
  }

  for row in all_rows {
    cells = in_row_order.filter(cell => cell.row == row)
    expect table.rows().has(row) == not cells.is_empty()
    expect (table.row(row) is none) == cells.is_empty()
    if table.row(row) is some(values) {
      expect values.iter().map((column, value) => Cell { row, column, value }) == cells
    }
  }

  for column in all_columns {
    cells = in_row_order.filter(cell => cell.column == column)
    expect table.columns().has(column) == not cells.is_empty()
    expect (table.column(column) is none) == cells.is_empty()
    if table.column(column) is some(values) {
      expect values.iter().map((row, value) => Cell { row, column, value }) == cells
    }
  }
}

// The brackets show how values were combined.
fn bracketed(a: Str, b: Str) -> Text { "({a} {b})" }

fn add_record(edit model: Model, row: u8, column: Char, value: Str) {
  combined = if value_at(model, row, column) is some(stored) {
    bracketed(stored, value)
  } else {
    value
  }

  store(edit model, row, column, combined)
}

// Each value names its own record.
fn records_of(places: [(Row, Column)], tag: Str) -> List<(u8, Char, Text)> {
  List.filled_by(places.size, at => (u8(places[at].0), Char(places[at].1), "{tag}.{at}"))
}

// Returns the number of cells that are new.
fn add_records(edit model: Model, records: [(u8, Char, Text)]) -> Int {
  var new_cells = 0
  for (row, column, value) in records {
    if value_at(model, row, column) is none { new_cells += 1 }
    add_record(edit model, row, column, value)
  }

  new_cells
}

data Refused {}

type Step =
  | put(Row, Column)
  | add(Row, Column)
  | add_or_fail(Row, Column)
  | add_all(List<(Row, Column)>)
  | add_all_or_fail(List<(Row, Column)>)
  | remove(Row, Column)
  | remove_row(Row)
  | remove_column(Column)

test "any edits leave the model's cells" (start: [(Row, Column)], steps: [Step]) {
  var model = model_of(start, "s"), table = table_of(model)
  for at, step in steps {
    match step {
      :put(row, column) => {
        expect table.put(row, column, "{at}") == value_at(model, row, column)
        store(edit model, row, column, "{at}")
      }
      :add(row, column) => {
        table.add(row, column, "{at}", (a, b) => bracketed(a, b))
        add_record(edit model, row, column, "{at}")
      }
      :add_or_fail(row, column) if value_at(model, row, column) is none => {
        table.add(row, column, "{at}", (_, _) => fail Refused {})
        store(edit model, row, column, "{at}")
      }
      :add_or_fail(row, column) => {
        expect table.add(row, column, "{at}", (_, _) => fail Refused {}) fails Refused {}
      }
      :add_all(places) => {
        records = records_of(places, "{at}")
        expect table.add_all(records, (a, b) => bracketed(a, b)) == add_records(edit model, records)
      }
      :add_all_or_fail(places) => {
        records = records_of(places, "{at}")
        var added = copy model
        if add_records(edit added, records) == records.size {
          expect table.add_all(records, (_, _) => fail Refused {}) == records.size
          model = added
        } else {
          expect table.add_all(records, (_, _) => fail Refused {}) fails Refused {}
        }
      }
      :remove(row, column) => {
        expect table.remove(row, column) == value_at(model, row, column)
        model.retain(cell => cell.row != row or cell.column != column)
      }
      :remove_row(row) => {
        cells = model.filter(cell => cell.row == row).sorted_by(cell => cell.column)
        removed =
          table.remove_row(row)?.iter().map((column, value) => ModelCell { row, column, value })
        expect removed == if cells.is_empty() { none } else { some(cells) }
        model.retain(cell => cell.row != row)
      }
      :remove_column(column) => {
        cells = model.filter(cell => cell.column == column).sorted_by(cell => cell.row)
        removed =
          table.remove_column(column)?.iter().map((row, value) => ModelCell { row, column, value })
        expect removed == if cells.is_empty() { none } else { some(cells) }
        model.retain(cell => cell.column != column)
      }
    }

    expect_same(table, model)
  }
}

test "gathering matches adding each record to the model" (places: [(Row, Column)]) {
  var records = List<(u8, Char, Text)>(), model = Model()
  for at, (row, column) in places {
    records.push((row, column, "{at}"))
    add_record(edit model, row, column, "{at}")
  }

  expect_same(Subject.gather(records, (a, b) => bracketed(a, b)), model)
}

test "tables are equal exactly when their cells are" (
  places: [(Row, Column)],
  row: Row,
  column: Column,
) {
  model = model_of(places, "v")
  table = table_of(model)
  expect table == table_of(model.reversed())

  var changed = copy table
  _ = changed.put(row, column, "other")
  expect table != changed and changed != table
  _ = changed.remove(row, column)
  expect (table == changed) == (value_at(model, row, column) is none)
  expect (changed == table) == (value_at(model, row, column) is none)
}

test "transposing swaps each cell's keys, and twice restores the table" (places: [(Row, Column)]) {
  model = model_of(places, "v")
  swapped = model.map(cell => Cell { row: cell.column, column: cell.row, value: cell.value })
  transposed = table_of(model).transposed()
  expect transposed.cells() == swapped.sorted_by(cell => (cell.row, cell.column))
  expect_same(transposed.transposed(), model)
}

fn every_span<K: Key + Ordered + Copy + Owned>(keys: [K]) -> List<Span<K>> {
  var bounds: List<Bound<K>> = [:unbounded]
  for key in keys { bounds.append([:including(key), :excluding(key)]) }
  bounds.flat_map(low => bounds.map(high => Span { low, high }))
}

test "every rectangle has just the cells inside it" {
  // Row 1 and column c are missing, so that some bounds fall between keys.
  model = model_of([(0, 'a'), (0, 'd'), (2, 'a'), (2, 'b'), (2, 'd'), (3, 'b')], "v")
  table = table_of(model)
  for rows in every_span(all_rows) {
    for columns in every_span(all_columns) {
      inside = model.filter(cell => is_inside(cell.row, rows) and is_inside(cell.column, columns))
      expect_same(table.within(rows, columns), inside)
    }
  }
}

// Takes cells that have their new keys, in their old order.
fn combine_meetings(moved: Model) -> Model {
  var model = Model()
  for Cell { row, column, value } in moved { add_record(edit model, row, column, value) }
  model
}

test "regrouping rows matches the model" (places: [(Row, Column)], groups: [Row; 4]) {
  model = model_of(places, "v")
  moved = model.sorted_by(cell => cell.row).map(cell => ModelCell { ..cell, row: groups[cell.row] })
  regrouped = table_of(model).regroup_rows(row => u8(groups[row]), (a, b) => bracketed(a, b))
  expect_same(regrouped, combine_meetings(moved))
}

test "regrouping columns matches the model" (places: [(Row, Column)], groups: [Column; 4]) {
  model = model_of(places, "v")
  group_of = Map<Char, Char>.of([0, 1, 2, 3], at => (all_columns[at], groups[at]))
  moved = model
    .sorted_by(cell => cell.column)
    .map(cell => ModelCell { ..cell, column: group_of[cell.column] })
  regrouped = table_of(model).regroup_columns(column => group_of[column], (a, b) => bracketed(a, b))
  expect_same(regrouped, combine_meetings(moved))
}

test "regrouping twice feeds each cell into exactly one result" (
  places: [(Row, Column)],
  groups: [Row; 4],
) {
  model = model_of(places, "v")
  regrouped = table_of(model)
    .regroup_rows(row => groups[row], (a, b) => "{a} {b}")
    .regroup_columns(column => column < 'c', (a, b) => "{a} {b}")
  all_results = regrouped.cells().map(cell => cell.value).join(" ")
  expect all_results.words().list().sorted().join(" ")
    == model.map(cell => cell.value).sorted().join(" ")
}

test "map gives each cell its own keys and value" (places: [(Row, Column)]) {
  model = model_of(places, "v")
  expect_same(
    table_of(model).map((row, column, value) => "{value}@{column}{row}"),
    model.map(cell => Cell { ..cell, value: "{cell.value}@{cell.column}{cell.row}" }),
  )
}

test "combining two tables matches the model" (ours: [(Row, Column)], theirs: [(Row, Column)]) {
  left = model_of(ours, "l")
  right = model_of(theirs, "r")
  var shared = Model(), all = Model()
  for row in all_rows {
    for column in all_columns {
      a = value_at(left, row, column)
      b = value_at(right, row, column)
      value = "{a else "-"} {b else "-"}"
      if a is not none and b is not none { store(edit shared, row, column, value) }
      if a is not none or b is not none { store(edit all, row, column, value) }
    }
  }

  var calls = 0
  expect_same(
    table_of(left).combine_shared(table_of(right), (a, b) => {
      calls += 1
      "{a} {b}"
    }),
    shared,
  )
  expect calls == shared.size

  calls = 0
  expect_same(
    table_of(left).combine_all(table_of(right), (a, b) => {
      calls += 1
      "{a else "-"} {b else "-"}"
    }),
    all,
  )
  expect calls == all.size
}

test "a grid has every cell in its place" (places: [(Row, Column)]) {
  model = model_of(places, "v")
  row_keys = all_rows.filter(row => model.any(cell => cell.row == row))
  column_keys = all_columns.filter(column => model.any(cell => cell.column == column))
  values = row_keys.map(row => column_keys.map(column => value_at(model, row, column)))
  expect table_of(model).to_grid() == Grid { row_keys, column_keys, values }

  filled: List<List<Text>> = values.map(row => row.map(value => value else "-"))
  expect table_of(model).to_grid_filled("-") == Grid { row_keys, column_keys, values: filled }
}

fn total_of(places: [Text?]) -> Text? {
  cells = places.filter_map(place => place)
  var total = copy try cells.first()
  for cell in cells[1..] { total = bracketed(total, cell) }
  total
}

fn without_repeats<K: Equal + Copy + Owned>(keys: [K]) -> List<K> {
  var distinct = List<K>()
  for key in keys { _ = distinct.push_unique(key) }
  distinct
}

// None stands for all of an axis's keys.
fn selection_of<K: Copy + Owned>(keys: List<K>?) -> Selection<K> {
  if keys is some(listed) { :listed(listed) } else { :all }
}

test "a report matches the model" (
  places: [(Row, Column)],
  some_rows: List<Row>?,
  some_columns: List<Column>?,
) {
  model = model_of(places, "v")
  rows = some_rows.map(keys => without_repeats(keys.map(key => u8(key))))
  columns = some_columns.map(keys => without_repeats(keys.map(key => Char(key))))
  row_keys = rows else all_rows.filter(row => model.any(cell => cell.row == row))
  column_keys = columns else all_columns.filter(column => model.any(cell => cell.column == column))
  values = row_keys.map(row => column_keys.map(column => value_at(model, row, column)))
  row_totals = values.map(row => total_of(row))
  expected = Report {
    row_keys,
    column_keys,
    values,
    row_totals,
    column_totals: column_keys.map(
      column => total_of(row_keys.map(row => value_at(model, row, column)))
    ),
    grand_total: total_of(row_totals),
    not_shown: model.count(cell => not row_keys.has(cell.row) or not column_keys.has(cell.column)),
  }

  expect table_of(model)
      .report(selection_of(rows), selection_of(columns), (a, b) => bracketed(a, b))
    == expected
}

fn first_repeat<K: Equal + Copy + Owned>(keys: [K]) -> K? {
  for at, key in keys {
    if keys[..at].has(key) { return key }
  }

  none
}

test "a report is refused for just the model's repeats" (
  places: [(Row, Column)],
  rows: [Row],
  columns: [Column],
) {
  table = table_of(model_of(places, "v"))
  (row_keys, column_keys) = (rows.map(key => u8(key)), columns.map(key => Char(key)))
  var calls = 0
  _ = table.report(:listed(row_keys), :listed(column_keys), (a, _) => {
    calls += 1
    a
  }) catch refusal {
    expect calls == 0
    match refusal {
      :row(key) => expect first_repeat(rows) == key
      :column(key) => expect first_repeat(rows) is none and first_repeat(columns) == key
    }

    return
  }

  expect first_repeat(rows) is none and first_repeat(columns) is none
}

// The keys are any texts at all, such as empty ones or those with spaces, quotes or accents.
test "a refusal's message names the axis and the key, just as it was listed" (
  keys: List<Text>,
  twice: Text,
) {
  listed = keys + [twice, twice]
  repeat = first_repeat(listed) else panic("a key is listed twice")
  (axis, rows, columns) = each(("row", listed, listed), ("column", without_repeats(keys), listed))
  var message = ""
  _ = Table<Text, Text, Int>.new().report(:listed(rows), :listed(columns), max) catch refusal {
    message = "{refusal}"
  }

  expect message == "the {axis} {repeat} is listed twice"
}
