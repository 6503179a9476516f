// A sparse table, whose cells are addressed by a row key and a column key.
//
// This file has all of its calls, by topic. Their private helpers are in table/, with the
// definitions that their claims use. The most common is `at`, which is a cell's value or none.

pub module

import sorted { SortedMap }
import ./adding { after_adding, can_add_to, can_gather }
import ./counting { every_cell_is_counted, outside_count }
import ./draft { Draft }
import ./feeding { can_feed, combine_into, fed }
import ./gathering { gathered }
import ./groups { regrouped }
import ./index { Index, is_worth_indexing }
import ./lines { Lines }
import ./numbering { Numbered, Numbering, last_cell, value_at }
import ./regrouping { after_regrouping, can_regroup }
import ./selection { are_distinct }
import ./span
import ./totals { can_fold, column_at, column_totals, folded, line_total }
import ./walks { has_reached, is_done, is_next }

part table/building, table/changes, table/grids, table/listing, table/reports, table/storage

// A table with row keys R, column keys C and values V.
//
// Each cell is kept twice, in its row and in its column, so that a column is as quick to read as a
// row. A large table may have each value in an index too. To keep just one copy of a large value,
// store it as a Frozen.
pub type Table<R: Key + Ordered + Copy + Owned, C: Key + Ordered + Copy + Owned, V: Copy + Owned> {
  by_row: Lines<R, C, V>,
  by_column: Lines<C, R, V>,
  index: Index<R, C, V>? = none,
  pub readonly size: Size,  // The number of cells.
}
  claim @is_valid()

// ## Making a table

// Returns a table with no cells.
pub fn Table.new() -> Table<R, C, V> {
  claim result.size == 0
  claim every r: R, c: C { result.at(r, c) is none }

  Table { by_row: Lines.new(), by_column: Lines.new(), size: 0 }
}

// Returns a table with the given (row, column, value) cells. If two have the same keys, the later
// one is kept.
pub fn Table.of(cells: [(R, C, V)]) -> Table<R, C, V> {
  claim every r: R, c: C { identical(result.at(r, c), last_listed(cells, r, c)) }
  claim every r: R, c: C {
    (result.at(r, c) is not none) == cells.any(cell => cell.0 == r and cell.1 == c)
  }

  if cells.size < min_numbered_cells {
    var table = Table<R, C, V>.new()
    for done, (row, column, value) in cells {
      // Each cell has the last value that's been listed for it so far.
      invariant every r: R, c: C { identical(table.at(r, c), last_listed(cells[..done], r, c)) }

      _ = table.put(row, column, value)
    }

    return table
  }

  rows = Numbering<R>.of(cells, cell => cell.0)
  columns = Numbering<C>.of(cells, cell => cell.1)

  // Going by the ranks of its keys finds the same last cell as going by the keys.
  prove every r: R, c: C {
    last_cell(rows, columns, r, c)
      == (cells.find_last_where(cell => cell.0 == r and cell.1 == c) else -1)
  }

  Table.indexed(rows, columns, cells, cell => cell.2)
}

// ## Reading cells

// Returns a cell's value, or none if there's no such cell.
pub fn Table.get(self, row: R, column: C) -> read V? {
  from self
  claim identical(result, @at(row, column))

  if @index is some(index) { index.get(row, column) } else { @by_row.get(row, column) }
}

pub fn Table.has(self, row: R, column: C) -> Bool {
  claim result == (@at(row, column) is not none)

  @get(row, column) is not none
}

pub fn Table.is_empty(self) -> Bool {
  claim result == every r: R, c: C { @at(r, c) is none }

  proof if @by_row.by_key.entries().first() is some(row) { @by_row.finds_line(row.key) }
  @size == 0
}

// A value, and the keys that it's stored under.
pub data Cell<R, C, V> { row: R, column: C, value: V }

// Returns copies of all the cells, ordered by row and then by column.
pub fn Table.cells(self) -> List<Cell<R, C, V>> {
  claim result.size == @size and are_in_order(result)
  claim every cell in result { identical(@at(cell.row, cell.column), some(cell.value)) }
  claim every r: R, c: C { @at(r, c) is none or is_listed(result, r, c) }

  spec rows = @by_row.by_key.entries()
  var cells = List<Cell<R, C, V>>()
  for done, row in @by_row.by_key.iter() {
    invariant has_reached(_rest, rows, done), are_in_order(cells)
    invariant cells.size == rows[..done].sum(each => each.value.size)
    invariant if done < rows.size {
      every cell in cells { cell.row < rows[done].key }
    }

    invariant every cell in cells { identical(@at(cell.row, cell.column), some(cell.value)) }
    invariant every r: R, c: C {
      if is_done(rows, done, r) and @at(r, c) is not none { is_listed(cells, r, c) }
    }

    prove is_next(rows, done, row)
    push_cells(edit cells, row.key, row.value)
  }

  cells
}

// Two tables are equal if they have the same cells, however they came by them.
Table<R, C, V: Equal> is Equal {
  fn equals(self, other: Self) -> Bool {
    claim result == every r: R, c: C { @at(r, c) == other.at(r, c) }

    if @size != other.size {
      proof if every r: R, c: C { @at(r, c) == other.at(r, c) } {
        @by_row.totals_agree(other.by_column)
      }

      return false
    }

    @by_row.has_same_cells(other.by_row)
  }
}

// ## Reading rows and columns

// Returns a row's values by column, without copying them, or none if the row has no cells.
pub fn Table.row(self, row: R) -> read SortedMap<C, V>? {
  from self
  claim @is_row(row, result) by { @by_row.finds_line(row) }

  @by_row.by_key.get(row)
}

// Returns a column's values by row, without copying them, or none if the column has no cells.
pub fn Table.column(self, column: C) -> read SortedMap<R, V>? {
  from self
  claim @is_column(column, result) by { @by_column.finds_line(column) }

  @by_column.by_key.get(column)
}

// Returns all the rows by their keys, without copying them.
//
//     for (student, marks) in table.rows().pairs() { … }
//     students = table.rows().keys()
pub fn Table.rows(self) -> read SortedMap<R, SortedMap<C, V>> {
  claim result.is_valid()
  claim every r: R { @is_row(r, result.value_of(r)) } by { @by_row.finds_line(r) }

  @by_row.by_key
}

// Returns all the columns by their keys, without copying them.
pub fn Table.columns(self) -> read SortedMap<C, SortedMap<R, V>> {
  claim result.is_valid()
  claim every c: C { @is_column(c, result.value_of(c)) } by { @by_column.finds_line(c) }

  @by_column.by_key
}

// ## Storing and removing

// Stores a value. Returns the one that it replaces, or none if the cell is new.
pub fn Table.put(edit self, row: R, column: C, take value: V) -> V? {
  claim identical(result, (old self).at(row, column))
  claim @size == old @size + (if result is none { 1 } else { 0 })
  claim every r: R, c: C {
    identical(
      @at(r, c),
      if r == row and c == column { some(old value) } else { (old self).at(r, c) },
    )
  }

  if @index is some(index) { index.prefetch(row, column) }
  replaced = @by_row.put(edit @by_column, row, column, value)
  if replaced is none { @size += 1 }
  if edit @index is some(index) {
    index.make_room(@size)
    index.put(row, column, value)
  } else if replaced is none and @size.is_power_of_two() {
    // Waiting for such a size spares a copied rectangle, say, from being indexed for a few edits.
    @reindex()
  }

  replaced
}

// Removes a cell and returns its value, or returns none if there's no such cell.
pub fn Table.remove(edit self, row: R, column: C) -> V? {
  claim identical(result, (old self).at(row, column))
  claim @size == old @size - (if result is none { 0 } else { 1 })
  claim every r: R, c: C {
    identical(@at(r, c), if r == row and c == column { none } else { (old self).at(r, c) })
  }

  if @index is some(index) { index.prefetch(row, column) }
  removed = try @by_row.remove_from_both(edit @by_column, row, column)
  @size -= 1
  if edit @index is some(index) { index.remove(row, column) }
  @trim_index()
  removed
}

// Removes a row and returns its values by column, or returns none if the row has no cells.
pub fn Table.remove_row(edit self, row: R) -> SortedMap<C, V>? {
  claim (old self).is_row(row, result) by { (old @by_row).finds_line(row) }
  claim every r: R, c: C {
    identical(@at(r, c), if r == row { none } else { (old self).at(r, c) })
  }

  removed = try @by_row.remove_line(row)
  @by_column.remove_crossing(row, removed)
  @size -= removed.size
  if edit @index is some(index) { index.remove_row(row, removed) }
  @trim_index()
  removed
}

// Removes a column and returns its values by row, or returns none if the column has no cells.
pub fn Table.remove_column(edit self, column: C) -> SortedMap<R, V>? {
  claim (old self).is_column(column, result) by { (old @by_column).finds_line(column) }
  claim every r: R, c: C {
    identical(@at(r, c), if c == column { none } else { (old self).at(r, c) })
  }

  removed = try @by_column.remove_line(column)
  @by_row.remove_crossing(column, removed)
  @size -= removed.size
  if edit @index is some(index) { index.remove_column(column, removed) }
  @trim_index()
  removed
}

// ## Gathering and adding records

// Returns a table of (row, column, value) records. Those with the same keys are combined in list
// order, as `combine(combine(a, b), c)`, and one that meets no other is kept as it is.
//
//     sales = Table<Text, Text, Int>.gather(records, (a, b) => a + b)
pub fn Table.gather<R, C, V, E>(
  records: [(R, C, V)],
  combine: fn(take V, V) -> V fails E,
) -> Table<R, C, V> fails E {
  claim succeeds == can_gather(records, records.size, combine)
  claim if succeeds {
    every r: R, c: C {
      identical(result.at(r, c), after_adding(none, records, records.size, r, c, combine))
    }
  }

  // No record is left without a cell, and no cell is invented.
  claim if succeeds {
    every r: R, c: C {
      (result.at(r, c) is not none) == records.any(record => record.0 == r and record.1 == c)
    }
  }

  Numbered { outer, inner, values } = gathered(records, combine)
  Table.indexed(outer, inner, values, value => value)
}

// Adds one record. Its cell becomes `combine(stored, value)`, or just `value` if the cell is new.
// If `combine` fails, the table is as it was.
//
// Each call copies the cell's whole value, even if `combine` only appends. So a loop that collects
// values in one cell takes quadratic time: about 1 s for 40,000 Ints, and over 20 s for 160,000.
// Give `add_all` or `gather` all the records as one list instead, which takes under 10 ms.
pub fn Table.add<R, C, V, E>(
  edit self,
  row: R,
  column: C,
  take value: V,
  combine: fn(take V, V) -> V fails E,
) fails E {
  spec stored = (old self).at(row, column)

  claim succeeds == can_feed(stored, some(old value), combine)
  claim if fails { identical(self, old self) }
  claim if succeeds {
    every r: R, c: C {
      identical(
        @at(r, c),
        if r == row and c == column {
          fed(stored, some(old value), combine)
        } else {
          (old self).at(r, c)
        },
      )
    }
  }

  // `combine` gets a copy of the stored value, since one that was moved out would be lost if it
  // failed.
  combined = if @get(row, column) is some(so_far) { combine(so_far, value) } else { value }
  _ = @put(row, column, combined)
}

// Adds (row, column, value) records in list order, as `add` would, and returns the number of cells
// that are new. If `combine` fails, the table is as it was, without even the earlier records.
//
// Each call copies the whole value of each cell that it names. So to collect many values in a cell,
// add one long list, and not many short ones.
//
// A rare call pauses to grow or build the index, for up to about 0.3 s at two million cells.
//
//     new_cells = sales.add_all(today, (a, b) => a + b)
pub fn Table.add_all<R, C, V, E>(
  edit self,
  records: [(R, C, V)],
  combine: fn(take V, V) -> V fails E,
) -> Size fails E {
  claim succeeds == (old self).can_add(records, records.size, combine)
  claim if fails { identical(self, old self) }
  claim if succeeds { @size == old @size + result }
  claim if succeeds {
    every r: R, c: C {
      identical(@at(r, c), after_adding((old self).at(r, c), records, records.size, r, c, combine))
    }
  }

  // No record is left without a cell, and a cell that none of them names is left alone.
  claim if succeeds {
    every record in records { @at(record.0, record.1) is not none }
  }

  claim every r: R, c: C {
    records.any(record => record.0 == r and record.1 == c)
      or identical(@at(r, c), (old self).at(r, c))
  }

  // Nothing is stored until every call of `combine` has returned.
  changes = @changes_from(records, combine)
  spec planned = changes
  size_before = @size
  for done, ((row, column), value) in take changes.into_list() {
    invariant @size >= size_before
    invariant every r: R, c: C {
      is_stored = planned.position((r, c)) is some(at) and at < done
      identical(@at(r, c), if is_stored { planned.get((r, c)) } else { (old self).at(r, c) })
    }

    _ = @put(row, column, value)
  }

  @size - size_before
}

// ## Rectangles and transposing

// A range of keys. `Span.all()` has every key, and `Span.between(a, b)` includes both of its ends.
// For any other, give its bounds, as in `Span { low: :including(a), high: :excluding(b) }`.
pub type Span<K: Key + Ordered> = span.Span<K>

// One end of a Span, which is `:including(key)`, `:excluding(key)` or, by default, `:unbounded`.
pub type Bound<K> = span.Bound<K>

// Returns a new table with the cells whose row is in `rows` and whose column is in `columns`.
pub fn Table.within(self, rows: Span<R>, columns: Span<C>) -> Table<R, C, V> {
  claim every r: R, c: C {
    identical(result.at(r, c), if rows.has(r) and columns.has(c) { @at(r, c) } else { none })
  }

  // Each line in a span takes a search, even if it has no cell in the rectangle. So a narrow strip
  // of a large table is only quick to read along its length.
  if @by_row.spans_more(rows, @by_column, columns) {
    Table.of_draft(Draft.within(@by_column, columns, rows)).transposed()
  } else {
    Table.of_draft(Draft.within(@by_row, rows, columns))
  }
}

// Returns the table with its rows as columns and its columns as rows. That takes constant time,
// unless the caller still uses the original, which then has to be copied.
pub fn Table.transposed(take self) -> Table<C, R, V> {
  claim every r: R, c: C { identical(result.at(c, r), (old self).at(r, c)) }

  Table { by_row, by_column, index, size } = take self
  Table { by_row: by_column, by_column: by_row, index: (take index)?.transposed(), size }
}

// ## Regrouping, mapping and combining

// Returns a new table in which each row's cells are under the key that `key_of` gives that row.
//
// Cells that meet are combined in the order of their old rows, as `combine(combine(a, b), c)`. A
// cell that meets no other is kept as it is. `key_of` is called once for each row.
pub fn Table.regroup_rows<R, C, V, K: Key + Ordered + Copy + Owned, E>(
  self,
  key_of: fn(R) -> K fails E,
  combine: fn(take V, V) -> V fails E,
) -> Table<K, C, V> fails E {
  spec rows = @rows().entries()

  claim succeeds == can_regroup(rows, rows.size, key_of, combine)
  claim if succeeds {
    every k: K, c: C {
      identical(result.at(k, c), after_regrouping(rows, rows.size, k, c, key_of, combine))
    }
  }

  // No cell is left without a result.
  claim if succeeds {
    every r: R, c: C {
      if @at(r, c) is not none { key_of(r) returns k and result.at(k, c) is not none }
    }
  }

  Table.of_numbered(regrouped(@by_row, @size, key_of, combine))
}

// Does for columns what `regroup_rows` does for rows.
pub fn Table.regroup_columns<R, C, V, K: Key + Ordered + Copy + Owned, E>(
  self,
  key_of: fn(C) -> K fails E,
  combine: fn(take V, V) -> V fails E,
) -> Table<R, K, V> fails E {
  spec columns = @columns().entries()

  claim succeeds == can_regroup(columns, columns.size, key_of, combine)
  claim if succeeds {
    every r: R, k: K {
      identical(result.at(r, k), after_regrouping(columns, columns.size, k, r, key_of, combine))
    }
  }

  // No cell is left without a result.
  claim if succeeds {
    every r: R, c: C {
      if @at(r, c) is not none { key_of(c) returns k and result.at(r, k) is not none }
    }
  }

  Table.of_numbered(regrouped(@by_column, @size, key_of, combine)).transposed()
}

// Returns a new table with `f(row, column, value)` in place of each value. Use it to regroup into
// another type, such as a total and a count.
pub fn Table.map<R, C, V, U: Copy + Owned, E>(self, f: fn(R, C, V) -> U fails E) -> Table<R, C, U>
    fails E {
  claim if fails {
    any r: R, c: C { @at(r, c) is some(v) and f(r, c, v) fails }
  }

  claim if succeeds {
    every r: R, c: C {
      if @at(r, c) is some(v) {
        f(r, c, v) returns u and identical(result.at(r, c), some(u))
      } else {
        result.at(r, c) is none
      }
    }
  }

  Table.of_draft(Draft.mapped(@by_row, @size, f))
}

// Returns a new table with a cell wherever both tables have one. Its value is `combine` of this
// table's and the other's.
pub fn Table.combine_shared<R, C, V, W: Copy + Owned, U: Copy + Owned, E>(
  self,
  other: Table<R, C, W>,
  combine: fn(V, W) -> U fails E,
) -> Table<R, C, U> fails E {
  claim if fails {
    any r: R, c: C {
      @at(r, c) is some(v) and other.at(r, c) is some(w) and combine(v, w) fails
    }
  }

  claim if succeeds {
    every r: R, c: C {
      if @at(r, c) is some(v) and other.at(r, c) is some(w) {
        combine(v, w) returns u and identical(result.at(r, c), some(u))
      } else {
        result.at(r, c) is none
      }
    }
  }

  Table.of_draft(Draft.intersection(@by_row, other.by_row, combine))
}

// Returns a new table with a cell wherever either table has one. Its value is `combine` of this
// table's and the other's, one of which may be none.
//
//     totals = spring.combine_all(autumn, (a, b) => (a else 0) + (b else 0))
pub fn Table.combine_all<R, C, V, W: Copy + Owned, U: Copy + Owned, E>(
  self,
  other: Table<R, C, W>,
  combine: fn(V?, W?) -> U fails E,
) -> Table<R, C, U> fails E {
  claim if fails {
    any r: R, c: C {
      (v, w) = (@at(r, c), other.at(r, c))
      (v is not none or w is not none) and combine(v, w) fails
    }
  }

  claim if succeeds {
    every r: R, c: C {
      (v, w) = (@at(r, c), other.at(r, c))
      if v is none and w is none {
        result.at(r, c) is none
      } else {
        combine(v, w) returns u and identical(result.at(r, c), some(u))
      }
    }
  }

  Table.of_draft(Draft.union(@by_row, other.by_row, @size + other.size, combine))
}

// ## Grids

// A dense copy of a table. `values[i][j]` is for `row_keys[i]` and `column_keys[j]`, and both lists
// of keys are in ascending order.
pub data Grid<R, C, T> { row_keys: List<R>, column_keys: List<C>, values: List<List<T>> }

// Whether it has a line for each row key, with a place for each column key. Any grid that a table
// returns does. A function that's passed one can `require` this, to have its indexing proved.
pub fn Grid.is_aligned(self) -> Bool {
  @values.size == @row_keys.size and @values.all(line => line.size == @column_keys.size)
}

// Returns a dense grid, with none wherever the table has no cell. It takes memory for every pair of
// a row and a column, so narrow a large table with `within` first.
pub fn Table.to_grid(self) -> Grid<R, C, V?> {
  claim result.is_aligned()
  claim @fits(result) and every i, r in result.row_keys {
    every j, c in result.column_keys { identical(result.values[i][j], @at(r, c)) }
  }

  @grid_of(none, value => some(value))
}

// Like `to_grid`, but with `blank` wherever the table has no cell.
pub fn Table.to_grid_filled(self, blank: V) -> Grid<R, C, V> {
  claim result.is_aligned()
  claim @fits(result) and every i, r in result.row_keys {
    every j, c in result.column_keys { identical(result.values[i][j], @at(r, c) else blank) }
  }

  @grid_of(blank, value => value)
}

// ## Reports

// Some of a table's cells, laid out with their totals. `values[i][j]` is for `row_keys[i]` and
// `column_keys[j]`. None stands for a gap, or for a total that has no cells to cover.
pub data Report<R, C, V> {
  row_keys: List<R>,
  column_keys: List<C>,
  values: List<List<V?>>,
  row_totals: List<V?>,     // Each row's cells, combined from left to right.
  column_totals: List<V?>,  // Each column's cells, combined from top to bottom.
  grand_total: V?,          // The row totals, combined from top to bottom.
  not_shown: Size,          // The number of the table's cells that aren't in `values`.
}

// Like a grid's `is_aligned`, but it also has to have a total for each key.
pub fn Report.is_aligned(self) -> Bool {
  @values.size == @row_keys.size
    and @values.all(line => line.size == @column_keys.size)
    and @row_totals.size == @row_keys.size
    and @column_totals.size == @column_keys.size
}

// The keys that a report shows along one axis. That's `:listed(keys)`, in their own order, or
// `:all` of the table's, in ascending order.
pub type Selection<K> = selection.Selection<K>

// Why a report was refused: this key was listed twice.
pub type RepeatedKey<R, C> = row(R) | column(C)

// This is a Text, since a LogLine would quote a key such as "green tea" in a message too.
RepeatedKey<R: Shown, C: Shown> is Shown {
  fn text(self) -> Text {
    match self {
      :row(key) => "the row {key} is listed twice"
      :column(key) => "the column {key} is listed twice"
    }
  }
}

// Returns the cells of the chosen rows and columns, with their totals by `combine`. A listed key
// that the table lacks still gets its line.
//
// If a key is listed twice, it fails with the first entry that repeats an earlier one, looking at
// rows before columns, and never calls `combine`.
//
//     report = sales.report(:all, :listed(["Jan", "Feb", "Mar"]), (a, b) => a + b)
pub fn Table.report<R, C, V, E>(
  self,
  rows: Selection<R>,
  columns: Selection<C>,
  combine: fn(take V, V) -> V fails E,
) -> Report<R, C, V> fails RepeatedKey<R, C> | E {
  spec shown_rows = rows.chosen(@rows())
  spec shown_columns = columns.chosen(@columns())

  claim succeeds
    == (rows.is_distinct()
      and columns.is_distinct()
      and @can_total(shown_rows, shown_columns, combine))
  claim if not rows.is_distinct() { fails RepeatedKey.row(key) and rows.first_repeats(key) }
  claim if rows.is_distinct() and not columns.is_distinct() {
    fails RepeatedKey.column(key) and columns.first_repeats(key)
  }

  claim if succeeds {
    identical(result.row_keys, shown_rows) and identical(result.column_keys, shown_columns)
  }

  claim if succeeds { result.is_aligned() }
  claim if succeeds { @is_shown_in(result) and @has_totals(result, combine) }

  // No cell is shown twice, and each one that isn't shown is counted.
  claim if succeeds {
    are_distinct(result.row_keys) and are_distinct(result.column_keys)
  }

  claim if succeeds {
    result.not_shown == @count_outside(result.row_keys, result.column_keys)
  }

  if rows.first_repeat() is some(key) { fail RepeatedKey<R, C>.row(key) }
  if columns.first_repeat() is some(key) { fail RepeatedKey<R, C>.column(key) }

  row_keys = rows.keys_in(@rows())
  column_keys = columns.keys_in(@columns())
  values = row_keys.map(row => @places_in(row, column_keys))
  prove every j, c in column_keys { identical(column_at(values, j), @down(c, row_keys)) }
  row_totals = values.map(places => line_total(places, combine))
  prove identical(row_totals, @totals_across(row_keys, column_keys, combine))
  proof every_cell_is_counted(@by_row, row_keys, column_keys, values)
  report = Report {
    column_totals: column_totals(values, column_keys.size, combine),
    grand_total: line_total(row_totals, combine),
    not_shown: @size - values.sum(places => places.count(place => place is not none)),
    row_keys,
    column_keys,
    values,
    row_totals,
  }

  // As in `grid_of` (table/grids.stet), this test is what proves the shape to a user's release.
  if not report.is_aligned() { never }
  report
}
