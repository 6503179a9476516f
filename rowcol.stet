// A sparse table, whose cells are addressed by a row key and a column key.

pub module

import ./lines { Lines }

// A table with row keys R, column keys C and values V.
//
// Each cell is kept twice, in its row and in its column, so that a column is as quick to read as a
// row. To keep just one copy of a large value, store it as a Frozen.
pub type Table<R: Key + Ordered + Copy + Owned, C: Key + Ordered + Copy + Owned, V: Copy + Owned> {
  by_row: Lines<R, C, V>,
  by_column: Lines<C, R, V>,
  pub readonly size: Size,  // The number of cells.
}

// Returns a table with no cells.
pub fn Table.new() -> Table<R, C, V> {
  Table { by_row: Lines.new(), by_column: Lines.new(), size: 0 }
}

// Returns a table with the given (row, column, value) cells. If two have the same keys, the later
// one is kept.
pub fn Table.of(cells: [(R, C, V)]) -> Table<R, C, V> {
  var table = Table<R, C, V>.new()
  for (row, column, value) in cells { _ = table.put(row, column, value) }
  table
}

pub fn Table.is_empty(self) -> Bool { @size == 0 }

// Returns a cell's value, or none if there's no such cell.
pub fn Table.get(self, row: R, column: C) -> read V? {
  from self

  @by_row.get(row, column)
}

pub fn Table.has(self, row: R, column: C) -> Bool { @get(row, column) is not none }

// Stores a value. Returns the one that it replaces, or none if the cell is new.
pub fn Table.put(edit self, row: R, column: C, take value: V) -> V? {
  _ = @by_column.put(column, row, value)
  replaced = @by_row.put(row, column, value)
  if replaced is none { @size += 1 }
  replaced
}

// Removes a cell and returns its value, or returns none if there's no such cell.
pub fn Table.remove(edit self, row: R, column: C) -> V? {
  removed = try @by_row.remove(row, column)
  _ = @by_column.remove(column, row)
  @size -= 1
  removed
}
