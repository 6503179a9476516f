// What a table's rows, columns and index hold, and when the index is replaced.
part of rowcol

// The rows, the columns and any index have the same cells, and `size` counts them. That's true of
// every table, by the claim on its type.
pub spec fn Table.is_valid(self) -> Bool {
  @size == @by_row.total()
    and @size == @by_column.total()
    and every r: R, c: C { identical(@by_row.at(r, c), @by_column.at(c, r)) }
    and if @index is some(index) {
      every r: R, c: C { identical(index.at(r, c), @by_row.at(r, c)) }
    }
}

// The value of a cell, as `get` returns it.
pub spec fn Table.at(self, row: R, column: C) -> V? { @by_row.at(row, column) }

// Whether `values` has just the cells of `row`, and is none exactly when there aren't any.
pub spec fn Table.is_row(self, row: R, values: SortedMap<C, V>?) -> Bool {
  if values is some(found) {
    found.is_valid()
      and (any c: C { @at(row, c) is not none })
      and every c: C { identical(found.value_of(c), @at(row, c)) }
  } else {
    every c: C { @at(row, c) is none }
  }
}

// Whether `values` has just the cells of `column`, and is none exactly when there aren't any.
pub spec fn Table.is_column(self, column: C, values: SortedMap<R, V>?) -> Bool {
  if values is some(found) {
    found.is_valid()
      and (any r: R { @at(r, column) is not none })
      and every r: R { identical(found.value_of(r), @at(r, column)) }
  } else {
    every r: R { @at(r, column) is none }
  }
}

// Replaces the index if the table has shrunk far below it.
fn Table.trim_index(edit self) {
  if @index is some(index) and index.is_wasteful(@size) { @reindex() }
}

fn Table.reindex(edit self) {
  @index = none
  if not is_worth_indexing(@size) { return }
  cells = @by_row.entries(@size)
  columns = Numbering<C>.of(cells, cell => cell.key)
  rows = @by_row.numbering()
  index = Index<R, C, V>.of(rows, columns, cells, cell => cell.value)
  prove every r: R, c: C { identical(index.at(r, c), @by_row.at(r, c)) } by {
    @by_row.listing_has_cell(cells, rows, columns, r, c)
  }

  @index = index
}
