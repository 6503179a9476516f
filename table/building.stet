// Makes a whole table at once, for `of`, `gather` and each call that returns a new table.
part of rowcol

import parallel
import ../arranging { arranged }

// The value of the last of `cells` that has these keys, or none.
pub spec fn last_listed<R: Key, C: Key, V>(cells: [(R, C, V)], row: R, column: C) -> V? {
  found = cells.find_last_where(cell => cell.0 == row and cell.1 == column)
  if found is some(at) { some(cells[at].2) } else { none }
}

// Fewer cells than this are quicker to put in one at a time.
const min_numbered_cells = 32

// The draft's outer keys become the rows, so a caller that drafts columns has to transpose it.
fn Table.of_draft(take draft: Draft<R, C, V>) -> Table<R, C, V> {
  proved require draft.is_whole()
  claim every r: R, c: C { identical(result.at(r, c), draft.at(r, c)) }

  if draft.values.size >= min_numbered_cells { return Table.of_numbered(draft.numbered()) }

  spec whole = draft
  Draft { outer, inner, values } = take draft
  var table = Table<R, C, V>.new()
  for at, value in take values {
    invariant every r: R, c: C { identical(table.at(r, c), whole.among_first(at, r, c)) }

    _ = table.put(outer.keys[outer.ranks[at]], inner[at], value)
  }

  table
}

// As in `of_draft`, the outer keys become the rows.
fn Table.of_numbered(take cells: Numbered<R, C, V>) -> Table<R, C, V> {
  proved require cells.is_valid()
  claim every r: R, c: C { identical(result.at(r, c), cells.at(r, c)) }

  Numbered { outer, inner, values } = take cells
  Table.arranged(outer, inner, values, value => value)
}

// Like `arranged`, but a large table gets an index too.
fn Table.indexed<R, C, V, T>(
  take rows: Numbering<R>,
  take columns: Numbering<C>,
  cells: [T],
  value_of: pure fn(T) -> read V,
) -> Table<R, C, V> {
  proved require rows.is_valid(cells.size), columns.is_valid(cells.size)
  claim every r: R, c: C {
    identical(result.at(r, c), value_at<T, V>(cells, value_of, last_cell(rows, columns, r, c)))
  }

  if not is_worth_indexing(cells.size) { return Table.arranged(rows, columns, cells, value_of) }

  var (index, table) = parallel.both_complete(
    () => Index<R, C, V>.of(rows, columns, cells, value_of),
    () => Table<R, C, V>.arranged(rows, columns, cells, value_of),
  )

  // The index has too much room if most of the cells were repeats.
  table.index = index
  table.trim_index()
  table
}

fn Table.arranged<R, C, V, T>(
  take rows: Numbering<R>,
  take columns: Numbering<C>,
  cells: [T],
  value_of: pure fn(T) -> read V,
) -> Table<R, C, V> {
  proved require rows.is_valid(cells.size), columns.is_valid(cells.size)
  claim result.index is none
  claim every r: R, c: C {
    identical(result.at(r, c), value_at<T, V>(cells, value_of, last_cell(rows, columns, r, c)))
  }

  row_lines = arranged<R, C, V, T>(rows, columns, cells, value_of)
  column_lines = arranged<C, R, V, T>(columns, rows, cells, value_of)
  by_row = Lines.of(rows.keys, row_lines)
  by_column = Lines.of(columns.keys, column_lines)
  prove every r: R, c: C {
    identical(
      by_row.at(r, c),
      value_at<T, V>(cells, value_of, last_cell(old rows, old columns, r, c)),
    )
  }

  prove every r: R, c: C {
    identical(
      by_column.at(c, r),
      value_at<T, V>(cells, value_of, last_cell(old columns, old rows, c, r)),
    )
  }

  prove every r: R, c: C {
    last_cell(old rows, old columns, r, c) == last_cell(old columns, old rows, c, r)
  }

  proof by_row.totals_agree(by_column)
  Table { size: by_row.cell_count(), by_row, by_column }
}
