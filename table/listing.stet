// What it means for `cells()` to list each cell once, in order, and how it lists one row.
part of rowcol

// Whether cells are ordered by row and then by column, so that none is there twice.
pub spec fn are_in_order<R: Key + Ordered, C: Key + Ordered, V>(cells: [Cell<R, C, V>]) -> Bool {
  opaque
  every j in 0..cells.size {
    every i in 0..j {
      cells[i].row < cells[j].row
        or (cells[i].row == cells[j].row and cells[i].column < cells[j].column)
    }
  }
}

// Whether one of `cells` has these keys.
pub spec fn is_listed<R: Key, C: Key, V>(cells: [Cell<R, C, V>], row: R, column: C) -> Bool {
  opaque
  any cell in cells { cell.row == row and cell.column == column }
}

// Appends one row's cells to those of the rows before it.
inline fn push_cells<R: Key + Ordered + Copy + Owned, C: Key + Ordered + Copy + Owned, V: Copy + Owned>(
  edit cells: List<Cell<R, C, V>>,
  row: R,
  values: SortedMap<C, V>,
) {
  spec entries = values.entries()
  spec start = old cells.size

  proved require values.is_valid(), are_in_order(cells), every cell in cells { cell.row < row }
  claim cells.size == start + values.size and are_in_order(cells)
  claim every cell in cells { cell.row <= row }
  claim every at, cell in cells {
    if at < start {
      identical(cell, (old cells)[at])
    } else {
      cell.row == row and identical(values.value_of(cell.column), some(cell.value))
    }
  }

  claim every r: R, c: C {
    if is_listed(old cells, r, c) or (r == row and values.value_of(c) is not none) {
      is_listed(cells, r, c)
    }
  }

  for done, entry in values.iter() {
    invariant has_reached(_rest, entries, done), cells.size == start + done, are_in_order(cells)
    invariant every at, cell in cells {
      if at < start {
        identical(cell, (old cells)[at])
      } else {
        cell.row == row
          and cell.column == entries[at - start].key
          and identical(cell.value, entries[at - start].value)
      }
    }

    invariant every r: R, c: C {
      if is_listed(old cells, r, c) or (r == row and is_done(entries, done, c)) {
        is_listed(cells, r, c)
      }
    }

    prove is_next(entries, done, entry)
    cells.push(Cell { row, column: entry.key, value: entry.value })
  }
}
