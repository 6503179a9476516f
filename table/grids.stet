// Lays a table out as a grid.
part of rowcol

import ../lists { ascend }
import ../spread { is_covered, spread }

// Whether a grid has the table's rows and columns, in order, and a place for each pair of them.
pub spec fn Table.fits<R, C, V, T>(self, grid: Grid<R, C, T>) -> Bool {
  identical(grid.row_keys, @rows().entries().map(row => row.key))
    and identical(grid.column_keys, @columns().entries().map(column => column.key))
    and grid.values.size == grid.row_keys.size
    and every row in grid.values { row.size == grid.column_keys.size }
}

fn Table.grid_of<R, C, V, T: Copy + Owned>(self, blank: T, convert: fn(V) -> T) -> Grid<R, C, T> {
  claim result.is_aligned()
  claim @fits(result) and every i, r in result.row_keys {
    every j, c in result.column_keys {
      identical(result.values[i][j], if @at(r, c) is some(v) { convert(v) } else { blank })
    }
  }

  column_keys = @columns().keys()
  spec rows = @rows().entries()
  var values = List<List<T>>()
  for done, row in @rows().iter() {
    invariant has_reached(_rest, rows, done) and values.size == done
    invariant every i, dense in values {
      every j, c in column_keys {
        identical(dense[j], if rows[i].value.value_of(c) is some(v) { convert(v) } else { blank })
      }
    }

    prove is_next(rows, done, row)
    proof @columns_cover(done, column_keys)
    values.push(spread(row.value, column_keys, blank, convert))
  }

  grid = Grid { row_keys: @rows().keys(), column_keys, values }

  // With this test, a user's release proves the shape at once for any types, without running the
  // package's other proofs. A `where` on Grid would stop users from editing one a field at a time.
  if not grid.is_aligned() { never }
  grid
}

// Each of a row's cells has its column among the table's, which are in order.
proof fn Table.columns_cover(self, at: Int, keys: [C]) {
  require 0 <= at < @by_row.by_key.entries().size
  require identical(keys, @by_column.by_key.entries().map(column => column.key))

  claim is_covered(@by_row.by_key.entries()[at].value, keys)

  row = @by_row.by_key.entries()[at]
  @by_column.by_key.is_ascending_when_valid()
  prove ascend(keys)

  // The two axes agree, so each of the row's cells is in a column too.
  prove every cell in row.value.entries() { @by_column.at(cell.key, row.key) is not none }
}
