// A plain version of the table, which is one sorted map of all its cells. Unlike the list in
// model.tests, it's quick enough to check tables of thousands of cells.
import rowcol { Cell, Span }
import sorted { SortedMap }

pub type PlainTable<R: Key + Ordered + Copy + Owned, C: Key + Ordered + Copy + Owned> {
  pub values: SortedMap<(R, C), Int>,
}

pub fn PlainTable.of(cells: [(R, C, Int)]) -> PlainTable<R, C> {
  var values = SortedMap<(R, C), Int>.new()
  for (row, column, value) in cells { _ = values.put((row, column), value) }
  PlainTable { values }
}

pub fn PlainTable.gather(records: [(R, C, Int)], combine: fn(Int, Int) -> Int) -> PlainTable<R, C> {
  var values = SortedMap<(R, C), Int>.new()
  for (row, column, value) in records {
    place = (copy row, copy column)
    combined = if values.get(place) is some(so_far) { combine(so_far, value) } else { value }
    _ = values.put(place, combined)
  }

  PlainTable { values }
}

pub fn PlainTable.get(self, row: R, column: C) -> Int? { @values.get((row, column)) }

pub fn PlainTable.cells(self) -> List<Cell<R, C, Int>> {
  @values.iter().map(((row, column), value) => Cell { row, column, value })
}

pub fn PlainTable.transposed(self) -> PlainTable<C, R> {
  PlainTable.of(@cells().map(cell => (cell.column, cell.row, cell.value)))
}

pub fn is_inside<K: Key + Ordered>(key: K, span: Span<K>) -> Bool {
  if span.low is :including(low) and key < low { return false }
  if span.low is :excluding(low) and key <= low { return false }
  if span.high is :including(high) and key > high { return false }
  if span.high is :excluding(high) and key >= high { return false }
  true
}

pub fn PlainTable.within(self, rows: Span<R>, columns: Span<C>) -> PlainTable<R, C> {
  var values = copy @values
  values.retain(((row, column), _) => is_inside(row, rows) and is_inside(column, columns))
  PlainTable { values }
}

pub fn PlainTable.regroup_rows(
  self,
  key_of: fn(R) -> R,
  combine: fn(Int, Int) -> Int,
) -> PlainTable<R, C> {
  var values = SortedMap<(R, C), Int>.new()
  for row in @cells().chunks_by(cell => copy cell.row) {
    key = key_of(row[0].row)
    for Cell { column, value, .. } in row {
      place = (copy key, copy column)
      combined = if values.get(place) is some(so_far) { combine(so_far, value) } else { value }
      _ = values.put(place, combined)
    }
  }

  PlainTable { values }
}

pub fn PlainTable.map(self, f: fn(R, C, Int) -> Int) -> PlainTable<R, C> {
  PlainTable.of(@cells().map(cell => (cell.row, cell.column, f(cell.row, cell.column, cell.value))))
}

// Has a cell wherever either table has one and `combine` gives a value.
pub fn PlainTable.combined(
  self,
  other: PlainTable<R, C>,
  combine: fn(Int?, Int?) -> Int?,
) -> PlainTable<R, C> {
  PlainTable.of((@values.keys() + other.values.keys()).filter_map(((row, column)) => {
    (copy row, copy column, try combine(@get(row, column), other.get(row, column)))
  }))
}
