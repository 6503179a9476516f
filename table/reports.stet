// What a report has to show and total, and how one of its lines is looked up.
part of rowcol

// What a row has in each of `columns`, from left to right.
pub spec fn Table.across(self, row: R, columns: [C]) -> [V?] {
  columns.map(column => @at(row, column))
}

// What a column has in each of `rows`, from top to bottom.
pub spec fn Table.down(self, column: C, rows: [R]) -> [V?] { rows.map(row => @at(row, column)) }

// The total of each of `rows`, over `columns`.
pub spec fn Table.totals_across<R, C, V, E>(
  self,
  rows: [R],
  columns: [C],
  combine: fn(take V, V) -> V fails E,
) -> [V?] {
  rows.map(row => folded(@across(row, columns), columns.size, combine))
}

// Whether `combine` returns each time that a report on these keys has to call it.
pub spec fn Table.can_total<R, C, V, E>(
  self,
  rows: [R],
  columns: [C],
  combine: fn(take V, V) -> V fails E,
) -> Bool {
  (every row in rows { can_fold(@across(row, columns), columns.size, combine) })
    and (every column in columns { can_fold(@down(column, rows), rows.size, combine) })
    and can_fold(@totals_across(rows, columns, combine), rows.size, combine)
}

// Whether a report has a place for each pair of its keys, with what the table has there.
pub spec fn Table.is_shown_in(self, report: Report<R, C, V>) -> Bool {
  report.values.size == report.row_keys.size and every i, row in report.row_keys {
    identical(report.values[i], @across(row, report.column_keys))
  }
}

// Whether each of a report's totals is of just the cells that it shows in that line.
pub spec fn Table.has_totals<R, C, V, E>(
  self,
  report: Report<R, C, V>,
  combine: fn(take V, V) -> V fails E,
) -> Bool {
  (rows, columns) = (report.row_keys, report.column_keys)
  identical(report.row_totals, @totals_across(rows, columns, combine))
    and report.column_totals.size == columns.size
    and (every j, column in columns {
      identical(report.column_totals[j], folded(@down(column, rows), rows.size, combine))
    })
    and identical(report.grand_total, folded(report.row_totals, rows.size, combine))
}

// The number of cells whose row isn't in `rows`, or whose column isn't in `columns`.
pub spec fn Table.count_outside(self, rows: [R], columns: [C]) -> Int {
  @rows().entries().sum(row => outside_count(row, rows, columns))
}

// Returns what a row has in each of `columns`. It looks each one up, since the row may be far
// longer.
fn Table.places_in(self, row: R, columns: [C]) -> List<V?> {
  claim identical(result, @across(row, columns))

  values = @row(row) else return List<V?>.filled(columns.size, none)
  columns.map(column => copy values.get(column))
}
