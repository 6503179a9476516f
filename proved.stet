// The rules of SPEC.md that span several calls, stated through the calls that a user makes. This
// file is only here for its proofs.
import ./rowcol { Table }

type Marks = Table<Text, Int, Int>

pub type Edit = put(Text, Int, Int) | remove(Text, Int) | remove_row(Text) | remove_column(Int)

// No series of edits leaves a table's rows, columns and size at odds.
pub fn after_edits(start: [(Text, Int, Int)], edits: [Edit]) -> Marks {
  claim result.is_valid()

  var marks = Marks.of(start)
  for step in edits {
    match step {
      :put(row, column, value) => _ = marks.put(row, column, value)
      :remove(row, column) => _ = marks.remove(row, column)
      :remove_row(row) => _ = marks.remove_row(row)
      :remove_column(column) => _ = marks.remove_column(column)
    }
  }

  marks
}

pub proof fn rows_and_columns_agree(marks: Marks, row: Text, column: Int) {
  claim marks.row(row)?.get(column) == marks.at(row, column)
  claim marks.column(column)?.get(row) == marks.at(row, column)
  claim marks.rows().get(row)?.get(column) == marks.at(row, column)
  claim marks.columns().get(column)?.get(row) == marks.at(row, column)
}

pub fn has_row(marks: Marks, row: Text) -> Bool {
  claim result == any column: Int { marks.at(row, column) is not none }

  marks.row(row) is not none
}

pub fn has_column(marks: Marks, column: Int) -> Bool {
  claim result == any row: Text { marks.at(row, column) is not none }

  marks.column(column) is not none
}

pub fn transposed_twice(marks: Marks) -> Marks {
  claim identical(result, marks)

  marks.transposed().transposed()
}
