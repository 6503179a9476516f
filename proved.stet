// The rules of SPEC.md that span several calls, stated through the calls that a user makes. This
// file is only here for its proofs.
import ./adding { after_adding }
import ./rowcol { RepeatedKey, Report, Selection, Table, last_listed }

type Marks = Table<Text, Int, Int>

pub type Edit = put(Text, Int, Int) | remove(Text, Int) | remove_row(Text) | remove_column(Int)

// What a cell should hold, going just by the last edit that touched it.
spec fn last_stored(start: [(Text, Int, Int)], edits: [Edit], row: Text, column: Int) -> Int? {
  latest = edits.last() else return last_listed(start, row, column)
  match latest {
    :put(r, c, value) if r == row and c == column => value
    :remove(r, c) if r == row and c == column => none
    :remove_row(r) if r == row => none
    :remove_column(c) if c == column => none
    else => last_stored(start, edits[..edits.size - 1], row, column)
  }
}

// After any series of edits, I get back what I last stored.
pub fn after_edits(start: [(Text, Int, Int)], edits: [Edit]) -> Marks {
  claim every row: Text, column: Int {
    result.get(row, column) == last_stored(start, edits, row, column)
  }

  var marks = Marks.of(start)
  for done, step in edits {
    invariant every r: Text, c: Int { marks.at(r, c) == last_stored(start, edits[..done], r, c) }

    match step {
      :put(row, column, value) => _ = marks.put(row, column, value)
      :remove(row, column) => _ = marks.remove(row, column)
      :remove_row(row) => _ = marks.remove_row(row)
      :remove_column(column) => _ = marks.remove_column(column)
    }
  }

  marks
}

pub proof fn rows_and_columns_agree(marks: Marks, row: Text, column: Int) {
  claim marks.get(row, column) == marks.at(row, column)
  claim marks.row(row)?.get(column) == marks.get(row, column)
  claim marks.column(column)?.get(row) == marks.get(row, column)
  claim marks.rows().get(row)?.get(column) == marks.get(row, column)
  claim marks.columns().get(column)?.get(row) == marks.get(row, column)
}

pub fn has_row(marks: Marks, row: Text) -> Bool {
  claim result == any column: Int { marks.at(row, column) is not none }

  marks.row(row) is not none
}

pub fn has_column(marks: Marks, column: Int) -> Bool {
  claim result == any row: Text { marks.at(row, column) is not none }

  marks.column(column) is not none
}

pub fn transposed_twice(marks: Marks) -> Marks {
  claim identical(result, marks)

  marks.transposed().transposed()
}

pub fn are_equal(marks: Marks, other: Marks) -> Bool {
  claim result == every row: Text, column: Int { marks.at(row, column) == other.at(row, column) }

  marks == other
}

// A call that takes a function is only proved for those that are passed to it. Each one below looks
// its answers up, and fails if there's none, so it stands for any function that has no effects.
pub data Refused {}

pub fn regrouped_rows(
  marks: Marks,
  new_keys: Map<Text, Text>,
  answers: Map<(Int, Int), Int>,
) -> Marks fails Refused {
  marks.regroup_rows(
    row => copy new_keys.get(row) else fail Refused {},
    (a, b) => answers.get((a, b)) else fail Refused {},
  )
}

pub fn regrouped_columns(
  marks: Marks,
  new_keys: Map<Int, Int>,
  answers: Map<(Int, Int), Int>,
) -> Marks fails Refused {
  marks.regroup_columns(
    column => new_keys.get(column) else fail Refused {},
    (a, b) => answers.get((a, b)) else fail Refused {},
  )
}

pub fn mapped(marks: Marks, answers: Map<Text, Map<(Int, Int), Int>>) -> Marks fails Refused {
  marks.map((row, column, mark) => answers.get(row)?.get((column, mark)) else fail Refused {})
}

pub fn combined_shared(marks: Marks, other: Marks, answers: Map<(Int, Int), Int>) -> Marks
    fails Refused {
  marks.combine_shared(other, (a, b) => answers.get((a, b)) else fail Refused {})
}

pub fn combined_all(marks: Marks, other: Marks, answers: Map<(Int?, Int?), Int>) -> Marks
    fails Refused {
  marks.combine_all(other, (a, b) => answers.get((a, b)) else fail Refused {})
}

pub fn reported(
  marks: Marks,
  rows: Selection<Text>,
  columns: Selection<Int>,
  answers: Map<(Int, Int), Int>,
) -> Report<Text, Int, Int> fails RepeatedKey<Text, Int> | Refused {
  marks.report(rows, columns, (a, b) => answers.get((a, b)) else fail Refused {})
}

pub fn gathered_and_added(
  records: [(Text, Int, Int)],
  answers: Map<(Int, Int), Int>,
) -> (Marks?, Marks?) {
  built_both_ways(records, (a, b) => answers.get((a, b)) else fail Refused {})
}

// Gathering records gives the table that adding them one by one does, or else both fail.
fn built_both_ways<E>(
  records: [(Text, Int, Int)],
  combine: fn(take Int, Int) -> Int fails E,
) -> (Marks?, Marks?) {
  claim (result.0 is none) == (result.1 is none)
  claim if result is (some(a), some(b)) {
    every row: Text, column: Int { a.get(row, column) == b.get(row, column) }
  }

  gathered: Marks? = some(Marks.gather(records, combine)) catch _ { none }
  added: Marks? = some(added_one_by_one(Marks.new(), records, combine)) catch _ { none }
  (gathered, added)
}

fn added_one_by_one<E>(
  start: Marks,
  records: [(Text, Int, Int)],
  combine: fn(take Int, Int) -> Int fails E,
) -> Marks fails E {
  claim succeeds == start.can_add(records, records.size, combine)
  claim if succeeds {
    every r: Text, c: Int {
      result.at(r, c) == after_adding(start.at(r, c), records, records.size, r, c, combine)
    }
  }

  var marks = copy start
  for done, (row, column, value) in records {
    invariant every r: Text, c: Int {
      marks.at(r, c) == after_adding(start.at(r, c), records, done, r, c, combine)
    }

    marks.add(row, column, value, combine)
  }

  marks
}

pub fn added_at_once_and_singly(
  marks: Marks,
  records: [(Text, Int, Int)],
  answers: Map<(Int, Int), Int>,
) -> (Marks?, Marks?) {
  added_both_ways(marks, records, (a, b) => answers.get((a, b)) else fail Refused {})
}

// Adding a list in one call gives the table that adding it one by one does, or else both fail.
fn added_both_ways<E>(
  marks: Marks,
  records: [(Text, Int, Int)],
  combine: fn(take Int, Int) -> Int fails E,
) -> (Marks?, Marks?) {
  claim (result.0 is none) == (result.1 is none)
  claim if result is (some(a), some(b)) {
    every row: Text, column: Int { a.get(row, column) == b.get(row, column) }
  }

  at_once: Marks? = {
    var table = copy marks
    _ = table.add_all(records, combine)
    some(table)
  } catch _ {
    none
  }

  singly: Marks? = some(added_one_by_one(marks, records, combine)) catch _ { none }
  (at_once, singly)
}
