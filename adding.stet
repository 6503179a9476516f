// What adding a list of records means, one cell at a time. Gathering is adding to an empty table.
// Nothing here is compiled.
import ./feeding { can_feed, fed }

// What the cell at (row, column) holds once the first `count` records have been added, if it held
// `stored` before. Each is fed in once if it has those keys, and otherwise not at all.
pub spec fn after_adding<R: Key, C: Key, V: Copy + Owned, E>(
  stored: V?,
  records: [(R, C, V)],
  count: Int,
  row: R,
  column: C,
  combine: fn(take V, V) -> V fails E,
) -> V? {
  decreases count
  claim if stored is not none { result is not none }
  claim if count <= records.size {
    every at in 0..count {
      if records[at].0 == row and records[at].1 == column { result is not none }
    }
  }

  claim identical(result, stored)
    or any at in 0..min(count, records.size) { records[at].0 == row and records[at].1 == column }

  if not (0 < count <= records.size) { return stored }
  so_far = after_adding(stored, records, count - 1, row, column, combine)
  record = records[count - 1]
  if record.0 == row and record.1 == column { fed(so_far, some(record.2), combine) } else { so_far }
}

// Whether each of the first `count` records can be fed into its cell, after what `stored_at` gives
// for that cell. `after_adding` leaves out any that can't.
pub spec fn can_add_to<R: Key, C: Key, V: Copy + Owned, E>(
  stored_at: fn(R, C) -> V?,
  records: [(R, C, V)],
  count: Int,
  combine: fn(take V, V) -> V fails E,
) -> Bool {
  opaque
  every at in 0..min(count, records.size) {
    (row, column, value) = records[at]
    so_far = after_adding(stored_at(row, column), records, at, row, column, combine)
    can_feed(so_far, some(value), combine)
  }
}

// Whether the first `count` records can be added where nothing is stored.
pub spec fn can_gather<R: Key, C: Key, V: Copy + Owned, E>(
  records: [(R, C, V)],
  count: Int,
  combine: fn(take V, V) -> V fails E,
) -> Bool {
  can_add_to<R, C, V, E>((_, _) => none, records, count, combine)
}
