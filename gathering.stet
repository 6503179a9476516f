// Combines the records that have the same keys, in list order and on one thread.
import ./buckets { Buckets, prefetch_distance }
import ./index { Position, tag_at }
import ./numbering { Numbered, Numbering, as_rank, ascend, is_rank, rank_of }
import ./regrouping { can_feed, fed }

// What the cell at (row, column) holds once the first `count` records have been added. Each is fed
// in once if it has those keys, and otherwise not at all.
pub spec fn accumulated<R: Key, C: Key, V: Copy + Owned, E>(
  records: [(R, C, V)],
  count: Int,
  row: R,
  column: C,
  combine: fn(take V, V) -> V fails E,
) -> V? {
  decreases count
  claim if count <= records.size {
    (result is not none) == any at in 0..count { records[at].0 == row and records[at].1 == column }
  }

  if not (0 < count <= records.size) { return none }
  so_far = accumulated(records, count - 1, row, column, combine)
  record = records[count - 1]
  if record.0 == row and record.1 == column { fed(so_far, some(record.2), combine) } else { so_far }
}

// Whether each of the first `count` records can be fed into its cell. `accumulated` leaves out any
// that can't.
pub spec fn can_accumulate<R: Key, C: Key, V: Copy + Owned, E>(
  records: [(R, C, V)],
  count: Int,
  combine: fn(take V, V) -> V fails E,
) -> Bool {
  opaque
  every at in 0..min(count, records.size) {
    so_far = accumulated(records, at, records[at].0, records[at].1, combine)
    can_feed(so_far, some(records[at].2), combine)
  }
}

// The cells so far, with the ranks of their keys. `positions` finds a cell in the three lists.
type Tally<V: Copy + Owned> {
  rows: List<u32>,
  columns: List<u32>,
  values: List<V>,
  positions: Buckets<Size>,
}

// Feeds a value into the cell that has these ranks.
inline fn Tally.feed<V, E>(
  edit self,
  row: Position,
  column: Position,
  value: V,
  combine: fn(take V, V) -> V fails E,
) fails E {
  tag = tag_at(row, column, false)
  if @positions.get(tag) is some(at) {
    // The result so far is moved out, since copying one that grows would take quadratic time.
    so_far = replace(edit @values[at], value)
    @values[at] = combine(so_far, value)
  } else {
    @positions.put(tag, @values.size)
    @rows.push(u32(row))
    @columns.push(u32(column))
    @values.push(value)
  }
}

// Returns one cell for each pair of keys that `records` has.
pub fn tallied<R: Key + Ordered + Copy + Owned, C: Key + Ordered + Copy + Owned, V: Copy + Owned, E>(
  records: [(R, C, V)],
  combine: fn(take V, V) -> V fails E,
) -> Numbered<R, C, V> fails E {
  claim succeeds == can_accumulate(records, records.size, combine)
  claim if succeeds {
    result.is_valid() and every r: R, c: C {
      identical(result.at(r, c), accumulated(records, records.size, r, c, combine))
    }
  }

  rows = Numbering<R>.of(records, record => record.0)
  columns = Numbering<C>.of(records, record => record.1)

  // If there are only a few keys, the hash table is small enough to stay in the processor's cache.
  place_count = u64(as_rank(rows.keys.size)) * as_rank(columns.keys.size)
  positions = Buckets<Size>.new(Int(min(place_count, u64(records.size))))
  var tally = Tally<V> { rows: [], columns: [], values: [], positions }
  for done, record in records {
    later = done + prefetch_distance
    if later < records.size {
      tally.positions.prefetch(tag_at(rows.ranks[later], columns.ranks[later], false))
    }

    tally.feed(rows.ranks[done], columns.ranks[done], record.2, combine)
  }

  Numbered {
    outer: Numbering { keys: rows.keys, ranks: tally.rows },
    inner: Numbering { keys: columns.keys, ranks: tally.columns },
    values: tally.values,
  }
}
