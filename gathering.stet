// Combines the records that have the same keys, in list order and on one thread.
import ./adding { after_adding, can_gather }
import ./feeding { combine_into }
import ./numbering { Numbered, Numbering }
import ./repeats { earlier_records, is_link }

// Returns one cell for each pair of keys that `records` has.
pub fn gathered<R: Key + Ordered + Copy + Owned, C: Key + Ordered + Copy + Owned, V: Copy + Owned, E>(
  records: [(R, C, V)],
  combine: fn(take V, V) -> V fails E,
) -> Numbered<R, C, V> fails E {
  claim succeeds == can_gather(records, records.size, combine)
  claim if succeeds {
    result.is_valid() and every r: R, c: C {
      identical(result.at(r, c), after_adding(none, records, records.size, r, c, combine))
    }
  }

  rows = Numbering<R>.of(records, record => record.0)
  columns = Numbering<C>.of(records, record => record.1)

  // Each record's entry is replaced by its cell's position, once it has been fed in.
  var links = earlier_records(rows, columns)
  var row_ranks = List<u32>(), column_ranks = List<u32>(), values = List<V>()
  for done, record in records {
    invariant links.size == records.size,
      row_ranks.size == values.size,
      column_ranks.size == values.size
    invariant every at in done..links.size { is_link(rows.ranks, columns.ranks, at, links[at]) }
    invariant every at in 0..done {
      0 <= links[at] < values.size
        and row_ranks[links[at]] == rows.ranks[at]
        and column_ranks[links[at]] == columns.ranks[at]
    }

    // No two cells have the same keys.
    invariant every j in 0..values.size {
      every i in 0..j {
        row_ranks[i] != row_ranks[j] or column_ranks[i] != column_ranks[j]
      }
    }

    invariant every at, value in values {
      row_ranks[at] < rows.keys.size
        and column_ranks[at] < columns.keys.size
        and identical(
          some(value),
          after_adding(
            none,
            records,
            done,
            rows.keys[row_ranks[at]],
            columns.keys[column_ranks[at]],
            combine,
          ),
        )
    }

    invariant can_gather(records, done, combine)

    if links[done] < 0 {
      prove after_adding(none, records, done, record.0, record.1, combine) is none
      links[done] = values.size
      row_ranks.push(rows.ranks[done])
      column_ranks.push(columns.ranks[done])
      values.push(record.2)
    } else {
      at = links[links[done]]
      links[done] = at
      combine_into(edit values[at], record.2, combine)
    }
  }

  Numbered {
    outer: Numbering { keys: rows.keys, ranks: row_ranks },
    inner: Numbering { keys: columns.keys, ranks: column_ranks },
    values,
  }
}
