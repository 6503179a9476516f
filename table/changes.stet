// Works out what `add_all` has to store, before it stores anything.
part of rowcol

// Whether each of the first `count` records can be fed into its cell, after what's stored there.
pub spec fn Table.can_add<R, C, V, E>(
  self,
  records: [(R, C, V)],
  count: Int,
  combine: fn(take V, V) -> V fails E,
) -> Bool {
  can_add_to<R, C, V, E>((row, column) => @at(row, column), records, count, combine)
}

// Returns what each cell that `records` names would hold once they had all been added.
fn Table.changes_from<R, C, V, E>(
  self,
  records: [(R, C, V)],
  combine: fn(take V, V) -> V fails E,
) -> Map<(R, C), V> fails E {
  claim succeeds == @can_add(records, records.size, combine)
  claim if succeeds {
    every r: R, c: C {
      identical(
        result.get((r, c)) else @at(r, c),
        after_adding(@at(r, c), records, records.size, r, c, combine),
      )
    }
  }

  var changes = Map<(R, C), V>()
  for done, (row, column, value) in records {
    invariant @can_add(records, done, combine)
    invariant every r: R, c: C {
      identical(
        changes.get((r, c)) else @at(r, c),
        after_adding(@at(r, c), records, done, r, c, combine),
      )
    }

    keys: (R, C) = (row, column)
    if edit changes.get(keys) is some(cell) {
      combine_into(edit cell, value, combine)
    } else if @get(row, column) is some(stored) {
      changes.put(keys, combine(stored, value))
    } else {
      changes.put(keys, value)
    }
  }

  changes
}
