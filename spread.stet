// Lays out one sparse row as a dense one.
import sorted { SortedMap }
import ./lists { ascend }
import ./walks { has_reached, is_done }

// Whether `keys` ascend, and include all of the line's.
pub spec fn is_covered<K: Key + Ordered, V>(line: SortedMap<K, V>, keys: [K]) -> Bool {
  line.is_valid() and ascend(keys) and every cell in line.entries() { keys.has(cell.key) }
}

// Returns an item for each of `keys`. It searches once for each cell, and not for each blank, since
// there may be far more of those.
internal fn spread<K: Key + Ordered, V, T: Copy + Owned>(
  line: SortedMap<K, V>,
  keys: [K],
  blank: T,
  convert: fn(V) -> T,
) -> List<T> {
  proved require is_covered(line, keys)
  claim result.size == keys.size
  claim every j, key in keys {
    identical(result[j], if line.value_of(key) is some(v) { convert(v) } else { blank })
  }

  var dense = List.filled(keys.size, blank)
  for done, cell in line.iter() {
    invariant has_reached(_rest, line.entries(), done)
    invariant every j, key in keys {
      is_placed = is_done(line.entries(), done, key)
      identical(
        dense[j],
        if is_placed and line.value_of(key) is some(v) { convert(v) } else { blank },
      )
    }

    at = keys.partition_point(key => key < cell.key)
    dense[at] = convert(cell.value)
  }

  dense
}
