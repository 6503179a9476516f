// The terms in which proofs describe a loop over a sorted map's entries. Nothing here is compiled.
import sorted { Entry, Iter, has_distinct_keys, index_of }

// The value of `key`, or none.
pub spec fn value_in<K: Key + Ordered, T>(entries: [Entry<K, T>], key: K) -> T? {
  at = index_of(entries, key)
  if at < 0 { none } else { some(entries[at].value) }
}

// The last index in `first..end` that passes a test, or -1.
pub spec fn last_index(first: Int, end: Int, passes: fn(Int) -> Bool) -> Int {
  opaque

  decreases end - first
  claim result == -1 or (first <= result < end and passes(result))
  claim every at in first..end { at <= result or not passes(at) }

  if end <= first { return -1 }
  if passes(end - 1) { end - 1 } else { last_index(first, end - 1, passes) }
}

// Whether `rest` is what's left of `entries` after the first `done`.
pub spec fn has_reached<K: Key + Ordered, T>(
  rest: Iter<K, T>,
  entries: [Entry<K, T>],
  done: Int,
) -> Bool {
  has_distinct_keys(entries)
    and 0 <= done <= entries.size
    and identical(rest.entries(), entries[done..])
}

// Whether `key` belongs to one of the first `done` entries.
pub spec fn is_done<K: Key + Ordered, T>(entries: [Entry<K, T>], done: Int, key: K) -> Bool {
  0 <= index_of(entries, key) < done
}

// Whether `entry` comes straight after the first `done`, and its key isn't among those.
pub spec fn is_next<K: Key + Ordered, T>(
  entries: [Entry<K, T>],
  done: Int,
  entry: Entry<K, T>,
) -> Bool {
  index_of(entries, entry.key) == done and identical(entries[done], entry)
}

// The items of the first `count` lists, in order.
pub spec fn joined<T: Exact>(lists: [[T]], count: Int) -> [T] {
  decreases count

  if 0 < count <= lists.size { joined(lists, count - 1) + lists[count - 1] } else { [] }
}
