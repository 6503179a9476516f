// The terms in which proofs describe a loop over a sorted map's entries. Nothing here is compiled.
import sorted { Entry, Iter, has_distinct_keys, index_of }

// The value of `key`, or none.
pub spec fn value_in<K: Key + Ordered, T>(entries: [Entry<K, T>], key: K) -> T? {
  at = index_of(entries, key)
  if at < 0 { none } else { some(entries[at].value) }
}

// Whether `rest` is what's left of `entries` after the first `done`.
pub spec fn has_reached<K: Key + Ordered, T>(
  rest: Iter<K, T>,
  entries: [Entry<K, T>],
  done: Int,
) -> Bool {
  has_distinct_keys(entries)
    and 0 <= done <= entries.size
    and identical(rest.entries(), entries[done..])
}

// Whether `key` belongs to one of the first `done` entries.
pub spec fn is_done<K: Key + Ordered, T>(entries: [Entry<K, T>], done: Int, key: K) -> Bool {
  0 <= index_of(entries, key) < done
}

// Whether `entry` comes straight after the first `done`, and its key isn't among those.
pub spec fn is_next<K: Key + Ordered, T>(
  entries: [Entry<K, T>],
  done: Int,
  entry: Entry<K, T>,
) -> Bool {
  index_of(entries, entry.key) == done and identical(entries[done], entry)
}

// 1 if an entry has this key, and otherwise 0.
pub spec fn count_in<K: Key + Ordered, T>(entries: [Entry<K, T>], key: K) -> Int {
  if index_of(entries, key) < 0 { 0 } else { 1 }
}

// If the first `count` of `all` have just the first `found` of the keys of `part`, counting them
// finds that many.
pub proof fn keys_are_counted<K: Key + Ordered, T, U>(
  part: [Entry<K, T>],
  found: Int,
  all: [Entry<K, U>],
  count: Int,
) {
  require has_distinct_keys(part),
    has_distinct_keys(all),
    0 <= found <= part.size,
    0 <= count <= all.size
  require every at, entry in part {
    index_of(all, entry.key) >= 0 and is_done(all, count, entry.key) == (at < found)
  }

  decreases count

  claim all[..count].sum(entry => count_in(part, entry.key)) == found

  if found > 0 { prove is_done(all, count, part[found - 1].key) }
  if count == 0 { return }
  last = index_of(part, all[count - 1].key)
  prove last < 0 or last == found - 1
  keys_are_counted(part, found - count_in(part, all[count - 1].key), all, count - 1)
}
