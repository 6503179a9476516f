// What regrouping means, one result cell at a time. Nothing here is compiled.
import sorted { Entry, SortedMap }

// What a cell holds once `value`, if there is one, has been fed into it.
pub spec fn fed<V: Copy + Owned, E>(
  so_far: V?,
  value: V?,
  combine: fn(take V, V) -> V fails E,
) -> V? {
  if so_far is none { return value }
  if so_far is some(a) and value is some(b) and combine(a, b) returns combined {
    return some(combined)
  }

  so_far
}

// What the cell at (key, inner) holds once the first `count` lines have been regrouped. Each line
// is fed in once if `key_of` gives it that key, and otherwise not at all.
pub spec fn gathered<A: Key + Ordered, B: Key + Ordered, V: Copy + Owned, K: Key, E>(
  lines: [Entry<A, SortedMap<B, V>>],
  count: Int,
  key: K,
  inner: B,
  key_of: fn(A) -> K fails E,
  combine: fn(take V, V) -> V fails E,
) -> V? {
  decreases count
  claim if count <= lines.size {
    every i in 0..count {
      is_held = lines[i].value.value_of(inner) is not none
      if is_held and key_of(lines[i].key) returns new_key and new_key == key { result is not none }
    }
  }

  if not (0 < count <= lines.size) { return none }
  so_far = gathered(lines, count - 1, key, inner, key_of, combine)
  line = lines[count - 1]
  if key_of(line.key) returns new_key and new_key == key {
    return fed(so_far, line.value.value_of(inner), combine)
  }

  so_far
}

// Whether `combine` returns, if feeding `value` into a cell has to call it.
pub spec fn can_feed<V: Copy + Owned, E>(
  so_far: V?,
  value: V?,
  combine: fn(take V, V) -> V fails E,
) -> Bool {
  if so_far is some(a) and value is some(b) { combine(a, b) returns _ }
}

// Whether each of the first `count` lines gets a key, and each of its cells can be fed in there.
// `gathered` leaves out any that can't.
pub spec fn can_gather<A: Key + Ordered, B: Key + Ordered, V: Copy + Owned, K: Key, E>(
  lines: [Entry<A, SortedMap<B, V>>],
  count: Int,
  key_of: fn(A) -> K fails E,
  combine: fn(take V, V) -> V fails E,
) -> Bool {
  opaque
  every at in 0..min(count, lines.size) {
    key_of(lines[at].key) returns key and every inner: B {
      so_far = gathered(lines, at, key, inner, key_of, combine)
      can_feed(so_far, lines[at].value.value_of(inner), combine)
    }
  }
}
