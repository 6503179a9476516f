// What regrouping means, one result cell at a time. Nothing here is compiled.
import sorted { Entry, SortedMap }
import ./feeding { can_feed, fed }

// What the cell at (key, inner) holds once the first `count` lines have been regrouped. Each line
// is fed in once if `key_of` gives it that key, and otherwise not at all.
pub spec fn after_regrouping<A: Key + Ordered, B: Key + Ordered, V: Copy + Owned, K: Key, E>(
  lines: [Entry<A, SortedMap<B, V>>],
  count: Int,
  key: K,
  inner: B,
  key_of: fn(A) -> K fails E,
  combine: fn(take V, V) -> V fails E,
) -> V? {
  decreases count
  claim if count <= lines.size {
    every i in 0..count {
      is_held = lines[i].value.value_of(inner) is not none
      if is_held and key_of(lines[i].key) returns new_key and new_key == key { result is not none }
    }
  }

  if not (0 < count <= lines.size) { return none }
  so_far = after_regrouping(lines, count - 1, key, inner, key_of, combine)
  line = lines[count - 1]
  if key_of(line.key) returns new_key and new_key == key {
    return fed(so_far, line.value.value_of(inner), combine)
  }

  so_far
}

// Whether each of the first `count` lines gets a key, and each of its cells can be fed in there.
// `after_regrouping` leaves out any that can't.
pub spec fn can_regroup<A: Key + Ordered, B: Key + Ordered, V: Copy + Owned, K: Key, E>(
  lines: [Entry<A, SortedMap<B, V>>],
  count: Int,
  key_of: fn(A) -> K fails E,
  combine: fn(take V, V) -> V fails E,
) -> Bool {
  opaque
  every at in 0..min(count, lines.size) {
    key_of(lines[at].key) returns key and every inner: B {
      so_far = after_regrouping(lines, at, key, inner, key_of, combine)
      can_feed(so_far, lines[at].value.value_of(inner), combine)
    }
  }
}
