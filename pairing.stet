// Finds the entries of two sorted maps that have the same key.
import sorted { Entry, Iter, SortedMap }
import ./walks { has_reached, is_done, is_next, value_in }

// A key that two maps share, and its value in each.
pub data Match<K, V, W> { key: read K, ours: read V, theirs: read W }

// Whether each match is true of the two maps, and their keys ascend.
pub spec fn are_matches<K: Key + Ordered, V, W>(
  found: [Match<K, V, W>],
  ours: SortedMap<K, V>,
  theirs: SortedMap<K, W>,
) -> Bool {
  (every each in found {
    ours.value_of(each.key) is some(v)
      and identical(v, each.ours)
      and theirs.value_of(each.key) is some(w)
      and identical(w, each.theirs)
  })
    and every j in 0..found.size {
      every i in 0..j { found[i].key < found[j].key }
    }
}

// Whether one of the first `count` matches has this key.
pub spec fn is_found<K: Key + Ordered, V, W>(found: [Match<K, V, W>], count: Int, key: K) -> Bool {
  any at in 0..min(count, found.size) { found[at].key == key }
}

// Whether `found` has just the matches among the first `done` entries, which are one of the maps'.
spec fn has_matched<K: Key + Ordered, V, W, T>(
  found: [Match<K, V, W>],
  ours: SortedMap<K, V>,
  theirs: SortedMap<K, W>,
  entries: [Entry<K, T>],
  done: Int,
) -> Bool {
  are_matches(found, ours, theirs)
    and (if 0 <= done < entries.size {
      every each in found { each.key < entries[done].key }
    })
    and every key: K {
      is_shared = ours.value_of(key) is not none and theirs.value_of(key) is not none
      if is_shared and is_done(entries, done, key) { is_found(found, found.size, key) }
    }
}

// A search costs about as much as passing this many entries.
const entries_per_search = 8

// Returns the shared keys in ascending order. Its time depends mostly on the smaller map.
internal fn matches<K: Key + Ordered, V, W>(
  ours: SortedMap<K, V>,
  theirs: SortedMap<K, W>,
) -> List<Match<K, V, W>> {
  proved require ours.is_valid(), theirs.is_valid()
  claim are_matches(result, ours, theirs)
  claim every key: K {
    if ours.value_of(key) is not none and theirs.value_of(key) is not none {
      is_found(result, result.size, key)
    }
  }

  var found = List<Match<K, V, W>>()
  if ours.size < theirs.size / entries_per_search {
    for done, our in ours.iter() {
      invariant has_reached(_rest, ours.entries(), done)
      invariant has_matched(found, ours, theirs, ours.entries(), done)

      prove is_next(ours.entries(), done, our)
      if theirs.get(our.key) is some(value) {
        found.push(Match { key: our.key, ours: our.value, theirs: value })
      }
    }
  } else if theirs.size < ours.size / entries_per_search {
    for done, their in theirs.iter() {
      invariant has_reached(_rest, theirs.entries(), done)
      invariant has_matched(found, ours, theirs, theirs.entries(), done)

      prove is_next(theirs.entries(), done, their)
      if ours.get(their.key) is some(value) {
        found.push(Match { key: their.key, ours: value, theirs: their.value })
      }
    }
  } else {
    var cursor = Cursor.of(ours)
    for done, their in theirs.iter() {
      invariant has_reached(_rest, theirs.entries(), done)
      invariant has_matched(found, ours, theirs, theirs.entries(), done)
      invariant every key: K {
        if theirs.value_of(key) is not none and not is_done(theirs.entries(), done, key) {
          identical(cursor.at(key), ours.value_of(key))
        }
      }

      prove is_next(theirs.entries(), done, their)
      prove every key: K {
        if theirs.value_of(key) is not none and not is_done(theirs.entries(), done, key) {
          their.key <= key
        }
      }

      cursor.skip_to(their.key)
      our = cursor.entry else break
      if our.key == their.key {
        found.push(Match { key: our.key, ours: our.value, theirs: their.value })
      }
    }
  }

  found
}

// The entries that one key has in two maps.
pub type Sides<K, V, W> =
  | ours(read Entry<K, V>)
  | theirs(read Entry<K, W>)
  | both(read Entry<K, V>, read Entry<K, W>)

pub spec fn Sides.our_value(self) -> V? {
  match self {
    :ours(entry) | :both(entry, _) => some(entry.value)
    :theirs(_) => none
  }
}

pub spec fn Sides.their_value(self) -> W? {
  match self {
    :theirs(entry) | :both(_, entry) => some(entry.value)
    :ours(_) => none
  }
}

pub fn Sides.key(self) -> read K {
  match self {
    :ours(entry) | :both(entry, _) => entry.key
    :theirs(entry) => entry.key
  }
}

// A map's entries from some key on, with the first of them in view.
type Cursor<K: Key + Ordered, V> { entry: read Entry<K, V>?, rest: Iter<K, V> }
  claim @rest.is_valid() and not @rest.is_reversed()
  claim every later in @rest.entries() { @entry is some(first) and first.key < later.key }

// The value of a key that hasn't been passed, or none.
spec fn Cursor.at(self, key: K) -> V? {
  if @entry is some(first) and first.key == key {
    some(first.value)
  } else {
    value_in(@rest.entries(), key)
  }
}

// The number of entries that haven't been passed.
spec fn Cursor.count(self) -> Int {
  if @entry is none { 0 } else { 1 + @rest.entries().size }
}

inline fn Cursor.of(map: SortedMap<K, V>) -> Cursor<K, V> {
  proved require map.is_valid()
  claim every key: K { identical(result.at(key), map.value_of(key)) }

  var rest = map.iter()
  Cursor { entry: first_of(edit rest), rest }
}

inline fn Cursor.advance(edit self) {
  claim @count() == max((old self).count() - 1, 0)
  claim every key: K {
    is_passed = (old @entry) is some(first) and first.key == key
    identical(@at(key), if is_passed { none } else { (old self).at(key) })
  }

  @entry = first_of(edit @rest)
}

// Passes the keys that are below `least`.
inline fn Cursor.skip_to(edit self, least: K) {
  claim every key: K { key < least or identical(@at(key), (old self).at(key)) }
  claim if @entry is some(first) { least <= first.key }

  while @entry is some(first) and first.key < least {
    decreases @count()

    @advance()
  }
}

// This is `rest.next()`, with claims in terms of keys.
inline fn first_of<K: Key + Ordered, V>(edit rest: Iter<K, V>) -> read Entry<K, V>? {
  from rest
  proved require rest.is_valid(), not rest.is_reversed()
  claim rest.is_valid() and not rest.is_reversed()
  claim rest.entries().size == (old rest).entries().size - (if result is none { 0 } else { 1 })
  claim every later in rest.entries() { result is some(first) and first.key < later.key }
  claim every key: K {
    identical(
      value_in((old rest).entries(), key),
      if result is some(first) and first.key == key {
        some(first.value)
      } else {
        value_in(rest.entries(), key)
      },
    )
  }

  rest.next()
}

// An iterator over the keys that either of two maps has, in ascending order.
pub type Union<K: Key + Ordered, V, W> { ours: Cursor<K, V>, theirs: Cursor<K, W> }

// The values of a key that's still to come.
pub spec fn Union.our_value(self, key: K) -> V? { @ours.at(key) }
pub spec fn Union.their_value(self, key: K) -> W? { @theirs.at(key) }

// The number of entries that are still to come, from both maps.
pub spec fn Union.entry_count(self) -> Int { @ours.count() + @theirs.count() }

pub spec fn Union.is_to_come(self, key: K) -> Bool {
  @our_value(key) is not none or @their_value(key) is not none
}

// Whether each key that's still to come has the values that these maps give it.
pub spec fn Union.is_from(self, ours: SortedMap<K, V>, theirs: SortedMap<K, W>) -> Bool {
  every key: K {
    if @is_to_come(key) {
      identical(@our_value(key), ours.value_of(key))
        and identical(@their_value(key), theirs.value_of(key))
    }
  }
}

internal fn Union.of(ours: SortedMap<K, V>, theirs: SortedMap<K, W>) -> Union<K, V, W> {
  proved require ours.is_valid(), theirs.is_valid()
  claim every key: K { identical(result.our_value(key), ours.value_of(key)) }
  claim every key: K { identical(result.their_value(key), theirs.value_of(key)) }

  Union { ours: Cursor.of(ours), theirs: Cursor.of(theirs) }
}

pub Union<K, V, W> is Iterator {
  fn next(edit self) -> Sides<K, V, W>? {
    claim result is none or @entry_count() < (old self).entry_count()
    claim every key: K {
      if (old self).is_to_come(key) { result is some(sides) and sides.key() <= key }
    }

    claim if result is some(sides) {
      identical(sides.our_value(), (old self).our_value(sides.key()))
        and identical(sides.their_value(), (old self).their_value(sides.key()))
    }

    claim every key: K {
      if result is some(sides) and sides.key() == key {
        not @is_to_come(key)
      } else {
        identical(@our_value(key), (old self).our_value(key))
          and identical(@their_value(key), (old self).their_value(key))
      }
    }

    sides: Sides<K, V, W> = match (@ours.entry, @theirs.entry) {
      (none, none) => return none
      (some(our), none) => :ours(our)
      (none, some(their)) => :theirs(their)
      (some(our), some(their)) if our.key < their.key => :ours(our)
      (some(our), some(their)) if our.key == their.key => :both(our, their)
      (some(_), some(their)) => :theirs(their)
    }

    if sides is not :theirs(_) { @ours.advance() }
    if sides is not :ours(_) { @theirs.advance() }
    sides
  }
}

internal fn have_same_entries<K: Key + Ordered, V: Equal>(
  ours: SortedMap<K, V>,
  theirs: SortedMap<K, V>,
) -> Bool {
  proved require ours.is_valid(), theirs.is_valid()
  claim result == every key: K { ours.value_of(key) == theirs.value_of(key) }

  for sides in Union.of(ours, theirs) {
    decreases _rest.entry_count()
    invariant _rest.is_from(ours, theirs)
    invariant every key: K {
      _rest.is_to_come(key) or ours.value_of(key) == theirs.value_of(key)
    }

    :both(our, their) = sides else return false
    if our.value != their.value { return false }
  }

  true
}
