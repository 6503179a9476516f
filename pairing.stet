// Finds the entries of two sorted maps that have the same key.
import sorted { Entry, Iter, SortedMap }

// A key that two maps share, and its value in each.
pub data Match<K, V, W> { key: read K, ours: read V, theirs: read W }

// A search costs about as much as passing this many entries.
const entries_per_search = 8

// Returns the shared keys in ascending order. Its time depends mostly on the smaller map.
pub fn matches<K: Key + Ordered, V, W>(
  ours: SortedMap<K, V>,
  theirs: SortedMap<K, W>,
) -> List<Match<K, V, W>> {
  var found = List<Match<K, V, W>>()
  if ours.size < theirs.size / entries_per_search {
    for our in ours.iter() {
      if theirs.get(our.key) is some(value) {
        found.push(Match { key: our.key, ours: our.value, theirs: value })
      }
    }
  } else if theirs.size < ours.size / entries_per_search {
    for their in theirs.iter() {
      if ours.get(their.key) is some(value) {
        found.push(Match { key: their.key, ours: value, theirs: their.value })
      }
    }
  } else {
    var rest = ours.iter(), next = rest.next()
    for their in theirs.iter() {
      while next is some(our) and our.key < their.key { next = rest.next() }
      our = next else break
      if our.key == their.key {
        found.push(Match { key: our.key, ours: our.value, theirs: their.value })
      }
    }
  }

  found
}

// The entries that one key has in two maps.
pub type Sides<K, V, W> =
  | ours(read Entry<K, V>)
  | theirs(read Entry<K, W>)
  | both(read Entry<K, V>, read Entry<K, W>)

pub fn Sides.key(self) -> read K {
  match self {
    :ours(entry) | :both(entry, _) => entry.key
    :theirs(entry) => entry.key
  }
}

// An iterator over the keys that either of two maps has, in ascending order.
pub type Union<K: Key + Ordered, V, W> {
  our_next: read Entry<K, V>?,
  their_next: read Entry<K, W>?,
  our_rest: Iter<K, V>,
  their_rest: Iter<K, W>,
}

pub fn Union.of(ours: SortedMap<K, V>, theirs: SortedMap<K, W>) -> Union<K, V, W> {
  var our_rest = ours.iter(), their_rest = theirs.iter()
  Union { our_next: our_rest.next(), their_next: their_rest.next(), our_rest, their_rest }
}

pub Union<K, V, W> is Iterator {
  fn next(edit self) -> Sides<K, V, W>? {
    sides: Sides<K, V, W> = match (@our_next, @their_next) {
      (none, none) => return none
      (some(our), none) => :ours(our)
      (none, some(their)) => :theirs(their)
      (some(our), some(their)) if our.key < their.key => :ours(our)
      (some(our), some(their)) if our.key == their.key => :both(our, their)
      (some(_), some(their)) => :theirs(their)
    }

    if sides is not :theirs(_) { @our_next = @our_rest.next() }
    if sides is not :ours(_) { @their_next = @their_rest.next() }
    sides
  }
}
