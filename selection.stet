// The keys that a report shows along one axis.
import sorted { SortedMap }

pub type Selection<K> = all | listed(List<K>)

pub spec fn are_distinct<K: Key>(keys: [K]) -> Bool {
  every j in 0..keys.size {
    every i in 0..j { keys[i] != keys[j] }
  }
}

// Whether no key is listed twice.
pub spec fn Selection.is_distinct<K: Key>(self) -> Bool {
  if self is :listed(keys) { are_distinct(keys) }
}

// Whether `key` is the first listed key that repeats an earlier one.
pub spec fn Selection.first_repeats<K: Key>(self, key: K) -> Bool {
  self is :listed(keys) and any at in 0..keys.size {
    keys[at] == key and keys[..at].has(key) and are_distinct(keys[..at])
  }
}

// The keys to show. `lines` are the table's rows, or its columns.
pub spec fn Selection.chosen<K: Key + Ordered, T>(self, lines: SortedMap<K, T>) -> [K] {
  match self {
    :all => lines.entries().map(line => line.key)
    :listed(keys) => keys
  }
}

// Returns the first listed key that repeats an earlier one.
pub fn Selection.first_repeat<K: Key + Copy + Owned>(self) -> K? {
  claim (result is none) == @is_distinct()
  claim if result is some(key) { @first_repeats(key) }

  :listed(keys) = self else return none
  var seen = Set<K>()
  for done, key in keys {
    invariant are_distinct(keys[..done]), every each: K { seen.has(each) == keys[..done].has(each) }

    if not seen.add(key) { return key }
  }

  none
}

internal fn Selection.keys_in<K: Key + Ordered + Copy + Owned, T>(
  self,
  lines: SortedMap<K, T>,
) -> List<K> {
  proved require lines.is_valid()
  claim identical(result, @chosen(lines))
  claim if @is_distinct() { are_distinct(result) } by { lines.is_ascending_when_valid() }

  match self {
    :all => lines.keys()
    :listed(keys) => keys
  }
}
