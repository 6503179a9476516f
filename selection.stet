// The keys that a report shows along one axis.
import sorted { SortedMap }

pub type Selection<K> = all | listed(List<K>)

// Returns the first listed key that repeats an earlier one.
pub fn Selection.first_repeat<K: Key + Copy + Owned>(self) -> K? {
  :listed(keys) = self else return none
  var seen = Set<K>()
  for key in keys {
    if not seen.add(key) { return key }
  }

  none
}

// Returns the keys to show. `lines` are the table's rows, or its columns.
pub fn Selection.keys_in<K: Key + Ordered + Copy + Owned, T>(
  self,
  lines: SortedMap<K, T>,
) -> List<K> {
  match self {
    :all => lines.keys()
    :listed(keys) => keys
  }
}
