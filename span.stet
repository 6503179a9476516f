// Ranges of keys.
import sorted { Iter, has_distinct_keys }
import ./walks { value_in }

// One end of a Span.
pub type Bound<K> = unbounded | including(K) | excluding(K)

// The keys from `low` up to `high`. If `low` is above `high`, there are none.
pub data Span<K: Key + Ordered> { low: Bound<K> = :unbounded, high: Bound<K> = :unbounded }

// Whether a key is in the span.
pub spec fn Span.has(self, key: K) -> Bool {
  is_above_low = match @low {
    :unbounded => true
    :including(low) => low <= key
    :excluding(low) => low < key
  }

  is_below_high = match @high {
    :unbounded => true
    :including(high) => key <= high
    :excluding(high) => key < high
  }

  is_above_low and is_below_high
}

// Returns the span of every key.
pub fn Span.all() -> Span<K> {
  claim every key: K { result.has(key) }

  Span {}
}

// Returns the span from `first` to `last`, including both.
pub fn Span.between(take first: K, take last: K) -> Span<K> {
  claim every key: K { result.has(key) == (old first <= key <= old last) }

  Span { low: :including(first), high: :including(last) }
}

// Returns those of the entries whose keys are in the span.
pub fn narrow<K: Key + Ordered, V>(entries: Iter<K, V>, span: Span<K>) -> Iter<K, V> {
  from entries
  claim if entries.is_valid() {
    result.is_valid()
      and result.is_reversed() == entries.is_reversed()
      and result.entries().size <= entries.entries().size
  }

  claim if entries.is_valid() { has_distinct_keys(result.entries()) } by {
    result.is_ascending_when_valid()
  }

  claim if entries.is_valid() {
    every key: K {
      identical(
        value_in(result.entries(), key),
        if span.has(key) { value_in(entries.entries(), key) } else { none },
      )
    }
  }

  from_low = match span.low {
    :unbounded => entries
    :including(key) => entries.at_least(key)
    :excluding(key) => entries.greater_than(key)
  }

  match span.high {
    :unbounded => from_low
    :including(key) => from_low.at_most(key)
    :excluding(key) => from_low.less_than(key)
  }
}
