// Ranges of keys.
import sorted { Iter }

// One end of a Span.
pub type Bound<K> = unbounded | including(K) | excluding(K)

// The keys from `low` up to `high`. If `low` is above `high`, there are none.
pub data Span<K: Key + Ordered> { low: Bound<K> = :unbounded, high: Bound<K> = :unbounded }

// Returns the span of every key.
pub fn Span.all() -> Span<K> { Span {} }

// Returns the span from `first` to `last`, including both.
pub fn Span.between(take first: K, take last: K) -> Span<K> {
  Span { low: :including(first), high: :including(last) }
}

// Returns those of the entries whose keys are in the span.
pub fn narrow<K: Key + Ordered, V>(entries: Iter<K, V>, span: Span<K>) -> Iter<K, V> {
  from entries

  from_low = match span.low {
    :unbounded => entries
    :including(key) => entries.at_least(key)
    :excluding(key) => entries.greater_than(key)
  }

  match span.high {
    :unbounded => from_low
    :including(key) => from_low.at_most(key)
    :excluding(key) => from_low.less_than(key)
  }
}
