// A table's cells, arranged along one axis. A line is a row or a column, so whatever is written
// here serves both.
import sorted { SortedMap, index_of }
import ./span { Span, narrow }

// The cells under an outer key A, which names their line, and then an inner key B. A line is
// dropped with its last cell.
pub type Lines<A: Key + Ordered + Copy + Owned, B: Key + Ordered + Copy + Owned, V: Copy + Owned> {
  pub readonly by_key: SortedMap<A, SortedMap<B, V>>,
}

// The maps are sound, and no line is empty.
pub spec fn Lines.is_valid(self) -> Bool {
  @by_key.is_valid()
    and every line in @by_key.entries() { line.value.is_valid() and line.value.size > 0 }
}

// The value of a cell, or none.
pub spec fn Lines.at(self, outer: A, inner: B) -> V? {
  if @by_key.value_of(outer) is some(line) { line.value_of(inner) } else { none }
}

// Whether `line` is all that's under `outer`. It has to be none exactly when there's no cell there.
pub spec fn Lines.has_line(self, outer: A, line: SortedMap<B, V>?) -> Bool {
  if line is some(values) {
    values.is_valid()
      and (any b: B { @at(outer, b) is not none })
      and every b: B { identical(values.value_of(b), @at(outer, b)) }
  } else {
    every b: B { @at(outer, b) is none }
  }
}

pub proof fn Lines.finds_line(self, outer: A) {
  require @is_valid()

  claim @has_line(outer, @by_key.value_of(outer))

  if @by_key.value_of(outer) is some(line) { prove @at(outer, line.entries()[0].key) is not none }
}

// Whether `key` is among the first `count` keys of a map.
spec fn is_among_first<K: Key + Ordered, T>(map: SortedMap<K, T>, count: Int, key: K) -> Bool {
  0 <= index_of(map.entries(), key) < count
}

// The number of cells.
pub spec fn Lines.total(self) -> Int { @by_key.entries().sum(line => line.value.size) }

pub fn Lines.new() -> Lines<A, B, V> {
  claim result.is_valid() and result.total() == 0
  claim every a: A, b: B { result.at(a, b) is none }

  Lines { by_key: SortedMap.new() }
}

pub fn Lines.get(self, outer: A, inner: B) -> read V? {
  from self
  claim if @is_valid() { identical(result, @at(outer, inner)) }

  (try @by_key.get(outer)).get(inner)
}

// Returns the value that was replaced.
pub fn Lines.put(edit self, outer: A, take inner: B, take value: V) -> V? {
  claim if (old self).is_valid() {
    @is_valid()
      and identical(result, (old self).at(outer, old inner))
      and @total() == (old self).total() + (if result is none { 1 } else { 0 })
      and every a: A, b: B {
        identical(
          @at(a, b),
          if a == outer and b == old inner { some(old value) } else { (old self).at(a, b) },
        )
      }
  }

  @by_key.get_or_insert(outer, SortedMap.new()).put(inner, value)
}

pub fn Lines.remove(edit self, outer: A, inner: B) -> V? {
  claim if (old self).is_valid() {
    @is_valid()
      and identical(result, (old self).at(outer, inner))
      and @total() == (old self).total() - (if result is none { 0 } else { 1 })
      and every a: A, b: B {
        identical(@at(a, b), if a == outer and b == inner { none } else { (old self).at(a, b) })
      }
  }

  edit line = try @by_key.get(outer)
  removed = line.remove(inner)
  if line.is_empty() { _ = @by_key.remove(outer) }
  removed
}

// Returns the line that was removed.
pub fn Lines.remove_line(edit self, outer: A) -> SortedMap<B, V>? {
  claim if (old self).is_valid() {
    @is_valid()
      and identical(result, (old @by_key).value_of(outer))
      and @total() == (old self).total() - (if result is some(line) { line.size } else { 0 })
      and every a: A, b: B {
        identical(@at(a, b), if a == outer { none } else { (old self).at(a, b) })
      }
  }

  @by_key.remove(outer)
}

// Removes the cells of a line that runs along the other axis.
pub fn Lines.remove_crossing(edit self, inner: B, crossing: SortedMap<A, V>) {
  spec is_crossing = (old self).is_valid()
    and crossing.is_valid()
    and every a: A { identical(crossing.value_of(a), (old self).at(a, inner)) }

  claim if is_crossing {
    @is_valid() and @total() == (old self).total() - crossing.size and every a: A, b: B {
      identical(@at(a, b), if b == inner { none } else { (old self).at(a, b) })
    }
  }

  for done, entry in crossing.iter() {
    invariant if is_crossing {
      done <= crossing.size and identical(_rest.entries(), crossing.entries()[done..])
    }

    invariant if is_crossing {
      @is_valid() and @total() == (old self).total() - done and every a: A, b: B {
        identical(
          @at(a, b),
          if b == inner and is_among_first(crossing, done, a) { none } else { (old self).at(a, b) },
        )
      }
    }

    prove if is_crossing { identical(entry, crossing.entries()[done]) }
    prove if is_crossing { index_of(crossing.entries(), entry.key) == done }
    _ = @remove(entry.key, inner)
  }
}

pub fn Lines.cell_count(self) -> Size {
  var count: Size = 0
  for line in @by_key.iter() { count += line.value.size }
  count
}

// Returns the same cells, arranged along the other axis.
pub fn Lines.crossed(self) -> Lines<B, A, V> {
  var crossed = Lines<B, A, V>.new()
  for line in @by_key.iter() {
    for cell in line.value.iter() { _ = crossed.put(cell.key, line.key, cell.value) }
  }

  crossed
}

pub fn Lines.line_count(self, outer: Span<A>) -> Int { narrow(@by_key.iter(), outer).count() }

pub fn Lines.within(self, outer: Span<A>, inner: Span<B>) -> Lines<A, B, V> {
  var inside = Lines<A, B, V>.new()
  for line in narrow(@by_key.iter(), outer) {
    for cell in narrow(line.value.iter(), inner) { _ = inside.put(line.key, cell.key, cell.value) }
  }

  inside
}

// Stores a value, or combines it with the one that's already there.
fn Lines.merge<A, B, V, E>(
  edit self,
  outer: A,
  inner: B,
  value: V,
  combine: fn(take V, V) -> V fails E,
) fails E {
  edit line = @by_key.get_or_insert(outer, SortedMap.new())
  if edit line.get(inner) is some(stored) {
    // The result so far is moved out, since copying one that grows would take quadratic time.
    so_far = replace(edit stored, value)
    stored = combine(so_far, value)
  } else {
    _ = line.put(inner, value)
  }
}

pub fn Lines.regrouped<A, B, V, K: Key + Ordered + Copy + Owned, E>(
  self,
  key_of: fn(A) -> K fails E,
  combine: fn(take V, V) -> V fails E,
) -> Lines<K, B, V> fails E {
  var groups = Lines<K, B, V>.new()
  for line in @by_key.iter() {
    key = key_of(line.key)
    for cell in line.value.iter() { groups.merge(key, cell.key, cell.value, combine) }
  }

  groups
}

pub fn Lines.map<A, B, V, U: Copy + Owned, E>(self, f: fn(A, B, V) -> U fails E) -> Lines<A, B, U>
    fails E {
  var mapped = Lines<A, B, U>.new()
  for line in @by_key.iter() {
    for cell in line.value.iter() {
      _ = mapped.put(line.key, cell.key, f(line.key, cell.key, cell.value))
    }
  }

  mapped
}

// Looks up each of its own cells in `other`, so it's quicker if it's the smaller of the two.
pub fn Lines.intersection<A, B, V, W: Copy + Owned, U: Copy + Owned, E>(
  self,
  other: Lines<A, B, W>,
  combine: fn(V, W) -> U fails E,
) -> Lines<A, B, U> fails E {
  var shared = Lines<A, B, U>.new()
  for line in @by_key.iter() {
    other_line = other.by_key.get(line.key) else continue
    for cell in line.value.iter() {
      other_value = other_line.get(cell.key) else continue
      _ = shared.put(line.key, cell.key, combine(cell.value, other_value))
    }
  }

  shared
}

pub fn Lines.union<A, B, V, W: Copy + Owned, U: Copy + Owned, E>(
  self,
  other: Lines<A, B, W>,
  combine: fn(V?, W?) -> U fails E,
) -> Lines<A, B, U> fails E {
  var all = @map((outer, inner, value) => combine(value, other.get(outer, inner)))
  for line in other.by_key.iter() {
    for cell in line.value.iter() {
      if @get(line.key, cell.key) is none {
        _ = all.put(line.key, cell.key, combine(none, cell.value))
      }
    }
  }

  all
}
