// Collects a new table's cells, line by line, from the tables that it's made of. Their functions
// are called here, in order and on one thread. Making maps of the cells is left to arranging.stet.
import parallel
import sorted { Entry, Iter, SortedMap }
import ./lines { Lines, min_parallel_lines }
import ./lists { last_index }
import ./numbering { Numbered, Numbering, as_rank, sum_of_counts }
import ./pairing { Match, Union, are_matches, is_found, matches }
import ./span { Span, narrow }
import ./walks { has_reached, is_done, is_next, value_in }

// Cells in ascending order of their outer keys. It borrows their inner keys from the tables that
// they came from.
pub data Draft<A: Key + Ordered + Copy + Owned, B: Key + Ordered + Copy + Owned, V: Copy + Owned> {
  outer: Numbering<A>,
  inner: List<read B>,
  values: List<V>,
}

// Whether each cell has both of its keys, so that no line is half made.
pub spec fn Draft.is_whole(self) -> Bool {
  @outer.is_valid(@values.size) and @inner.size == @values.size
}

// The value of a cell in the lines that have been ended, or none.
pub spec fn Draft.at(self, a: A, b: B) -> V? {
  opaque
  @among_first(@outer.ranks.size, a, b)
}

// The same, of its first `count` cells.
pub spec fn Draft.among_first(self, count: Int, a: A, b: B) -> V? {
  at = last_index(0, count, i => @outer.has(i, a) and @has_inner(i, b))
  if 0 <= at < @values.size { some(@values[at]) } else { none }
}

// The value of a cell that has been added since then, or none.
spec fn Draft.pending(self, b: B) -> V? {
  opaque
  at = last_index(@outer.ranks.size, @inner.size, i => @has_inner(i, b))
  if 0 <= at < @values.size { some(@values[at]) } else { none }
}

spec fn Draft.has_inner(self, at: Int, b: B) -> Bool { 0 <= at < @inner.size and @inner[at] == b }

// Whether the line that's being made can have this key.
spec fn Draft.can_end(self, key: A) -> Bool {
  @outer.is_valid(@outer.ranks.size)
    and @outer.ranks.size <= @values.size
    and @inner.size == @values.size
    and every earlier in @outer.keys { earlier < key }
}

// Whether it's ready for the line that comes after the first `done`.
spec fn Draft.is_ready<A, B, V, T>(self, lines: [Entry<A, T>], done: Int) -> Bool {
  @is_whole() and if 0 <= done < lines.size { @can_end(lines[done].key) }
}

// Whether it's `before` with a last line under `key`.
spec fn Draft.has_ended(self, key: A, before: Draft<A, B, V>) -> Bool {
  @is_whole()
    and (every earlier in @outer.keys { earlier <= key })
    and every a: A, b: B { a == key or identical(@at(a, b), before.at(a, b)) }
}

fn Draft.new(capacity: Int) -> Draft<A, B, V> {
  claim result.is_whole() and result.outer.keys.is_empty()
  claim every a: A, b: B { result.at(a, b) is none }

  var draft = Draft<A, B, V> { outer: Numbering { keys: [], ranks: [] }, inner: [], values: [] }
  draft.outer.ranks.reserve(capacity)
  draft.inner.reserve(capacity)
  draft.values.reserve(capacity)
  draft
}

inline fn Draft.add(edit self, take key: read B, take value: V) {
  proved require @outer.ranks.size <= @values.size, @inner.size == @values.size
  claim @inner.size == old @inner.size + 1 and @values.size == old @values.size + 1
  claim every a: A, b: B { identical(@at(a, b), (old self).at(a, b)) }
  claim every b: B {
    identical(@pending(b), if b == old key { some(old value) } else { (old self).pending(b) })
  }

  @inner.push(key)
  @values.push(value)
}

// Makes a line of the cells that were added since the last one, if there are any.
fn Draft.end_line(edit self, key: A) {
  proved require @can_end(key)
  claim @is_whole() and every earlier in @outer.keys { earlier <= key }
  claim every a: A, b: B {
    identical(@at(a, b), if a == key { (old self).pending(b) } else { (old self).at(a, b) })
  }

  if @values.size == @outer.ranks.size { return }
  @outer.ranks.grow_to(@values.size, as_rank(@outer.keys.size))
  @outer.keys.push(key)
}

// Adds a whole line, with what `f` gives for each of `cells`.
inline fn Draft.add_line<A, B, V, W, E>(
  edit self,
  key: A,
  cells: Iter<B, W>,
  f: fn(B, W) -> V fails E,
) fails E {
  from cells
  proved require @is_whole(), @can_end(key), cells.is_valid(), not cells.is_reversed()
  claim if fails {
    any b: B { value_in(cells.entries(), b) is some(w) and f(b, w) fails }
  }

  claim if succeeds { @has_ended(key, old self) }
  claim if succeeds {
    every b: B {
      if value_in(cells.entries(), b) is some(w) {
        f(b, w) returns v and identical(@at(key, b), some(v))
      } else {
        @at(key, b) is none
      }
    }
  }

  proof cells.is_ascending_when_valid()
  for done, cell in copy cells {
    invariant has_reached(_rest, cells.entries(), done), @can_end(key)
    invariant every b: B {
      if is_done(cells.entries(), done, b) and value_in(cells.entries(), b) is some(w) {
        f(b, w) returns v and identical(@pending(b), some(v))
      } else {
        @pending(b) is none
      }
    }

    prove is_next(cells.entries(), done, cell)
    @add(cell.key, f(cell.key, cell.value))
  }

  @end_line(key)
}

internal fn Draft.numbered(take self) -> Numbered<A, B, V> {
  proved require @is_whole()
  claim result.is_valid()
  claim every a: A, b: B { identical(result.at(a, b), (old self).at(a, b)) }

  Draft { outer, inner, values } = take self
  Numbered { outer, inner: Numbering<B>.of(inner, key => key), values }
}

pub fn Draft.within(lines: Lines<A, B, V>, outer: Span<A>, inner: Span<B>) -> Draft<A, B, V> {
  from lines
  claim result.is_whole()
  claim every a: A, b: B {
    identical(result.at(a, b), if outer.has(a) and inner.has(b) { lines.at(a, b) } else { none })
  }

  crossed = narrow(lines.by_key.iter(), outer)
  spec entries = crossed.entries()
  prove every line in entries { identical(value_in(entries, line.key), some(line.value)) }
  prove every line in entries { line.value.is_valid() }
  var whole = List<Iter<B, V>>()
  for done, line in crossed {
    invariant has_reached(_rest, entries, done), whole.size == done
    invariant every i in 0..done {
      whole[i].is_valid()
        and not whole[i].is_reversed()
        and identical(whole[i].entries(), entries[i].value.entries())
    }

    whole.push(line.value.iter())
  }

  prove whole.size == entries.size
  inside = map_lines(whole, cells => narrow(cells, inner))
  prove inside.size == entries.size
  var draft = Draft<A, B, V>.new(count_all(inside))
  for done, line in crossed {
    invariant has_reached(_rest, entries, done), draft.is_ready(entries, done)
    invariant every a: A, b: B {
      identical(
        draft.at(a, b),
        if is_done(entries, done, a) and inner.has(b) { lines.at(a, b) } else { none },
      )
    }

    prove is_next(entries, done, line)
    draft.add_line(line.key, inside[done], (_, value) => value)
  }

  draft
}

// `size` is the number of cells in `lines`.
pub fn Draft.mapped<A, B, U, V: Copy + Owned, E>(
  lines: Lines<A, B, V>,
  size: Size,
  f: fn(A, B, V) -> U fails E,
) -> Draft<A, B, U> fails E {
  from lines
  claim if fails {
    any a: A, b: B { lines.at(a, b) is some(v) and f(a, b, v) fails }
  }

  claim if succeeds {
    result.is_whole() and every a: A, b: B {
      if lines.at(a, b) is some(v) {
        f(a, b, v) returns u and identical(result.at(a, b), some(u))
      } else {
        result.at(a, b) is none
      }
    }
  }

  spec entries = lines.by_key.entries()
  var draft = Draft<A, B, U>.new(size)
  for done, line in lines.by_key.iter() {
    invariant has_reached(_rest, entries, done), draft.is_ready(entries, done)
    invariant every a: A, b: B {
      if is_done(entries, done, a) and lines.at(a, b) is some(v) {
        f(a, b, v) returns u and identical(draft.at(a, b), some(u))
      } else {
        draft.at(a, b) is none
      }
    }

    prove is_next(entries, done, line)
    draft.add_line(line.key, line.value.iter(), (key, value) => f(line.key, key, value))
  }

  draft
}

pub fn Draft.intersection<A, B, U, V: Copy + Owned, W: Copy + Owned, E>(
  ours: Lines<A, B, V>,
  theirs: Lines<A, B, W>,
  combine: fn(V, W) -> U fails E,
) -> Draft<A, B, U> fails E {
  from ours, theirs
  claim if fails {
    any a: A, b: B { fails_to_share(ours.at(a, b), theirs.at(a, b), combine) }
  }

  claim if succeeds {
    result.is_whole() and every a: A, b: B {
      is_shared(result.at(a, b), ours.at(a, b), theirs.at(a, b), combine)
    }
  }

  lines = matches(ours.by_key, theirs.by_key)
  prove every line in lines { line.ours.is_valid() and line.theirs.is_valid() }
  shared = map_lines(lines, line => matches(line.ours, line.theirs))
  var draft = Draft<A, B, U>.new(shared.sum(cells => cells.size))
  for done, cells in take shared {
    invariant draft.is_whole() and if done < lines.size { draft.can_end(lines[done].key) }
    invariant every a: A, b: B {
      if is_found(lines, done, a) {
        is_shared(draft.at(a, b), ours.at(a, b), theirs.at(a, b), combine)
      } else {
        draft.at(a, b) is none
      }
    }

    draft.add_shared(lines[done], cells, combine)
  }

  draft
}

// Adds a line with the `cells` that two lines share.
inline fn Draft.add_shared<A, B, U, V, W, E>(
  edit self,
  line: Match<A, SortedMap<B, V>, SortedMap<B, W>>,
  take cells: List<Match<B, V, W>>,
  combine: fn(V, W) -> U fails E,
) fails E {
  from cells
  proved require @is_whole(), @can_end(line.key), are_matches(cells, line.ours, line.theirs)
  proved require every b: B {
    if line.ours.value_of(b) is not none and line.theirs.value_of(b) is not none {
      is_found(cells, cells.size, b)
    }
  }

  claim if fails {
    any b: B {
      fails_to_share(line.ours.value_of(b), line.theirs.value_of(b), combine)
    }
  }

  claim if succeeds { @has_ended(line.key, old self) }
  claim if succeeds {
    every b: B {
      is_shared(@at(line.key, b), line.ours.value_of(b), line.theirs.value_of(b), combine)
    }
  }

  for done, cell in cells {
    invariant every b: B {
      if is_found(cells, done, b) {
        is_shared(@pending(b), line.ours.value_of(b), line.theirs.value_of(b), combine)
      } else {
        @pending(b) is none
      }
    }

    @add(cell.key, combine(cell.ours, cell.theirs))
  }

  @end_line(line.key)
}

// Whether `cell` is what combining over shared keys makes of two cells.
spec fn is_shared<U, V, W, E>(
  cell: U?,
  ours: V?,
  theirs: W?,
  combine: fn(V, W) -> U fails E,
) -> Bool {
  if ours is some(v) and theirs is some(w) {
    combine(v, w) returns u and identical(cell, some(u))
  } else {
    cell is none
  }
}

spec fn fails_to_share<U, V, W, E>(ours: V?, theirs: W?, combine: fn(V, W) -> U fails E) -> Bool {
  ours is some(v) and theirs is some(w) and combine(v, w) fails
}

// `size` is the number of cells in both, which is at most twice as many as there will be.
pub fn Draft.union<A, B, U, V: Copy + Owned, W: Copy + Owned, E>(
  ours: Lines<A, B, V>,
  theirs: Lines<A, B, W>,
  size: Size,
  combine: fn(V?, W?) -> U fails E,
) -> Draft<A, B, U> fails E {
  from ours, theirs
  claim if fails {
    any a: A, b: B { fails_to_join(ours.at(a, b), theirs.at(a, b), combine) }
  }

  claim if succeeds {
    result.is_whole() and every a: A, b: B {
      is_joined(result.at(a, b), ours.at(a, b), theirs.at(a, b), combine)
    }
  }

  var draft = Draft<A, B, U>.new(size)
  for line in Union.of(ours.by_key, theirs.by_key) {
    decreases _rest.entry_count()
    invariant _rest.is_from(ours.by_key, theirs.by_key), draft.is_whole()
    invariant every a: A {
      if _rest.is_to_come(a) { draft.can_end(a) }
    }

    invariant every a: A, b: B {
      _rest.is_to_come(a) or is_joined(draft.at(a, b), ours.at(a, b), theirs.at(a, b), combine)
    }

    match line {
      :ours(our) =>
        draft.add_line(our.key, our.value.iter(), (_, value) => combine(some(value), none))
      :theirs(their) =>
        draft.add_line(their.key, their.value.iter(), (_, value) => combine(none, some(value)))
      :both(our, their) => draft.add_joined(our.key, our.value, their.value, combine)
    }
  }

  draft
}

// Adds a line with the cells that either of two lines has.
inline fn Draft.add_joined<A, B, U, V: Copy + Owned, W: Copy + Owned, E>(
  edit self,
  key: A,
  ours: SortedMap<B, V>,
  theirs: SortedMap<B, W>,
  combine: fn(V?, W?) -> U fails E,
) fails E {
  from ours, theirs
  proved require @is_whole(), @can_end(key), ours.is_valid(), theirs.is_valid()
  claim if fails {
    any b: B { fails_to_join(ours.value_of(b), theirs.value_of(b), combine) }
  }

  claim if succeeds { @has_ended(key, old self) }
  claim if succeeds {
    every b: B {
      is_joined(@at(key, b), ours.value_of(b), theirs.value_of(b), combine)
    }
  }

  for cell in Union.of(ours, theirs) {
    decreases _rest.entry_count()
    invariant _rest.is_from(ours, theirs), @can_end(key)
    invariant every b: B {
      _rest.is_to_come(b) or is_joined(@pending(b), ours.value_of(b), theirs.value_of(b), combine)
    }

    value = match cell {
      :ours(a) => combine(some(a.value), none)
      :theirs(b) => combine(none, some(b.value))
      :both(a, b) => combine(some(a.value), some(b.value))
    }

    @add(cell.key(), value)
  }

  @end_line(key)
}

// Whether `cell` is what combining over all keys makes of two cells.
spec fn is_joined<U, V, W, E>(
  cell: U?,
  ours: V?,
  theirs: W?,
  combine: fn(V?, W?) -> U fails E,
) -> Bool {
  if ours is none and theirs is none {
    cell is none
  } else {
    combine(ours, theirs) returns u and identical(cell, some(u))
  }
}

spec fn fails_to_join<U, V, W, E>(ours: V?, theirs: W?, combine: fn(V?, W?) -> U fails E) -> Bool {
  (ours is not none or theirs is not none) and combine(ours, theirs) fails
}

inline fn map_lines<T, U>(lines: [T], f: pure fn(T) -> U) -> List<U> {
  if lines.size < min_parallel_lines { lines.map(f) } else { parallel.map(lines, f) }
}

fn count_all<K: Key + Ordered, V>(lines: [Iter<K, V>]) -> Int {
  var count: Size = 0
  for cells in lines { count = sum_of_counts(count, cells.count()) }
  count
}
