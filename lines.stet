// A table's cells, arranged along one axis. A line is a row or a column, so whatever is written
// here serves both.
import sorted { Entry, SortedMap, index_of }
import ./crossing { put_back, remove_from_each, take_out, total_of, unless_empty }
import ./lists { ascend, joined, list_is_in_joined }
import ./numbering { Numbering, as_rank, last_cell, rank_of, sum_of_counts }
import ./pairing { Union, have_same_entries }
import ./span { Span, narrow }
import ./walks { count_in, has_reached, is_done, is_next, keys_are_counted }

// Finding anything in a line takes several trips to memory, so even a few are worth sharing out.
pub const min_parallel_lines = 16

// The cells under an outer key A, which names their line, and then an inner key B. A line is
// dropped with its last cell.
pub type Lines<A: Key + Ordered + Copy + Owned, B: Key + Ordered + Copy + Owned, V: Copy + Owned> {
  pub readonly by_key: SortedMap<A, SortedMap<B, V>>,
}
  claim @by_key.is_valid()
  claim every line in @by_key.entries() { line.value.is_valid() and line.value.size > 0 }

// The value of a cell, or none.
pub spec fn Lines.at(self, outer: A, inner: B) -> V? {
  if @by_key.value_of(outer) is some(line) { line.value_of(inner) } else { none }
}

// Whether `line` is all that's under `outer`. It has to be none exactly when there's no cell there.
pub spec fn Lines.has_line(self, outer: A, line: SortedMap<B, V>?) -> Bool {
  if line is some(values) {
    values.is_valid()
      and (any b: B { @at(outer, b) is not none })
      and every b: B { identical(values.value_of(b), @at(outer, b)) }
  } else {
    every b: B { @at(outer, b) is none }
  }
}

pub proof fn Lines.finds_line(self, outer: A) { claim @has_line(outer, @by_key.value_of(outer)) }

// The number of cells.
pub spec fn Lines.total(self) -> Int { total_of(@by_key) }

pub fn Lines.new() -> Lines<A, B, V> {
  claim result.total() == 0
  claim every a: A, b: B { result.at(a, b) is none }

  Lines { by_key: SortedMap.new() }
}

// Puts each line under its key, unless it's empty. The keys have to ascend.
internal fn Lines.of(
  take keys: List<A>,
  take batches: List<List<SortedMap<B, V>>>,
) -> Lines<A, B, V> {
  spec all_keys = old keys
  spec all_batches = old batches
  spec lines = joined(all_batches, all_batches.size)

  proved require ascend(all_keys),
    lines.size == all_keys.size,
    every line in lines { line.is_valid() }
  claim every a: A, b: B { identical(result.at(a, b), cell_in(all_keys, lines, a, b)) }

  var by_key = SortedMap<A, SortedMap<B, V>>.new()
  keys.reverse()
  for done, batch in take batches {
    invariant is_filled(by_key, keys, all_keys, lines, joined(all_batches, done).size)

    spec start = joined(all_batches, done).size
    proof list_is_in_joined(all_batches, all_batches.size, done)
    for at, line in take batch {
      invariant is_filled(by_key, keys, all_keys, lines, start + at)

      key = keys.pop() else never
      if not line.is_empty() { _ = by_key.put(key, line) }
    }
  }

  Lines { by_key }
}

// The value of a cell, where each of `lines` goes with the same one of `keys`.
pub spec fn cell_in<A: Key + Ordered, B: Key + Ordered, V>(
  keys: [A],
  lines: [SortedMap<B, V>],
  a: A,
  b: B,
) -> V? {
  opaque
  rank = rank_of(keys, a)
  if 0 <= rank < lines.size { lines[rank].value_of(b) } else { none }
}

// Whether `by_key` has the first `count` lines, and `unused` has the other keys, last first.
spec fn is_filled<A: Key + Ordered, B: Key + Ordered, V>(
  by_key: SortedMap<A, SortedMap<B, V>>,
  unused: [A],
  keys: [A],
  lines: [SortedMap<B, V>],
  count: Int,
) -> Bool {
  by_key.is_valid()
    and 0 <= count <= lines.size
    and unused.size == keys.size - count
    and (every at, key in unused { key == keys[keys.size - 1 - at] })
    and every a: A {
      rank = rank_of(keys, a)
      identical(
        by_key.value_of(a),
        if 0 <= rank < count { unless_empty(lines[rank]) } else { none },
      )
    }
}

pub fn Lines.cell_count(self) -> Size {
  claim result == @total()

  var count: Size = 0
  for done, line in @by_key.iter() {
    invariant has_reached(_rest, @by_key.entries(), done)
    invariant count == @by_key.entries()[..done].sum(each => each.value.size)

    count = sum_of_counts(count, line.value.size)
  }

  count
}

// The same cells come to the same total along either axis.
pub proof fn Lines.totals_agree(self, across: Lines<B, A, V>) {
  require every a: A, b: B { (@at(a, b) is none) == (across.at(b, a) is none) }

  claim @total() == across.total()

  (lines, crossings) = (@by_key.entries(), across.by_key.entries())
  prove every at in 0..lines.size {
    lines[at].value.size == crossings.sum(crossing => @count_at(lines[at].key, crossing.key))
  } by {
    @size_counts_crossings(across, at)
  }

  prove every at in 0..crossings.size {
    crossings[at].value.size == lines.sum(line => @count_at(line.key, crossings[at].key))
  } by {
    across.size_counts_crossings(self, at)
  }

  sum_by_rows_or_columns(
    lines,
    crossings,
    (line, crossing) => @count_at(line.key, crossing.key),
    line => line.value.size,
    crossing => crossing.value.size,
  )
}

spec fn Lines.count_at(self, outer: A, inner: B) -> Int {
  if @at(outer, inner) is none { 0 } else { 1 }
}

// A line has a cell for each line of the other axis that it meets.
proof fn Lines.size_counts_crossings(self, across: Lines<B, A, V>, at: Int) {
  require 0 <= at < @by_key.entries().size
  require every a: A, b: B { (@at(a, b) is none) == (across.at(b, a) is none) }

  claim @by_key.entries()[at].value.size
    == across.by_key.entries().sum(crossing => @count_at(@by_key.entries()[at].key, crossing.key))

  line = @by_key.entries()[at]
  keys_are_counted(
    line.value.entries(),
    line.value.size,
    across.by_key.entries(),
    across.by_key.size,
  )
  sum_same(
    across.by_key.entries(),
    crossing => @count_at(line.key, crossing.key),
    crossing => count_in(line.value.entries(), crossing.key),
  )
}

pub fn Lines.get(self, outer: A, inner: B) -> read V? {
  from self
  claim identical(result, @at(outer, inner))

  (try @by_key.get(outer)).get(inner)
}

pub fn Lines.has_same_cells<A, B, V: Equal>(self, other: Lines<A, B, V>) -> Bool {
  claim result == every a: A, b: B { @at(a, b) == other.at(a, b) }

  for line in Union.of(@by_key, other.by_key) {
    decreases _rest.entry_count()
    invariant _rest.is_from(@by_key, other.by_key)
    invariant every a: A, b: B { _rest.is_to_come(a) or @at(a, b) == other.at(a, b) }

    // A line that only one of them has isn't empty.
    proof {
      @finds_line(line.key())
      other.finds_line(line.key())
    }

    :both(our, their) = line else return false
    if not have_same_entries(our.value, their.value) { return false }
  }

  true
}

// Stores a value in its line here and its line in `across`, and returns the one that it replaces.
//
// An edit spends most of its time waiting for memory. The processor can wait for both lines at once
// if they're both found first, and if the longer one's entries are moved while the other is
// searched.
pub fn Lines.put(edit self, edit across: Lines<B, A, V>, outer: A, inner: B, take value: V) -> V? {
  claim identical(result, (old self).at(outer, inner))
  claim @total() == (old self).total() + (if result is none { 1 } else { 0 })
  claim every a: A, b: B {
    identical(
      @at(a, b),
      if a == outer and b == inner { some(old value) } else { (old self).at(a, b) },
    )
  }

  claim across.total()
    == (old across).total() + (if (old across).at(inner, outer) is none { 1 } else { 0 })
  claim every a: A, b: B {
    identical(
      across.at(b, a),
      if a == outer and b == inner { some(old value) } else { (old across).at(b, a) },
    )
  }

  edit crossing = across.by_key.get_or_insert(inner, SortedMap.new())
  edit line = @by_key.get_or_insert(outer, SortedMap.new())

  // Each line has the cell just if its axis had, which is what decides the totals.
  prove crossing.is_valid() and identical(crossing.value_of(outer), (old across).at(inner, outer))
  prove line.is_valid() and identical(line.value_of(inner), (old self).at(outer, inner))
  if line.size < crossing.size {
    _ = crossing.put(outer, value)
    return line.put(inner, value)
  }

  replaced = line.put(inner, value)
  _ = crossing.put(outer, value)
  replaced
}

// Removes a cell from its line here and its line in `across`, in the same order as `put` stores
// one.
pub fn Lines.remove_from_both(edit self, edit across: Lines<B, A, V>, outer: A, inner: B) -> V? {
  spec do_agree = identical((old self).at(outer, inner), (old across).at(inner, outer))

  claim if do_agree {
    identical(result, (old self).at(outer, inner))
      and @total() == (old self).total() - (if result is none { 0 } else { 1 })
      and every a: A, b: B {
        identical(@at(a, b), if a == outer and b == inner { none } else { (old self).at(a, b) })
      }
  }

  claim if do_agree {
    across.total() == (old across).total() - (if result is none { 0 } else { 1 })
      and every a: A, b: B {
        identical(
          across.at(b, a),
          if a == outer and b == inner { none } else { (old across).at(b, a) },
        )
      }
  }

  edit crossing = try across.by_key.get(inner)
  edit line = try @by_key.get(outer)
  if line.size == 1 or crossing.size == 1 {
    // A line may have to go with its cell.
    _ = across.remove(inner, outer)
    return @remove(outer, inner)
  }

  if line.size < crossing.size {
    _ = crossing.remove(outer)
    return line.remove(inner)
  }

  removed = line.remove(inner)
  _ = crossing.remove(outer)
  removed
}

pub fn Lines.remove(edit self, outer: A, inner: B) -> V? {
  claim identical(result, (old self).at(outer, inner))
  claim @total() == (old self).total() - (if result is none { 0 } else { 1 })
  claim every a: A, b: B {
    identical(@at(a, b), if a == outer and b == inner { none } else { (old self).at(a, b) })
  }

  edit line = try @by_key.get(outer)
  removed = line.remove(inner)
  if line.is_empty() { _ = @by_key.remove(outer) }
  removed
}

// Returns the line that was removed.
pub fn Lines.remove_line(edit self, outer: A) -> SortedMap<B, V>? {
  claim identical(result, (old @by_key).value_of(outer))
  claim if result is some(line) { line.is_valid() }
  claim @total() == (old self).total() - (if result is some(line) { line.size } else { 0 })
  claim every a: A, b: B {
    identical(@at(a, b), if a == outer { none } else { (old self).at(a, b) })
  }

  @by_key.remove(outer)
}

// Removes the cells of a line that runs along the other axis.
internal fn Lines.remove_crossing(edit self, inner: B, crossing: SortedMap<A, V>) {
  spec cells = crossing.entries()

  proved require crossing.is_valid(), every a: A { identical(crossing.value_of(a), @at(a, inner)) }
  claim @total() == (old self).total() - crossing.size
  claim every a: A, b: B {
    identical(@at(a, b), if b == inner { none } else { (old self).at(a, b) })
  }

  if crossing.size < min_parallel_lines {
    for done, entry in crossing.iter() {
      invariant has_reached(_rest, cells, done)
      invariant @total() == (old self).total() - done
      invariant every a: A, b: B {
        identical(
          @at(a, b),
          if b == inner and is_done(cells, done, a) { none } else { (old self).at(a, b) },
        )
      }

      prove is_next(cells, done, entry)
      _ = @remove(entry.key, inner)
    }

    return
  }

  // The lines are taken out of their map for a moment, since threads can only edit a list's items.
  var lines = take_out(edit @by_key, crossing)

  remove_from_each(edit lines, inner)
  put_back(edit @by_key, crossing, lines)
}

// Whether `outer` has more of these lines than `inner` has of those in `across`. It stops at the
// end of the shorter span, since just counting a long one takes longer than reading a short one.
pub fn Lines.spans_more(self, outer: Span<A>, across: Lines<B, A, V>, inner: Span<B>) -> Bool {
  var crossings = narrow(across.by_key.iter(), inner)
  for _ in narrow(@by_key.iter(), outer) {
    if crossings.next() is none { return true }
  }

  false
}

// The number of cells in the first `count` lines.
pub spec fn Lines.start(self, count: Int) -> Int {
  decreases count
  claim result >= 0

  if not (0 < count <= @by_key.entries().size) { return 0 }
  @start(count - 1) + @by_key.entries()[count - 1].value.size
}

// Whether `cells` has the cells of the first `count` lines, line by line.
pub spec fn Lines.is_flattened(self, count: Int, cells: [read Entry<B, V>]) -> Bool {
  0 <= count <= @by_key.entries().size and cells.size == @start(count) and every rank in 0..count {
    line = @by_key.entries()[rank].value.entries()
    @start(rank) + line.size <= cells.size
      and every at in 0..line.size { identical(cells[@start(rank) + at], line[at]) }
  }
}

// Lends every cell's inner key and value, line by line. `size` is the number of them.
pub fn Lines.entries(self, size: Size) -> List<read Entry<B, V>> {
  claim @is_flattened(@by_key.size, result)

  var entries = List<read Entry<B, V>>()
  entries.reserve(size)
  for done, line in @by_key.iter() {
    invariant has_reached(_rest, @by_key.entries(), done), @is_flattened(done, entries)

    prove is_next(@by_key.entries(), done, line)
    spec before = entries
    for at, entry in line.value.iter() {
      invariant has_reached(_rest, line.value.entries(), at), entries.size == before.size + at
      invariant every i in 0..before.size { identical(entries[i], before[i]) }
      invariant every i in 0..at { identical(entries[before.size + i], line.value.entries()[i]) }

      entries.push(entry)
    }
  }

  entries
}

// The outer key of each cell, in the order of `entries`.
pub fn Lines.numbering(self) -> Numbering<A> {
  claim result.is_valid(@start(@by_key.size)) and @is_ranked(@by_key.size, result.ranks)
  claim identical(result.keys, @by_key.entries().map(line => line.key))

  var ranks = List<u32>()
  for rank, line in @by_key.iter() {
    invariant has_reached(_rest, @by_key.entries(), rank), @is_ranked(rank, ranks)

    prove is_next(@by_key.entries(), rank, line)
    ranks.grow_by(line.value.size, as_rank(rank))
  }

  proof @by_key.is_ascending_when_valid()
  Numbering { keys: @by_key.keys(), ranks }
}

// Whether `ranks` has the line of each cell in the first `count` lines.
pub spec fn Lines.is_ranked(self, count: Int, ranks: [u32]) -> Bool {
  ranks.size == @start(count)
    and (every at, rank in ranks { rank < count and @start(rank) <= at < @start(rank + 1) })
    and every rank in 0..count {
      @start(rank + 1) <= ranks.size
        and every at in @start(rank)..@start(rank + 1) { ranks[at] == rank }
    }
}

// Looking a cell up by its numbered keys, among `entries()`, finds what's in the lines.
pub proof fn Lines.listing_has_cell(
  self,
  cells: [read Entry<B, V>],
  outer: Numbering<A>,
  inner: Numbering<B>,
  a: A,
  b: B,
) {
  spec lines = @by_key.entries()
  spec found = last_cell(outer, inner, a, b)

  require @is_flattened(lines.size, cells), @is_ranked(lines.size, outer.ranks)
  require identical(outer.keys, lines.map(line => line.key))
  require every at, cell in cells { inner.has(at, cell.key) }

  claim if @at(a, b) is some(value) {
    0 <= found < cells.size and identical(cells[found].value, value)
  } else {
    found < 0
  }

  if found >= 0 {
    rank = outer.ranks[found]
    place = found - @start(rank)
    prove identical(cells[found], lines[rank].value.entries()[place])
  } else if @at(a, b) is not none {
    rank = index_of(lines, a)
    at = @start(rank) + index_of(lines[rank].value.entries(), b)
    prove @start(rank) <= at < @start(rank + 1)
  }
}
