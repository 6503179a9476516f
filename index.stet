// A third copy of a large table's values, in a hash table. Finding a cell in the sorted maps takes
// ten or so trips to memory, one after another, and finding it here takes two or three.
import sorted { SortedMap }
import ./buckets { Buckets, Tag, prefetch_distance }
import ./lists { ascend }
import ./numbering { Numbering, Ranked, last_cell, rank_of, value_at }
import ./walks { has_reached, is_done }

// A smaller table stays in the processor's cache, and is quick without an index.
const min_indexed_cells = 1024

// A cell's tag is made of its keys' positions in `rows` and `columns`. A key stays there after its
// last cell has gone, since taking it out would change another's position.
pub type Index<R: Key + Ordered + Copy + Owned, C: Key + Ordered + Copy + Owned, V: Copy + Owned> {
  rows: Map<R, ()>,
  columns: Map<C, ()>,
  is_transposed: Bool = false,
  values: Buckets<V>,
}
  // No value is waiting at a position that a new key would be given.
  claim every row: Position, column: Position {
    if row >= @rows.size or column >= @columns.size {
      @values.at(tag_at(row, column, @is_transposed)) is none
    }
  }

// The most keys that a Map can hold.
pub const max_keys = (1 << 32) - 1

type Position = Int where 0 <= it < max_keys

inline fn find<K: Key>(keys: Map<K, ()>, key: K) -> Position? { Position(try keys.position(key)) }

pub inline fn tag_at(row: Position, column: Position, is_transposed: Bool) -> Tag {
  (high, low) = if is_transposed { (column, row) } else { (row, column) }
  u64(high) * (1 << 32) + u64(low) + 1
}

// The value of a cell, or none.
pub spec fn Index.at(self, row: R, column: C) -> V? {
  opaque
  if @tag(row, column) is some(tag) { @values.at(tag) } else { none }
}

// Whether a table of this many cells gains from an index.
pub fn is_worth_indexing(size: Int) -> Bool { size >= min_indexed_cells }

// Of two cells with the same keys, it keeps the later.
internal fn Index.of<R, C, V, T>(
  rows: Numbering<R>,
  columns: Numbering<C>,
  cells: [T],
  value_of: pure fn(T) -> read V,
) -> Index<R, C, V> {
  proved require rows.is_valid(cells.size), columns.is_valid(cells.size)
  claim every r: R, c: C {
    identical(result.at(r, c), value_at<T, V>(cells, value_of, last_cell(rows, columns, r, c)))
  }

  Index {
    rows: positions_of(rows.keys),
    columns: positions_of(columns.keys),
    values: tagged<V, T>(Ranked { outer: rows.ranks, inner: columns.ranks, cells }, value_of),
  }
}

// Returns a map in which each key's position is its rank.
fn positions_of<K: Key + Ordered + Copy + Owned>(keys: [K]) -> Map<K, ()> {
  proved require ascend(keys)
  claim result.size == keys.size
  claim every key: K { (result.position(key) else -1) == rank_of(keys, key) }

  var positions = Map<K, ()>()
  positions.reserve(keys.size)
  for done, key in keys {
    invariant positions.size == done
    invariant every at in 0..done { positions.entry_list()[at].key == keys[at] }

    positions[key] = ()
  }

  positions
}

// Stores each value under the tag of its ranks.
fn tagged<V: Copy + Owned, T>(ranked: Ranked<T>, value_of: pure fn(T) -> read V) -> Buckets<V> {
  proved require every rank in ranked.outer { rank < max_keys }
  proved require every rank in ranked.inner { rank < max_keys }
  claim every row: Position, column: Position {
    identical(
      result.at(tag_at(row, column, false)),
      ranked.last_value<V>(value_of, 0, ranked.cells.size, row, column),
    )
  }

  var values = Buckets<V>.new(ranked.cells.size)
  for at, cell in ranked.cells {
    invariant every row: Position, column: Position {
      identical(
        values.at(tag_at(row, column, false)),
        ranked.last_value<V>(value_of, 0, at, row, column),
      )
    }

    later = at + prefetch_distance
    if later < ranked.cells.size {
      values.prefetch(tag_at(ranked.outer[later], ranked.inner[later], false))
    }

    values.put(tag_at(ranked.outer[at], ranked.inner[at], false), value_of(cell))
  }

  values
}

inline fn Index.tag(self, row: R, column: C) -> Tag? {
  tag_at(try find(@rows, row), try find(@columns, column), @is_transposed)
}

// Makes sure that `size` cells would overfill it by at most a quarter.
pub fn Index.make_room(edit self, size: Size) {
  claim size * 4 <= @values.capacity() * 5
  claim every r: R, c: C { identical(@at(r, c), (old self).at(r, c)) }

  if size > @values.capacity() * 5 / 4 { @values.grow(size * 3 / 2) }
}

// Whether most of its memory is for cells or keys that a table of `size` cells no longer has. It
// takes more than that many removals to make this true, which pays for making another.
pub fn Index.is_wasteful(self, size: Size) -> Bool {
  max(@values.capacity(), @rows.size + @columns.size) > size * 8
}

pub inline fn Index.get(self, row: R, column: C) -> read V? {
  from self
  claim identical(result, @at(row, column))

  @values.get(try @tag(row, column))
}

// Asks for a cell's bucket, so that it comes from memory while the caller does something else.
pub fn Index.prefetch(self, row: R, column: C) { @values.prefetch(@tag(row, column) else return) }

pub fn Index.put(edit self, row: R, column: C, take value: V) {
  claim every r: R, c: C {
    identical(
      @at(r, c),
      if r == row and c == column { some(old value) } else { (old self).at(r, c) },
    )
  }

  @values.put(
    tag_at(find_or_add(edit @rows, row), find_or_add(edit @columns, column), @is_transposed),
    value,
  )
}

inline fn find_or_add<K: Key + Copy + Owned>(edit keys: Map<K, ()>, key: K) -> Position {
  claim result == ((old keys).position(key) else old keys.size)
  claim keys.size == max(old keys.size, result + 1)
  claim every other: K {
    keys.position(other)
      == if other == key { some(Int(result)) } else { (old keys).position(other) }
  }

  keys.position_or_insert(key, ())
}

pub fn Index.remove(edit self, row: R, column: C) {
  claim every r: R, c: C {
    identical(@at(r, c), if r == row and c == column { none } else { (old self).at(r, c) })
  }

  @values.remove(@tag(row, column) else return)
}

// Removes those of a row's cells that are in `cells`.
internal fn Index.remove_row(edit self, row: R, cells: SortedMap<C, V>) {
  proved require cells.is_valid()
  claim every r: R, c: C {
    identical(
      @at(r, c),
      if r == row and cells.value_of(c) is not none { none } else { (old self).at(r, c) },
    )
  }

  line = find(@rows, row) else return
  @values.remove_all(tags_of_line(line, @columns, @is_transposed, cells))
}

internal fn Index.remove_column(edit self, column: C, cells: SortedMap<R, V>) {
  proved require cells.is_valid()
  claim every r: R, c: C {
    identical(
      @at(r, c),
      if c == column and cells.value_of(r) is not none { none } else { (old self).at(r, c) },
    )
  }

  line = find(@columns, column) else return
  @values.remove_all(tags_of_line(line, @rows, not @is_transposed, cells))
}

fn tags_of_line<K: Key + Ordered + Copy + Owned, V: Copy + Owned>(
  line: Position,
  across: Map<K, ()>,
  is_transposed: Bool,
  cells: SortedMap<K, V>,
) -> List<Tag> {
  proved require cells.is_valid()
  claim every other: Position, key: K {
    if across.position(key) is some(at) {
      result.has(tag_at(other, at, is_transposed))
        == (other == line and cells.value_of(key) is not none)
    }
  }

  var tags = List<Tag>()
  for done, cell in cells.iter() {
    invariant has_reached(_rest, cells.entries(), done)
    invariant every other: Position, key: K {
      if across.position(key) is some(at) {
        tags.has(tag_at(other, at, is_transposed))
          == (other == line and is_done(cells.entries(), done, key))
      }
    }

    if find(across, cell.key) is some(at) { tags.push(tag_at(line, at, is_transposed)) }
  }

  tags
}

pub fn Index.transposed(take self) -> Index<C, R, V> {
  claim every r: R, c: C { identical(result.at(c, r), (old self).at(r, c)) }

  Index { rows, columns, is_transposed, values } = take self
  Index { rows: columns, columns: rows, is_transposed: not is_transposed, values }
}
