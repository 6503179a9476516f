// A third copy of a large table's values, in a hash table. Finding a cell in the sorted maps takes
// ten or so trips to memory, one after another, and finding it here takes two or three.
import sorted { SortedMap }
import ./buckets { Buckets, Tag }
import ./numbering { Numbering }

// A smaller table stays in the processor's cache, and is quick without an index.
const min_indexed_cells = 1024

// Gives each key of one axis a half of a tag, which is the high half or the low one. A key stays
// here after its last cell has gone, since taking it out would change another's position.
type Halves<K: Key + Copy + Owned> { keys: Map<K, ()>, shift: Shift }
type Shift = Int where 0 <= it <= 32

fn Halves.of(keys: [K], shift: Shift) -> Halves<K> {
  var halves = Halves<K> { keys: Map(), shift }
  halves.keys.reserve(keys.size)
  for key in keys { halves.keys[key] = () }
  halves
}

inline fn Halves.at(self, position: Int) -> Tag { u64(u32(position + 1)) << @shift }
inline fn Halves.find(self, key: K) -> Tag? { @at(try @keys.position(key)) }
fn Halves.find_or_add(edit self, key: K) -> Tag { @at(@keys.position_or_insert(key, ())) }

pub type Index<R: Key + Ordered + Copy + Owned, C: Key + Ordered + Copy + Owned, V: Copy + Owned> {
  rows: Halves<R>,
  columns: Halves<C>,
  values: Buckets<V>,
}

// Whether a table of this many cells gains from an index.
pub fn is_worth_indexing(size: Int) -> Bool { size >= min_indexed_cells }

// How many cells ahead to ask for a bucket, so that it has come from memory when it's needed.
const prefetch_distance = 16

// Of two cells with the same keys, it keeps the later.
pub fn Index.of<R, C, V, T>(
  rows: Numbering<R>,
  columns: Numbering<C>,
  cells: [T],
  value_of: pure fn(T) -> read V,
) -> Index<R, C, V> {
  var index = Index<R, C, V> {
    rows: Halves.of(rows.keys, 32),
    columns: Halves.of(columns.keys, 0),
    values: Buckets.new(cells.size),
  }

  for at, cell in cells {
    later = at + prefetch_distance
    if later < cells.size {
      index.values.prefetch(index.tag_at(rows.ranks[later], columns.ranks[later]))
    }

    index.values.put(index.tag_at(rows.ranks[at], columns.ranks[at]), value_of(cell))
  }

  index
}

inline fn Index.tag_at(self, row: Int, column: Int) -> Tag { @rows.at(row) | @columns.at(column) }

inline fn Index.tag(self, row: R, column: C) -> Tag? {
  (try @rows.find(row)) | (try @columns.find(column))
}

// Makes sure that it has room for `size` cells.
pub fn Index.make_room(edit self, size: Size) {
  if size > @values.capacity() * 5 / 4 { @values.grow(size * 3 / 2) }
}

// Whether most of its memory is for cells or keys that a table of `size` cells no longer has. It
// takes more than that many removals to make this true, which pays for making another.
pub fn Index.is_wasteful(self, size: Size) -> Bool {
  max(@values.capacity(), @rows.keys.size + @columns.keys.size) > size * 8
}

pub inline fn Index.get(self, row: R, column: C) -> read V? {
  from self

  @values.get(try @tag(row, column))
}

// Asks for a cell's bucket, so that it comes from memory while the caller does something else.
pub fn Index.prefetch(self, row: R, column: C) { @values.prefetch(@tag(row, column) else return) }

pub fn Index.put(edit self, row: R, column: C, take value: V) {
  @values.put(@rows.find_or_add(row) | @columns.find_or_add(column), value)
}

pub fn Index.remove(edit self, row: R, column: C) { @values.remove(@tag(row, column) else return) }

pub fn Index.remove_row(edit self, row: R, cells: SortedMap<C, V>) {
  remove_line(edit @values, @rows.find(row) else return, @columns, cells)
}

pub fn Index.remove_column(edit self, column: C, cells: SortedMap<R, V>) {
  remove_line(edit @values, @columns.find(column) else return, @rows, cells)
}

fn remove_line<K: Key + Ordered + Copy + Owned, V: Copy + Owned>(
  edit values: Buckets<V>,
  line: Tag,
  across: Halves<K>,
  cells: SortedMap<K, V>,
) {
  tags = cells.iter().filter_map((key, _) => line | (try across.find(key)))
  for tag in tags.first_items(prefetch_distance) { values.prefetch(tag) }
  for at, tag in tags {
    if tags.get(at + prefetch_distance) is some(later) { values.prefetch(later) }
    values.remove(tag)
  }
}

pub fn Index.transposed(take self) -> Index<C, R, V> {
  Index { rows, columns, values } = take self
  Index { rows: columns, columns: rows, values }
}
