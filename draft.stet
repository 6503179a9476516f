// Collects a new table's cells, line by line, from the tables that it's made of. Their functions
// are called here, in order and on one thread. Making maps of the cells is left to arranging.stet.
import parallel
import sorted { Iter }
import ./lines { Lines, min_parallel_lines }
import ./numbering { Numbered, Numbering }
import ./pairing { Union, matches }
import ./span { Span, narrow }

// Cells in ascending order of their outer keys. It borrows their inner keys from the tables that
// they came from.
pub data Draft<A: Key + Ordered + Copy + Owned, B: Key + Ordered + Copy + Owned, V: Copy + Owned> {
  outer: Numbering<A>,
  inner: List<read B>,
  values: List<V>,
}

fn Draft.new(capacity: Int) -> Draft<A, B, V> {
  var draft = Draft<A, B, V> { outer: Numbering { keys: [], ranks: [] }, inner: [], values: [] }
  draft.outer.ranks.reserve(capacity)
  draft.inner.reserve(capacity)
  draft.values.reserve(capacity)
  draft
}

inline fn Draft.add(edit self, take key: read B, take value: V) {
  @inner.push(key)
  @values.push(value)
}

// Makes a line of the cells that were added since the last one, if there are any.
fn Draft.end_line(edit self, key: A) {
  if @values.size == @outer.ranks.size { return }
  @outer.ranks.grow_to(@values.size, u32(@outer.keys.size))
  @outer.keys.push(key)
}

pub fn Draft.numbered(take self) -> Numbered<A, B, V> {
  Draft { outer, inner, values } = take self
  Numbered { outer, inner: Numbering<B>.of(inner, key => key), values }
}

pub fn Draft.within(lines: Lines<A, B, V>, outer: Span<A>, inner: Span<B>) -> Draft<A, B, V> {
  from lines

  crossed = narrow(lines.by_key.iter(), outer)
  var whole = List<Iter<B, V>>()
  for line in crossed { whole.push(line.value.iter()) }
  inside = map_lines(whole, cells => narrow(cells, inner))
  var draft = Draft<A, B, V>.new(inside.sum(cells => cells.count()))
  for at, line in crossed {
    for cell in copy inside[at] { draft.add(cell.key, cell.value) }
    draft.end_line(line.key)
  }

  draft
}

// `size` is the number of cells in `lines`.
pub fn Draft.mapped<A, B, U, V: Copy + Owned, E>(
  lines: Lines<A, B, V>,
  size: Size,
  f: fn(A, B, V) -> U fails E,
) -> Draft<A, B, U> fails E {
  from lines

  var draft = Draft<A, B, U>.new(size)
  for line in lines.by_key.iter() {
    for cell in line.value.iter() { draft.add(cell.key, f(line.key, cell.key, cell.value)) }
    draft.end_line(line.key)
  }

  draft
}

pub fn Draft.intersection<A, B, U, V: Copy + Owned, W: Copy + Owned, E>(
  ours: Lines<A, B, V>,
  theirs: Lines<A, B, W>,
  combine: fn(V, W) -> U fails E,
) -> Draft<A, B, U> fails E {
  from ours, theirs

  lines = matches(ours.by_key, theirs.by_key)
  shared = map_lines(lines, line => matches(line.ours, line.theirs))
  var draft = Draft<A, B, U>.new(shared.sum(cells => cells.size))
  for at, cells in shared {
    for cell in cells { draft.add(cell.key, combine(cell.ours, cell.theirs)) }
    draft.end_line(lines[at].key)
  }

  draft
}

// `size` is the number of cells in both, which is at most twice as many as there will be.
pub fn Draft.union<A, B, U, V: Copy + Owned, W: Copy + Owned, E>(
  ours: Lines<A, B, V>,
  theirs: Lines<A, B, W>,
  size: Size,
  combine: fn(V?, W?) -> U fails E,
) -> Draft<A, B, U> fails E {
  from ours, theirs

  var draft = Draft<A, B, U>.new(size)
  for line in Union.of(ours.by_key, theirs.by_key) {
    match line {
      :ours(our) => for cell in our.value.iter() {
        draft.add(cell.key, combine(some(cell.value), none))
      }
      :theirs(their) => for cell in their.value.iter() {
        draft.add(cell.key, combine(none, some(cell.value)))
      }
      :both(our, their) => for cell in Union.of(our.value, their.value) {
        value = match cell {
          :ours(a) => combine(some(a.value), none)
          :theirs(b) => combine(none, some(b.value))
          :both(a, b) => combine(some(a.value), some(b.value))
        }

        draft.add(cell.key(), value)
      }
    }

    draft.end_line(line.key())
  }

  draft
}

fn map_lines<T, U>(lines: [T], f: pure fn(T) -> U) -> List<U> {
  if lines.size < min_parallel_lines { lines.map(f) } else { parallel.map(lines, f) }
}
