// Collects a new table's cells, line by line, from the tables that it's made of. Their functions
// are called here, in order and on one thread. Making maps of the cells is left to arranging.stet.
import parallel
import sorted { Iter }
import ./lines { Lines, min_parallel_lines }
import ./numbering { Numbering }
import ./pairing { Union, matches }
import ./span { Span, narrow }

// A cell of a line. It borrows its key from the table that it came from.
pub data DraftCell<B, V> { key: read B, value: V }

// Cells in ascending order of their outer keys.
pub data Draft<A: Key + Ordered + Copy + Owned, B: Key + Ordered + Copy + Owned, V: Copy + Owned> {
  outer: Numbering<A>,
  cells: List<DraftCell<B, V>>,
}

fn Draft.new(capacity: Int = 0) -> Draft<A, B, V> {
  var draft = Draft<A, B, V> { outer: Numbering { keys: [], ranks: [] }, cells: [] }
  draft.cells.reserve(capacity)
  draft.outer.ranks.reserve(capacity)
  draft
}

// Makes a line of the cells that were added since the last one, if there are any.
fn Draft.end_line(edit self, key: A) {
  if @cells.size == @outer.ranks.size { return }
  @outer.ranks.grow_to(@cells.size, u32(@outer.keys.size))
  @outer.keys.push(key)
}

pub fn Draft.within(lines: Lines<A, B, V>, outer: Span<A>, inner: Span<B>) -> Draft<A, B, V> {
  from lines

  crossed = narrow(lines.by_key.iter(), outer)
  var whole = List<Iter<B, V>>()
  for line in crossed { whole.push(line.value.iter()) }
  inside = map_lines(whole, cells => narrow(cells, inner))
  var draft = Draft<A, B, V>.new(inside.sum(cells => cells.count()))
  for at, line in crossed {
    for cell in copy inside[at] {
      draft.cells.push(DraftCell { key: cell.key, value: cell.value })
    }

    draft.end_line(line.key)
  }

  draft
}

// `size` is the number of cells in `lines`.
pub fn Draft.mapped<A, B, U, V: Copy + Owned, E>(
  lines: Lines<A, B, V>,
  size: Size,
  f: fn(A, B, V) -> U fails E,
) -> Draft<A, B, U> fails E {
  from lines

  var draft = Draft<A, B, U>.new(size)
  for line in lines.by_key.iter() {
    for cell in line.value.iter() {
      draft.cells.push(DraftCell { key: cell.key, value: f(line.key, cell.key, cell.value) })
    }

    draft.end_line(line.key)
  }

  draft
}

pub fn Draft.intersection<A, B, U, V: Copy + Owned, W: Copy + Owned, E>(
  ours: Lines<A, B, V>,
  theirs: Lines<A, B, W>,
  combine: fn(V, W) -> U fails E,
) -> Draft<A, B, U> fails E {
  from ours, theirs

  var draft = Draft<A, B, U>.new()
  lines = matches(ours.by_key, theirs.by_key)
  shared = map_lines(lines, line => matches(line.ours, line.theirs))
  for at, cells in shared {
    for cell in cells {
      draft.cells.push(DraftCell { key: cell.key, value: combine(cell.ours, cell.theirs) })
    }

    draft.end_line(lines[at].key)
  }

  draft
}

// `size` is the number of cells in both, which is at most twice as many as there will be.
pub fn Draft.union<A, B, U, V: Copy + Owned, W: Copy + Owned, E>(
  ours: Lines<A, B, V>,
  theirs: Lines<A, B, W>,
  size: Size,
  combine: fn(V?, W?) -> U fails E,
) -> Draft<A, B, U> fails E {
  from ours, theirs

  var draft = Draft<A, B, U>.new(size)
  for line in Union.of(ours.by_key, theirs.by_key) {
    match line {
      :ours(our) => for cell in our.value.iter() {
        draft.cells.push(DraftCell { key: cell.key, value: combine(some(cell.value), none) })
      }
      :theirs(their) => for cell in their.value.iter() {
        draft.cells.push(DraftCell { key: cell.key, value: combine(none, some(cell.value)) })
      }
      :both(our, their) => for cell in Union.of(our.value, their.value) {
        value = match cell {
          :ours(a) => combine(some(a.value), none)
          :theirs(b) => combine(none, some(b.value))
          :both(a, b) => combine(some(a.value), some(b.value))
        }

        draft.cells.push(DraftCell { key: cell.key(), value })
      }
    }

    draft.end_line(line.key())
  }

  draft
}

fn map_lines<T, U>(lines: [T], f: pure fn(T) -> U) -> List<U> {
  if lines.size < min_parallel_lines { lines.map(f) } else { parallel.map(lines, f) }
}
