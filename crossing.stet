// The steps by which a long row's cells are removed from their columns on several threads, or a
// long column's from their rows.
import sorted { SortedMap, index_of }
import ./walks { has_reached, is_done, is_next }

// The number of cells in some lines.
pub spec fn total_of<A: Key + Ordered, B: Key + Ordered, V>(
  by_key: SortedMap<A, SortedMap<B, V>>,
) -> Int {
  by_key.entries().sum(line => line.value.size)
}

// Returns the lines that `crossing` has keys for, and leaves empty ones in their places.
internal fn take_out<A: Key + Ordered + Copy + Owned, B: Key + Ordered + Copy + Owned, V: Copy + Owned>(
  edit by_key: SortedMap<A, SortedMap<B, V>>,
  crossing: SortedMap<A, V>,
) -> List<SortedMap<B, V>> {
  spec cells = crossing.entries()

  proved require by_key.is_valid(), crossing.is_valid()
  proved require every cell in cells { by_key.value_of(cell.key) is not none }
  claim by_key.is_valid() and result.size == cells.size
  claim total_of(by_key) + result.sum(line => line.size) == total_of(old by_key)
  claim every at, line in result { identical((old by_key).value_of(cells[at].key), some(line)) }
  claim every a: A {
    if index_of(cells, a) >= 0 {
      by_key.value_of(a) is some(line) and line.size == 0
    } else {
      identical(by_key.value_of(a), (old by_key).value_of(a))
    }
  }

  var lines = List<SortedMap<B, V>>()
  lines.reserve(crossing.size)
  for done, entry in crossing.iter() {
    invariant has_reached(_rest, cells, done), by_key.is_valid(), lines.size == done
    invariant total_of(by_key) + lines.sum(line => line.size) == total_of(old by_key)
    invariant every at, line in lines {
      identical((old by_key).value_of(cells[at].key), some(line))
    }

    invariant every a: A {
      if is_done(cells, done, a) {
        by_key.value_of(a) is some(line) and line.size == 0
      } else {
        identical(by_key.value_of(a), (old by_key).value_of(a))
      }
    }

    prove is_next(cells, done, entry)
    edit line = by_key.get(entry.key) else never
    lines.push(replace(edit line, SortedMap.new()))
  }

  lines
}

internal fn remove_from_each<B: Key + Ordered + Copy + Owned, V: Copy + Owned>(
  edit lines: [SortedMap<B, V>],
  inner: B,
) {
  spec were = old lines
  spec is_in_each = every line in were { line.value_of(inner) is not none }

  proved require every line in lines { line.is_valid() }
  claim every at, line in lines { is_without(line, were[at], inner) }
  claim if is_in_each {
    lines.sum(line => line.size) == were.sum(line => line.size) - lines.size
  }

  lines.parallel_each((done, edit line) => {
    invariant if is_in_each {
      lines.sum(each => each.size) == were.sum(each => each.size) - done
    }

    _ = line.remove(inner)
  })
}

spec fn is_without<B: Key + Ordered, V>(
  line: SortedMap<B, V>,
  whole: SortedMap<B, V>,
  inner: B,
) -> Bool {
  line.is_valid() and every b: B {
    identical(line.value_of(b), if b == inner { none } else { whole.value_of(b) })
  }
}

// Undoes `take_out`, except that it drops each line that's now empty.
internal fn put_back<A: Key + Ordered + Copy + Owned, B: Key + Ordered + Copy + Owned, V: Copy + Owned>(
  edit by_key: SortedMap<A, SortedMap<B, V>>,
  crossing: SortedMap<A, V>,
  take lines: List<SortedMap<B, V>>,
) {
  spec cells = crossing.entries()
  spec given = old lines

  proved require by_key.is_valid(), crossing.is_valid(), lines.size == cells.size
  proved require every cell in cells { by_key.value_of(cell.key) is some(line) and line.size == 0 }
  claim by_key.is_valid()
  claim total_of(by_key) == total_of(old by_key) + given.sum(line => line.size)
  claim every a: A {
    at = index_of(cells, a)
    identical(
      by_key.value_of(a),
      if at < 0 { (old by_key).value_of(a) } else { unless_empty(given[at]) },
    )
  }

  for done, entry in crossing.iter() {
    invariant has_reached(_rest, cells, done), by_key.is_valid(), lines.size == given.size
    invariant every at in done..lines.size { identical(lines[at], given[at]) }
    invariant total_of(by_key) == total_of(old by_key) + given[..done].sum(line => line.size)
    invariant every a: A {
      at = index_of(cells, a)
      identical(
        by_key.value_of(a),
        if 0 <= at < done { unless_empty(given[at]) } else { (old by_key).value_of(a) },
      )
    }

    prove is_next(cells, done, entry)
    prove by_key.value_of(entry.key) is some(blank) and blank.size == 0
    if lines[done].is_empty() {
      _ = by_key.remove(entry.key)
    } else {
      edit line = by_key.get(entry.key) else never
      swap(edit line, edit lines[done])
    }
  }
}

pub spec fn unless_empty<B: Key + Ordered, V>(line: SortedMap<B, V>) -> SortedMap<B, V>? {
  if line.size == 0 { none } else { some(line) }
}
