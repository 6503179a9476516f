// Builds all of a table's rows, or all of its columns, at once. A sorted map is filled many times
// faster in the order of its keys, and separate maps can be filled on separate threads.
//
// The cells are first dealt into batches of neighboring lines. A batch fits in a core's cache, and
// is sorted there.
import parallel
import sorted { SortedMap }
import ./members { Member, lines_of }
import ./numbering { Numbering, min_parallel_cells }

const cells_per_batch = min_parallel_cells / 2
const max_batches = 128
const max_dealers = 16

// Returns a line for each of `outer`'s keys, in batches. Of two cells with the same keys, it keeps
// the later.
internal fn arranged<A: Key + Ordered, B: Key + Ordered + Copy + Owned, V: Copy + Owned, T>(
  outer: Numbering<A>,
  inner: Numbering<B>,
  cells: [T],
  value_of: pure fn(T) -> read V,
) -> List<List<SortedMap<B, V>>> {
  proved require outer.is_valid(cells.size), inner.is_valid(cells.size)
  claim every batch in result {
    every line in batch { line.is_valid() }
  }

  line_count = outer.keys.size
  if cells.size < min_parallel_cells {
    members = List.filled_by(cells.size, at => Member<V> {
      line: outer.ranks[at],
      rank: inner.ranks[at],
      value: value_of(cells[at]),
    })

    return [lines_of<B, V>([members[..]], line_count, inner.keys)]
  }

  // A batch has 2^shift lines.
  shift = ((line_count - 1) / min(cells.size / cells_per_batch, max_batches)).bit_width()
  batch_count = ((line_count - 1) >> shift) + 1
  dealer_count = min(cells.size / cells_per_batch, max_dealers)
  dealt = parallel.filled_by(dealer_count, dealer => {
    (first, end) = (cells.size * dealer / dealer_count, cells.size * (dealer + 1) / dealer_count)
    var sizes = List.filled(batch_count, 0)
    for line in outer.ranks[first..end] { sizes[Int(line) >> shift] += 1 }
    var batches = List.filled(batch_count, List<Member<V>>())
    for batch, size in sizes { batches[batch].reserve_exact(size) }
    for at in first..end {
      batch = Int(outer.ranks[at]) >> shift
      line = u32(Int(outer.ranks[at]) - (batch << shift))
      batches[batch].push(Member { line, rank: inner.ranks[at], value: value_of(cells[at]) })
    }

    batches
  })

  parallel.filled_by(batch_count, batch => {
    pieces = dealt.map(batches => batches[batch][..])
    lines_of<B, V>(pieces, min(1 << shift, line_count - (batch << shift)), inner.keys)
  })
}
