// Finds the records that have the same keys as an earlier one. That needs none of the caller's
// functions, so it can be shared among threads, each of which takes some of the pairs of keys.
import parallel
import ./buckets { Buckets, Tag, prefetch_distance, scaled }
import ./index { tag_at }
import ./numbering { Numbering, as_rank, min_parallel_cells }

// Each part reads all the ranks to find its own, so more parts would mostly add work.
const max_parts = 4

// The positions of a record, and of an earlier one that has the same keys.
data Repeat { at: Size, earlier: Size }

// Returns, for each record, the position of an earlier one that has the same keys, or else -1.
internal fn earlier_records<R: Key + Ordered, C: Key + Ordered>(
  rows: Numbering<R>,
  columns: Numbering<C>,
) -> List<Int> {
  count = rows.ranks.size
  part_count = if count < min_parallel_cells { 1 } else { max_parts }

  // If there are only a few keys, each hash table is small enough to stay in its core's cache.
  pair_count = u64(as_rank(rows.keys.size)) * as_rank(columns.keys.size)
  capacity = Int(min(pair_count, u64(count))) / part_count
  parts = parallel.filled_by(part_count, part => {
    repeats_among(
      positions_in(part, part_count, rows.ranks, columns.ranks),
      rows.ranks,
      columns.ranks,
      capacity,
    )
  })

  var earlier = List.filled(count, -1)
  for repeats in parts {
    for repeat in repeats { earlier[repeat.at] = repeat.earlier }
  }

  earlier
}

inline fn tag_of(rows: [u32], columns: [u32], at: Int) -> Tag {
  tag_at(rows[at], columns[at], false)
}

inline fn part_of(tag: Tag, part_count: Size) -> Int {
  scaled(tag *% 0x9e37_79b9_7f4a_7c15, part_count)
}

fn positions_in(part: Int, part_count: Size, rows: [u32], columns: [u32]) -> List<Size> {
  var positions = List<Size>()
  for at in 0..rows.size {
    if part_of(tag_of(rows, columns, at), part_count) == part { positions.push(at) }
  }

  positions
}

fn repeats_among(positions: [Size], rows: [u32], columns: [u32], capacity: Size) -> List<Repeat> {
  var firsts = Buckets<Size>.new(capacity), repeats = List<Repeat>()
  for done, at in positions {
    if positions.get(done + prefetch_distance) is some(later) {
      firsts.prefetch(tag_of(rows, columns, later))
    }

    tag = tag_of(rows, columns, at)
    if firsts.get(tag) is some(earlier) {
      repeats.push(Repeat { at, earlier })
    } else {
      firsts.put(tag, at)
    }
  }

  repeats
}
