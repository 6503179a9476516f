// Finds the records that have the same keys as an earlier one. That needs none of the caller's
// functions, so it can be shared among threads, each of which takes some of the pairs of keys.
import parallel
import ./buckets { Buckets, Tag, prefetch_distance, scaled }
import ./index { max_keys, tag_at }
import ./lists { ascend }
import ./numbering { Numbering, as_rank, min_parallel_cells }

// Each part reads all the ranks to find its own, so more parts would mostly add work.
const max_parts = 4

// The positions of a record, and of an earlier one that has the same keys.
data Repeat { at: Size, earlier: Size }

// Whether two records have the same keys, going by their ranks.
pub spec fn are_alike(rows: [u32], columns: [u32], a: Int, b: Int) -> Bool {
  count = min(rows.size, columns.size)
  0 <= a < count and 0 <= b < count and rows[a] == rows[b] and columns[a] == columns[b]
}

// Whether `link` is an earlier record that's like the one at `at`, or is negative and there's none.
pub spec fn is_link(rows: [u32], columns: [u32], at: Int, link: Int) -> Bool {
  if link < 0 {
    every earlier in 0..at { not are_alike(rows, columns, earlier, at) }
  } else {
    link < at and are_alike(rows, columns, link, at)
  }
}

// Whether each record has both of its ranks, and they fit in a tag.
spec fn have_tags(rows: [u32], columns: [u32]) -> Bool {
  rows.size == columns.size
    and (every rank in rows { rank < max_keys })
    and every rank in columns { rank < max_keys }
}

// Returns, for each record, the position of an earlier one that has the same keys, or else -1.
internal fn earlier_records<R: Key + Ordered, C: Key + Ordered>(
  rows: Numbering<R>,
  columns: Numbering<C>,
) -> List<Int> {
  proved require rows.is_valid(rows.ranks.size), columns.is_valid(rows.ranks.size)
  claim result.size == rows.ranks.size
  claim every at, link in result { is_link(rows.ranks, columns.ranks, at, link) }

  count = rows.ranks.size
  part_count = if count < min_parallel_cells { 1 } else { max_parts }

  // If there are only a few keys, each hash table is small enough to stay in its core's cache.
  pair_count = u64(as_rank(rows.keys.size)) * as_rank(columns.keys.size)
  capacity = Int(min(pair_count, u64(count))) / part_count
  parts = parallel.filled_by(
    part_count,
    part => repeats_in(part, part_count, rows.ranks, columns.ranks, capacity),
  )

  var links = List.filled(count, -1)
  for done, repeats in parts {
    for repeat in repeats {
      invariant every at, link in links { link < 0 or is_link(rows.ranks, columns.ranks, at, link) }
      invariant every part in 0..done {
        every each in parts[part] { links[each.at] >= 0 }
      }

      links[repeat.at] = repeat.earlier
    }
  }

  prove every at in 0..count {
    every earlier in 0..at {
      if are_alike(rows.ranks, columns.ranks, earlier, at) {
        has_repeat_at(parts[part_of(tag_of(rows.ranks, columns.ranks, at), part_count)], at)
      }
    }
  }

  links
}

spec fn has_repeat_at(repeats: [Repeat], at: Int) -> Bool {
  any repeat in repeats { repeat.at == at }
}

inline fn tag_of(rows: [u32], columns: [u32], at: Int) -> Tag {
  tag_at(rows[at], columns[at], false)
}

inline fn part_of(tag: Tag, part_count: Size) -> Int {
  claim if part_count > 0 { 0 <= result < part_count }

  scaled(tag *% 0x9e37_79b9_7f4a_7c15, part_count)
}

// Returns the repeats among one part's records.
fn repeats_in(
  part: Int,
  part_count: Size,
  rows: [u32],
  columns: [u32],
  capacity: Size,
) -> List<Repeat> {
  proved require have_tags(rows, columns)
  claim every repeat in result { is_link(rows, columns, repeat.at, repeat.earlier) }
  claim every at in 0..rows.size {
    every earlier in 0..at {
      is_own = part_of(tag_of(rows, columns, at), part_count) == part
      if is_own and are_alike(rows, columns, earlier, at) { has_repeat_at(result, at) }
    }
  }

  positions = positions_in(part, part_count, rows, columns)
  var firsts = Buckets<Size>.new(capacity), repeats = List<Repeat>()
  for done, at in positions {
    invariant every tag: Tag {
      if firsts.at(tag) is some(first) {
        first < rows.size
          and tag_of(rows, columns, first) == tag
          and (done == positions.size or first < positions[done])
      }
    }

    invariant every i in 0..done { firsts.at(tag_of(rows, columns, positions[i])) is not none }
    invariant every j in 0..done {
      every i in 0..j {
        if are_alike(rows, columns, positions[i], positions[j]) {
          has_repeat_at(repeats, positions[j])
        }
      }
    }

    if positions.get(done + prefetch_distance) is some(later) {
      firsts.prefetch(tag_of(rows, columns, later))
    }

    tag = tag_of(rows, columns, at)
    if firsts.get(tag) is some(earlier) {
      repeats.push(Repeat { at, earlier })
    } else {
      firsts.put(tag, at)
    }
  }

  repeats
}

fn positions_in(part: Int, part_count: Size, rows: [u32], columns: [u32]) -> List<Size> {
  proved require have_tags(rows, columns)
  claim ascend(result) and every at in result { at < rows.size }
  claim every at in 0..rows.size {
    if part_of(tag_of(rows, columns, at), part_count) == part { result.has(at) }
  }

  var positions = List<Size>()
  for at in 0..rows.size {
    invariant ascend(positions) and every each in positions { each < at }

    if part_of(tag_of(rows, columns, at), part_count) == part { positions.push(at) }
  }

  positions
}
