// Builds all of a table's rows, or all of its columns, at once. A sorted map is filled many times
// faster in the order of its keys, and separate maps can be filled on separate threads.
//
// The cells are first dealt into batches of neighboring lines. A batch fits in a core's cache, and
// is sorted there.
import parallel
import sorted { SortedMap }
import ./members { Member, last_at, later_members_win, lines_of }
import ./numbering { Ranked, ascend, min_parallel_cells, rank_of, value_at }
import ./walks { joined }

const cells_per_batch = min_parallel_cells / 2
const max_batches = 128
const max_dealers = 16

type Shift = Int where 0 <= it <= 56

// Returns a line for each outer rank below `line_count`, in batches. `keys` has the key of each
// inner rank. Of two cells with the same ranks, it keeps the later.
internal fn arranged<B: Key + Ordered + Copy + Owned, V: Copy + Owned, T>(
  ranked: Ranked<T>,
  value_of: pure fn(T) -> read V,
  line_count: Size,
  keys: [B],
) -> List<List<SortedMap<B, V>>> {
  proved require ascend(keys), every rank in ranked.outer { rank < line_count }
  claim joined(result, result.size).size == line_count
  claim are_lines<B, V, T>(joined(result, result.size), 0, ranked, value_of, keys)

  size = ranked.cells.size
  if size < min_parallel_cells {
    return [all_lines<B, V, T>(ranked, value_of, line_count, keys)]
  }

  // A batch has 2^shift lines.
  shift: Shift = ((line_count - 1) / min(size / cells_per_batch, max_batches)).bit_width()
  batch_count = ((line_count - 1) >> shift) + 1
  dealer_count = min(size / cells_per_batch, max_dealers)
  bounds = even_bounds(size, dealer_count)
  dealt = parallel.filled_by(dealer_count, dealer => {
    deal<V, T>(ranked, value_of, bounds[dealer], bounds[dealer + 1], shift, batch_count)
  })

  batches = parallel.filled_by(batch_count, batch => {
    lines_of<B, V>(pieces_of(dealt, batch), min(1 << shift, line_count - (batch << shift)), keys)
  })

  prove every batch, lines in batches {
    are_lines<B, V, T>(lines, batch << shift, ranked, value_of, keys)
  } by {
    pieces_join_up<V, T>(
      pieces_of(dealt, batch),
      dealer_count,
      batch,
      shift,
      bounds,
      ranked,
      value_of,
    )
  }

  proof batches_join_up<B, V, T>(batches, batch_count, shift, line_count, ranked, value_of, keys)
  batches
}

// Whether each of `lines` has just the cells of its outer rank, counting from `first`.
pub spec fn are_lines<B: Key + Ordered, V, T>(
  lines: [SortedMap<B, V>],
  first: Int,
  ranked: Ranked<T>,
  value_of: pure fn(T) -> read V,
  keys: [B],
) -> Bool {
  every at, line in lines {
    line.is_valid() and every b: B {
      identical(
        line.value_of(b),
        ranked.last_value<V>(value_of, 0, ranked.cells.size, first + at, rank_of(keys, b)),
      )
    }
  }
}

// Builds a small table's lines as one batch.
fn all_lines<B: Key + Ordered + Copy + Owned, V: Copy + Owned, T>(
  ranked: Ranked<T>,
  value_of: pure fn(T) -> read V,
  line_count: Size,
  keys: [B],
) -> List<SortedMap<B, V>> {
  proved require ascend(keys)
  claim result.size == line_count and are_lines<B, V, T>(result, 0, ranked, value_of, keys)

  var members = List<Member<V>>()
  members.reserve_exact(ranked.cells.size)
  for at, cell in ranked.cells {
    invariant every line: Int, rank: Int {
      identical(last_at(members, line, rank), ranked.last_value<V>(value_of, 0, at, line, rank))
    }

    add_member(edit members, Member {
      line: ranked.outer[at],
      rank: ranked.inner[at],
      value: value_of(cell),
    })
  }

  lines_of<B, V>([members[..]], line_count, keys)
}

inline fn add_member<V>(edit members: List<Member<V>>, take member: Member<V>) {
  claim has_gained(members, old members, member.line, member.rank, some(member.value))

  members.push(member)
}

// Whether `value` is now the last at one line and rank, and nothing else has changed.
spec fn has_gained<V>(
  after: [Member<V>],
  before: [Member<V>],
  line: Int,
  rank: Int,
  value: V?,
) -> Bool {
  every l: Int, r: Int {
    identical(
      last_at(after, l, r),
      if l == line and r == rank { value } else { last_at(before, l, r) },
    )
  }
}

// Splits `size` items into `count` nearly equal parts, and returns where they start and end.
fn even_bounds(size: Size, count: Size) -> List<Size> {
  require 1 <= count <= max_dealers
  claim result.size == count + 1 and result[0] == 0 and result[count] == size
  claim every part in 0..count { result[part] <= result[part + 1] <= size }

  List.filled_by(count + 1, part => size * part / count)
}

// Whether `members` has just those of the cells in `first..end` that are in this batch's lines.
spec fn is_dealt<V, T>(
  members: [Member<V>],
  batch: Int,
  shift: Shift,
  ranked: Ranked<T>,
  value_of: pure fn(T) -> read V,
  first: Int,
  end: Int,
) -> Bool {
  opaque
  every line in 0..1 << shift {
    every rank: Int {
      identical(
        last_at(members, line, rank),
        ranked.last_value<V>(value_of, first, end, (batch << shift) + line, rank),
      )
    }
  }
}

// Deals the cells in `first..end` into their batches.
fn deal<V: Copy + Owned, T>(
  ranked: Ranked<T>,
  value_of: pure fn(T) -> read V,
  first: Size,
  end: Size,
  shift: Shift,
  batch_count: Size,
) -> List<List<Member<V>>> {
  claim result.size == batch_count
  claim every batch, members in result {
    is_dealt<V, T>(members, batch, shift, ranked, value_of, first, end)
  }

  var batches = empty_batches<V>(ranked.outer[first..end], shift, batch_count)
  for at in first..end {
    invariant every batch, members in batches {
      is_dealt<V, T>(members, batch, shift, ranked, value_of, first, at)
    }

    (batch, line) = batch_and_line(ranked.outer[at], shift)
    spec before = batches
    add_member(edit batches[batch], Member {
      line,
      rank: ranked.inner[at],
      value: value_of(ranked.cells[at]),
    })

    prove every each in 0..batch_count {
      is_dealt<V, T>(batches[each], each, shift, ranked, value_of, first, at + 1)
    } by {
      one_more_is_dealt<V, T>(before[each], batches[each], each, shift, ranked, value_of, first, at)
    }
  }

  batches
}

// A batch gains a cell just if the cell is in one of its lines.
proof fn one_more_is_dealt<V, T>(
  before: [Member<V>],
  after: [Member<V>],
  batch: Int,
  shift: Shift,
  ranked: Ranked<T>,
  value_of: pure fn(T) -> read V,
  first: Int,
  at: Int,
) {
  require 0 <= first <= at < ranked.cells.size
  require is_dealt<V, T>(before, batch, shift, ranked, value_of, first, at)
  require if 0 <= ranked.outer[at] - (batch << shift) < 1 << shift {
    has_gained(
      after,
      before,
      ranked.outer[at] - (batch << shift),
      ranked.inner[at],
      value_at<T, V>(ranked.cells, value_of, at),
    )
  } else {
    identical(after, before)
  }

  claim is_dealt<V, T>(after, batch, shift, ranked, value_of, first, at + 1)

  prove every line in 0..1 << shift {
    every rank: Int {
      identical(
        last_at(after, line, rank),
        ranked.last_value<V>(value_of, first, at + 1, (batch << shift) + line, rank),
      )
    }
  } by {
    ranked.next_cell_wins<V>(value_of, first, at, (batch << shift) + line, rank)
  }
}

// Returns batches that have just enough room for cells with these outer ranks.
fn empty_batches<V: Copy + Owned>(
  outer: [u32],
  shift: Shift,
  count: Size,
) -> List<List<Member<V>>> {
  claim result.size == count and every members in result { members.is_empty() }

  var sizes = List.filled(count, 0)
  for line in outer { sizes[Int(line) >> shift] += 1 }
  var batches = List.filled(count, List<Member<V>>())
  for batch, size in sizes {
    invariant every members in batches { members.is_empty() }

    batches[batch].reserve_exact(size)
  }

  batches
}

// Returns the batch of an outer rank, and its line there. No other pair stands for that rank.
inline fn batch_and_line(rank: u32, shift: Shift) -> (Size, u32) {
  claim result.1 < 1 << shift and (result.0 << shift) + result.1 == rank
  claim every batch: Size {
    batch == result.0 or rank < batch << shift or (batch << shift) + (1 << shift) <= rank
  }

  batch = Int(rank) >> shift
  (batch, u32(Int(rank) - (batch << shift)))
}

// Returns what each dealer gave to one batch.
fn pieces_of<V>(dealt: [List<List<Member<V>>>], batch: Size) -> List<[Member<V>]> {
  claim result.size == dealt.size
  claim every dealer, piece in result {
    batch < dealt[dealer].size and identical(piece, dealt[dealer][batch])
  }

  dealt.map(batches => batches[batch][..])
}

// The first `count` dealers' pieces together have the batch's share of all of their cells.
proof fn pieces_join_up<V, T>(
  pieces: [[Member<V>]],
  count: Int,
  batch: Int,
  shift: Shift,
  bounds: [Size],
  ranked: Ranked<T>,
  value_of: pure fn(T) -> read V,
) {
  require 0 <= count <= pieces.size, bounds.size == pieces.size + 1, bounds[0] == 0
  require every dealer, piece in pieces {
    (first, end) = (bounds[dealer], bounds[dealer + 1])
    first <= end and is_dealt<V, T>(piece, batch, shift, ranked, value_of, first, end)
  }

  decreases count

  claim is_dealt<V, T>(joined(pieces, count), batch, shift, ranked, value_of, 0, bounds[count])

  if count == 0 { return }
  pieces_join_up<V, T>(pieces, count - 1, batch, shift, bounds, ranked, value_of)
  (earlier, later) = (joined(pieces, count - 1), pieces[count - 1])
  (middle, end) = (bounds[count - 1], bounds[count])
  prove every line in 0..1 << shift {
    every rank: Int {
      identical(
        last_at(earlier + later, line, rank),
        ranked.last_value<V>(value_of, 0, end, (batch << shift) + line, rank),
      )
    }
  } by {
    later_members_win(earlier, later, line, rank)
    ranked.later_cells_win<V>(value_of, middle, end, (batch << shift) + line, rank)
  }
}

// The first `count` batches together have the first lines, in order.
proof fn batches_join_up<B: Key + Ordered, V, T>(
  batches: [List<SortedMap<B, V>>],
  count: Int,
  shift: Shift,
  line_count: Size,
  ranked: Ranked<T>,
  value_of: pure fn(T) -> read V,
  keys: [B],
) {
  require 0 <= count <= batches.size
  require every batch, lines in batches {
    lines.size == min(1 << shift, line_count - (batch << shift))
      and are_lines<B, V, T>(lines, batch << shift, ranked, value_of, keys)
  }

  decreases count

  claim joined(batches, count).size == min(count << shift, line_count)
  claim are_lines<B, V, T>(joined(batches, count), 0, ranked, value_of, keys)

  if count == 0 { return }
  batches_join_up<B, V, T>(batches, count - 1, shift, line_count, ranked, value_of, keys)
}
