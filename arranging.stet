// Builds all of a table's rows, or all of its columns, at once. A sorted map is filled many times
// faster in the order of its keys, and separate maps can be filled on separate threads.
//
// The cells are first dealt into batches of neighboring lines. A batch fits in a core's cache, and
// is sorted there.
import parallel
import sorted { SortedMap }
import ./lines { cell_in }
import ./lists { ascend, joined }
import ./members { Member, last_at, later_members_win, lines_of }
import ./numbering { Numbering, Ranked, last_cell, min_parallel_cells, rank_of, value_at }

const cells_per_batch = min_parallel_cells / 2
const max_batches = 128
const max_dealers = 16

type Shift = Int where 0 <= it <= 56

// Returns a line for each of `outer`'s keys, in batches. Of two cells with the same keys, it keeps
// the later.
internal fn arranged<A: Key + Ordered, B: Key + Ordered + Copy + Owned, V: Copy + Owned, T>(
  outer: Numbering<A>,
  inner: Numbering<B>,
  cells: [T],
  value_of: pure fn(T) -> read V,
) -> List<List<SortedMap<B, V>>> {
  proved require outer.is_valid(cells.size), inner.is_valid(cells.size)
  claim joined(result, result.size).size == outer.keys.size
  claim every line in joined(result, result.size) { line.is_valid() }
  claim every a: A, b: B {
    identical(
      cell_in(outer.keys, joined(result, result.size), a, b),
      value_at<T, V>(cells, value_of, last_cell(outer, inner, a, b)),
    )
  }

  ranked = Ranked { outer: outer.ranks, inner: inner.ranks, cells }
  arranged_by_rank<B, V, T>(ranked, value_of, outer.keys.size, inner.keys)
}

// Returns a line for each outer rank below `line_count`, in batches. `keys` has the key of each
// inner rank. Of two cells with the same ranks, it keeps the later.
fn arranged_by_rank<B: Key + Ordered + Copy + Owned, V: Copy + Owned, T>(
  ranked: Ranked<T>,
  value_of: pure fn(T) -> read V,
  line_count: Size,
  keys: [B],
) -> List<List<SortedMap<B, V>>> {
  proved require ascend(keys), ranked.is_in_range(line_count, keys.size)
  claim joined(result, result.size).size == line_count
  claim are_lines<B, V, T>(joined(result, result.size), 0, ranked, value_of, keys)

  if ranked.cells.size < min_parallel_cells {
    return [all_lines<B, V, T>(ranked, value_of, line_count, keys)]
  }

  (shift, batch_count) = batching(line_count, ranked.cells.size)
  dealt = deal_all<V, T>(ranked, value_of, shift, batch_count)
  batches = parallel.filled_by(batch_count, batch => {
    batch_lines<B, V, T>(pieces_of(dealt, batch), batch, shift, line_count, keys, ranked, value_of)
  })

  proof batches_join_up<B, V, T>(batches, batch_count, shift, line_count, ranked, value_of, keys)
  batches
}

// Returns a shift, such that a batch has 2^shift lines, and the number of batches.
fn batching(line_count: Size, cell_count: Size) -> (Shift, Size) {
  require line_count > 0, cell_count >= min_parallel_cells
  claim line_count <= result.1 << result.0
  claim every batch in 0..result.1 { batch << result.0 < line_count }
  claim every rank: u32 { rank >= line_count or Int(rank) >> result.0 < result.1 }

  shift: Shift = ((line_count - 1) / min(cell_count / cells_per_batch, max_batches)).bit_width()
  (shift, ((line_count - 1) >> shift) + 1)
}

// Builds one batch's lines. The last two arguments say what was dealt, which only the proof needs.
fn batch_lines<B: Key + Ordered + Copy + Owned, V: Copy + Owned, T>(
  pieces: [[Member<V>]],
  batch: Size,
  shift: Shift,
  line_count: Size,
  keys: [B],
  _ranked: Ranked<T>,
  _value_of: pure fn(T) -> read V,
) -> List<SortedMap<B, V>> {
  spec members = joined(pieces, pieces.size)

  proved require ascend(keys),
    _ranked.is_in_range(line_count, keys.size),
    batch << shift < line_count
  proved require every piece in pieces { are_from(piece, batch, shift, _ranked) }
  proved require is_dealt<V, T>(members, batch, shift, _ranked, _value_of, 0, _ranked.cells.size)
  claim result.size == min(1 << shift, line_count - (batch << shift))
  claim are_lines<B, V, T>(result, batch << shift, _ranked, _value_of, keys)

  lines_of<B, V>(pieces, min(1 << shift, line_count - (batch << shift)), keys)
}

// Whether each of `lines` has just the cells of its outer rank, counting from `first`.
spec fn are_lines<B: Key + Ordered, V, T>(
  lines: [SortedMap<B, V>],
  first: Int,
  ranked: Ranked<T>,
  value_of: pure fn(T) -> read V,
  keys: [B],
) -> Bool {
  opaque
  every at, line in lines {
    line.is_valid() and every b: B {
      identical(
        line.value_of(b),
        ranked.last_value<V>(value_of, 0, ranked.cells.size, first + at, rank_of(keys, b)),
      )
    }
  }
}

// Builds a small table's lines as one batch.
fn all_lines<B: Key + Ordered + Copy + Owned, V: Copy + Owned, T>(
  ranked: Ranked<T>,
  value_of: pure fn(T) -> read V,
  line_count: Size,
  keys: [B],
) -> List<SortedMap<B, V>> {
  proved require ascend(keys), ranked.is_in_range(line_count, keys.size)
  claim result.size == line_count and are_lines<B, V, T>(result, 0, ranked, value_of, keys)

  var members = List<Member<V>>()
  members.reserve_exact(ranked.cells.size)
  for at, cell in ranked.cells {
    invariant every line: Int, rank: Int {
      identical(last_at(members, line, rank), ranked.last_value<V>(value_of, 0, at, line, rank))
    }

    add_member(edit members, Member {
      line: ranked.outer[at],
      rank: ranked.inner[at],
      value: value_of(cell),
    })
  }

  lines_of<B, V>([members[..]], line_count, keys)
}

inline fn add_member<V>(edit members: List<Member<V>>, take member: Member<V>) {
  claim has_gained(members, old members, member.line, member.rank, some(member.value))

  members.push(member)
}

// Whether `value` is now the last at one line and rank, and nothing else has changed.
spec fn has_gained<V>(
  after: [Member<V>],
  before: [Member<V>],
  line: Int,
  rank: Int,
  value: V?,
) -> Bool {
  every l: Int, r: Int {
    identical(
      last_at(after, l, r),
      if l == line and r == rank { value } else { last_at(before, l, r) },
    )
  }
}

// Splits `size` items into `count` nearly equal parts, and returns where they start and end.
fn even_bounds(size: Size, count: Size) -> List<Size> {
  require 1 <= count <= max_dealers
  claim result.size == count + 1 and result[0] == 0 and result[count] == size
  claim every part in 0..count { result[part] <= result[part + 1] <= size }

  List.filled_by(count + 1, part => size * part / count)
}

// Whether `members` has just those of the cells in `first..end` that are in this batch's lines.
spec fn is_dealt<V, T>(
  members: [Member<V>],
  batch: Int,
  shift: Shift,
  ranked: Ranked<T>,
  value_of: pure fn(T) -> read V,
  first: Int,
  end: Int,
) -> Bool {
  opaque
  every line in 0..1 << shift {
    every rank: Int {
      identical(
        last_at(members, line, rank),
        ranked.last_value<V>(value_of, first, end, (batch << shift) + line, rank),
      )
    }
  }
}

// Whether each member has a line of this batch, and ranks that some cells have.
spec fn are_from<V, T>(members: [Member<V>], batch: Int, shift: Shift, ranked: Ranked<T>) -> Bool {
  opaque
  every member in members {
    member.line < 1 << shift
      and ranked.inner.has(member.rank)
      and any rank in ranked.outer { rank == (batch << shift) + member.line }
  }
}

// Splits the cells among some dealers, and returns the batches that each one dealt.
fn deal_all<V: Copy + Owned, T>(
  ranked: Ranked<T>,
  value_of: pure fn(T) -> read V,
  shift: Shift,
  batch_count: Size,
) -> List<List<List<Member<V>>>> {
  proved require every rank in ranked.outer { Int(rank) >> shift < batch_count }
  claim every batches in result {
    batches.size == batch_count
      and every batch, members in batches { are_from(members, batch, shift, ranked) }
  }

  claim every batch in 0..batch_count {
    members = joined(shares(result, batch), result.size)
    is_dealt<V, T>(members, batch, shift, ranked, value_of, 0, ranked.cells.size)
  }

  dealer_count = (ranked.cells.size / cells_per_batch).clamp(1, max_dealers)
  bounds = even_bounds(ranked.cells.size, dealer_count)
  dealt = parallel.filled_by(dealer_count, dealer => {
    deal<V, T>(ranked, value_of, bounds[dealer], bounds[dealer + 1], shift, batch_count)
  })

  prove every batch in 0..batch_count {
    is_dealt<V, T>(
      joined(shares(dealt, batch), dealt.size),
      batch,
      shift,
      ranked,
      value_of,
      0,
      ranked.cells.size,
    )
  } by {
    pieces_join_up<V, T>(shares(dealt, batch), dealt.size, batch, shift, bounds, ranked, value_of)
  }

  dealt
}

// Deals the cells in `first..end` into their batches.
fn deal<V: Copy + Owned, T>(
  ranked: Ranked<T>,
  value_of: pure fn(T) -> read V,
  first: Size,
  end: Size,
  shift: Shift,
  batch_count: Size,
) -> List<List<Member<V>>> {
  proved require first <= end <= ranked.cells.size
  proved require every rank in ranked.outer { Int(rank) >> shift < batch_count }
  claim result.size == batch_count
  claim every batch, members in result { are_from(members, batch, shift, ranked) }
  claim every batch, members in result {
    is_dealt<V, T>(members, batch, shift, ranked, value_of, first, end)
  }

  var batches = empty_batches<V>(ranked.outer[first..end], shift, batch_count)
  for at in first..end {
    invariant every batch, members in batches {
      is_dealt<V, T>(members, batch, shift, ranked, value_of, first, at)
    }

    (batch, line) = batch_and_line(ranked.outer[at], shift)
    spec before = batches
    add_member(edit batches[batch], Member {
      line,
      rank: ranked.inner[at],
      value: value_of(ranked.cells[at]),
    })

    prove every each in 0..batch_count {
      is_dealt<V, T>(batches[each], each, shift, ranked, value_of, first, at + 1)
    } by {
      one_more_is_dealt<V, T>(before[each], batches[each], each, shift, ranked, value_of, first, at)
    }
  }

  batches
}

// A batch gains a cell just if the cell is in one of its lines.
proof fn one_more_is_dealt<V, T>(
  before: [Member<V>],
  after: [Member<V>],
  batch: Int,
  shift: Shift,
  ranked: Ranked<T>,
  value_of: pure fn(T) -> read V,
  first: Int,
  at: Int,
) {
  require 0 <= first <= at < ranked.cells.size
  require is_dealt<V, T>(before, batch, shift, ranked, value_of, first, at)
  require if 0 <= ranked.outer[at] - (batch << shift) < 1 << shift {
    has_gained(
      after,
      before,
      ranked.outer[at] - (batch << shift),
      ranked.inner[at],
      value_at<T, V>(ranked.cells, value_of, at),
    )
  } else {
    identical(after, before)
  }

  claim is_dealt<V, T>(after, batch, shift, ranked, value_of, first, at + 1)

  prove every line in 0..1 << shift {
    every rank: Int {
      identical(
        last_at(after, line, rank),
        ranked.last_value<V>(value_of, first, at + 1, (batch << shift) + line, rank),
      )
    }
  }
}

// Returns batches that have just enough room for cells with these outer ranks.
fn empty_batches<V: Copy + Owned>(
  outer: [u32],
  shift: Shift,
  count: Size,
) -> List<List<Member<V>>> {
  proved require every rank in outer { Int(rank) >> shift < count }
  claim result.size == count and every members in result { members.is_empty() }

  var sizes = List.filled(count, 0)
  for line in outer { sizes[Int(line) >> shift] += 1 }
  var batches = List.filled(count, List<Member<V>>())
  for batch, size in sizes { batches[batch].reserve_exact(size) }

  batches
}

// Returns the batch of an outer rank, and its line there. No other pair stands for that rank.
inline fn batch_and_line(rank: u32, shift: Shift) -> (Size, u32) {
  claim result.1 < 1 << shift and (result.0 << shift) + result.1 == rank
  claim every batch: Size {
    batch == result.0 or rank < batch << shift or (batch << shift) + (1 << shift) <= rank
  }

  batch = Int(rank) >> shift
  (batch, u32(Int(rank) - (batch << shift)))
}

// Returns what each dealer gave to one batch.
fn pieces_of<V>(dealt: [List<List<Member<V>>>], batch: Size) -> List<[Member<V>]> {
  proved require every batches in dealt { batch < batches.size }
  claim identical(result, shares(dealt, batch))

  dealt.map(batches => batches[batch][..])
}

spec fn shares<V>(dealt: [List<List<Member<V>>>], batch: Int) -> [[Member<V>]] {
  dealt.map(batches => if 0 <= batch < batches.size { batches[batch] } else { [] })
}

// The first `count` dealers' pieces together have the batch's share of all of their cells.
proof fn pieces_join_up<V, T>(
  pieces: [[Member<V>]],
  count: Int,
  batch: Int,
  shift: Shift,
  bounds: [Size],
  ranked: Ranked<T>,
  value_of: pure fn(T) -> read V,
) {
  require 0 <= count <= pieces.size, bounds.size == pieces.size + 1, bounds[0] == 0
  require every dealer, piece in pieces {
    (first, end) = (bounds[dealer], bounds[dealer + 1])
    first <= end and is_dealt<V, T>(piece, batch, shift, ranked, value_of, first, end)
  }

  decreases count

  claim is_dealt<V, T>(joined(pieces, count), batch, shift, ranked, value_of, 0, bounds[count])

  if count == 0 { return }
  pieces_join_up<V, T>(pieces, count - 1, batch, shift, bounds, ranked, value_of)
  (earlier, later) = (joined(pieces, count - 1), pieces[count - 1])
  (middle, end) = (bounds[count - 1], bounds[count])
  prove every line in 0..1 << shift {
    every rank: Int {
      identical(
        last_at(earlier + later, line, rank),
        ranked.last_value<V>(value_of, 0, end, (batch << shift) + line, rank),
      )
    }
  } by {
    later_members_win(earlier, later, line, rank)
    ranked.later_cells_win<V>(value_of, middle, end, (batch << shift) + line, rank)
  }
}

// The first `count` batches together have the first lines, in order.
proof fn batches_join_up<B: Key + Ordered, V, T>(
  batches: [List<SortedMap<B, V>>],
  count: Int,
  shift: Shift,
  line_count: Size,
  ranked: Ranked<T>,
  value_of: pure fn(T) -> read V,
  keys: [B],
) {
  require 0 <= count <= batches.size
  require every batch, lines in batches {
    lines.size == min(1 << shift, line_count - (batch << shift))
      and are_lines<B, V, T>(lines, batch << shift, ranked, value_of, keys)
  }

  decreases count

  claim joined(batches, count).size == min(count << shift, line_count)
  claim are_lines<B, V, T>(joined(batches, count), 0, ranked, value_of, keys)

  if count == 0 { return }
  batches_join_up<B, V, T>(batches, count - 1, shift, line_count, ranked, value_of, keys)
}
