// Gives each cell's key a number, so that cells can be put in order without comparing their keys.
import parallel
import ./lists { ascend, last_index }

// The keys that a list of cells has along one axis.
pub data Numbering<K> {
  keys: List<K>,     // Each of them once, in ascending order.
  ranks: List<u32>,  // For each cell, where its key is in `keys`.
}

// This is where the limit on an axis's keys is tested (README.md).
pub inline fn as_rank(position: Int) -> u32 {
  u32.of(position) else panic("an axis has fewer than 2^32 keys")
}

// Adds two numbers of cells.
pub inline fn sum_of_counts(a: Int, b: Int) -> Size {
  Size.of(i128(a) + b) else panic("cells that are in memory can be counted")
}

// Whether `rank` is where `key` is in `keys`.
pub spec fn is_rank<K: Key + Ordered>(keys: [K], rank: Int, key: K) -> Bool {
  0 <= rank < keys.size and keys[rank] == key
}

// Where `key` is in `keys`, or -1.
pub spec fn rank_of<K: Key + Ordered>(keys: [K], key: K) -> Int {
  opaque

  claim result == -1 or is_rank(keys, result, key)
  claim every rank in 0..keys.size { rank <= result or keys[rank] != key }

  last_index(0, keys.size, rank => is_rank(keys, rank, key))
}

// Whether it has a key for each of `count` cells.
pub spec fn Numbering.is_valid<K: Key + Ordered>(self, count: Int) -> Bool {
  ascend(@keys) and @ranks.size == count and every rank in @ranks { rank < @keys.size }
}

// Whether the cell at a position has this key.
pub spec fn Numbering.has<K: Key + Ordered>(self, at: Int, key: K) -> Bool {
  0 <= at < @ranks.size and is_rank(@keys, @ranks[at], key)
}

// The position of the last cell in `first..end` that has both ranks, or -1.
pub spec fn last_with_ranks(
  outer: [u32],
  inner: [u32],
  first: Int,
  end: Int,
  line: Int,
  rank: Int,
) -> Int {
  last_index(
    first,
    end,
    at => 0 <= at < min(outer.size, inner.size) and outer[at] == line and inner[at] == rank,
  )
}

// The position of the last cell that has both keys, or -1.
pub spec fn last_cell<A: Key + Ordered, B: Key + Ordered>(
  outer: Numbering<A>,
  inner: Numbering<B>,
  a: A,
  b: B,
) -> Int {
  opaque
  spec count = outer.ranks.size

  claim if outer.is_valid(count) and inner.is_valid(count) {
    (line, rank) = (rank_of(outer.keys, a), rank_of(inner.keys, b))
    result == last_with_ranks(outer.ranks, inner.ranks, 0, count, line, rank)
  }

  last_index(0, outer.ranks.size, at => outer.has(at, a) and inner.has(at, b))
}

// Borrowed cells, and the ranks of each one's keys.
pub data Ranked<T> { outer: [u32], inner: [u32], cells: [T] }
  where outer.size == cells.size and inner.size == cells.size

pub spec fn Ranked.is_in_range(self, outer_count: Int, inner_count: Int) -> Bool {
  (every rank in @outer { rank < outer_count }) and every rank in @inner { rank < inner_count }
}

// The value of the last cell in `first..end` that has both ranks, or none.
pub spec fn Ranked.last_value<T, V>(
  self,
  value_of: pure fn(T) -> read V,
  first: Int,
  end: Int,
  line: Int,
  rank: Int,
) -> V? {
  opaque
  value_at<T, V>(@cells, value_of, last_with_ranks(@outer, @inner, first, end, line, rank))
}

pub spec fn value_at<T, V>(cells: [T], value_of: pure fn(T) -> read V, at: Int) -> V? {
  if 0 <= at < cells.size { some(value_of(cells[at])) } else { none }
}

pub proof fn Ranked.later_cells_win<T, V>(
  self,
  value_of: pure fn(T) -> read V,
  middle: Int,
  end: Int,
  line: Int,
  rank: Int,
) {
  spec earlier = @last_value<V>(value_of, 0, middle, line, rank)
  spec later = @last_value<V>(value_of, middle, end, line, rank)

  require 0 <= middle <= end

  claim identical(@last_value<V>(value_of, 0, end, line, rank), later else earlier)
}

// Cells whose keys have all been numbered, in any order.
pub data Numbered<A, B, V> { outer: Numbering<A>, inner: Numbering<B>, values: List<V> }

pub spec fn Numbered.is_valid<A: Key + Ordered, B: Key + Ordered, V>(self) -> Bool {
  @outer.is_valid(@values.size) and @inner.is_valid(@values.size)
}

// The value of the last cell that has both keys, or none.
pub spec fn Numbered.at<A: Key + Ordered, B: Key + Ordered, V>(self, a: A, b: B) -> V? {
  at = last_cell(@outer, @inner, a, b)
  if 0 <= at < @values.size { some(@values[at]) } else { none }
}

// Below this many cells, a job takes less time than it would to share it among threads.
pub const min_parallel_cells = 2048

// Numbers each quarter of the cells on a thread of its own, and then merges their keys. Each part
// sorts all the keys that it meets, so more parts would mostly add work.
pub fn Numbering.of<K: Key + Ordered + Copy + Owned, T>(
  cells: [T],
  key_of: pure fn(T) -> read K,
) -> Numbering<K> {
  claim result.is_valid(cells.size)
  claim every at in 0..cells.size { is_rank(result.keys, result.ranks[at], key_of(cells[at])) }

  var ranks = List.filled(cells.size, u32(0))
  if cells.size < min_parallel_cells {
    keys = number_part<K, T>(edit ranks, cells, key_of)
    return Numbering { keys, ranks }
  }

  quarters = number_quarters<K, T>(edit ranks, cells, key_of)
  (keys, moves) = merged_quarters(quarters)
  renumber_quarters(edit ranks, moves)
  Numbering { keys, ranks }
}

// Where each quarter of a list starts, and where the last one ends.
inline fn quarter_bounds(size: Size) -> [Int; 5] { [0, size / 4, size / 2, size * 3 / 4, size] }

// The quarter that a position is in.
spec fn quarter_of(at: Int, size: Int) -> Int {
  opaque

  claim 0 <= result < 4

  if at < size / 4 { 0 } else if at < size / 2 { 1 } else if at < size * 3 / 4 { 2 } else { 3 }
}

// Ranks each quarter's keys among themselves, and returns those keys.
fn number_quarters<K: Key + Ordered + Copy + Owned, T>(
  edit ranks: [u32],
  cells: [T],
  key_of: pure fn(T) -> read K,
) -> List<List<K>> {
  require ranks.size == cells.size
  claim result.size == 4 and every keys in result { ascend(keys) }
  claim every at in 0..cells.size {
    is_rank(result[quarter_of(at, cells.size)], ranks[at], key_of(cells[at]))
  }

  bounds = quarter_bounds(cells.size)
  parallel.map_parts(edit ranks, bounds, (part, edit own) => {
    number_part<K, T>(edit own, cells[bounds[part]..bounds[part + 1]], key_of)
  })
}

// Returns all the keys in order, and the ranks that each quarter's keys have moved to.
fn merged_quarters<K: Key + Ordered + Copy + Owned>(
  take quarters: List<List<K>>,
) -> (List<K>, List<List<u32>>) {
  require quarters.size == 4
  proved require every keys in quarters { ascend(keys) }
  claim ascend(result.0) and result.1.size == 4
  claim every part, keys in old quarters {
    result.1[part].size == keys.size and are_moved(keys, result.1[part], result.0)
  }

  var halves = parallel.map_parts(
    edit quarters,
    [0, 2, 4],
    (_, edit pair) => merged(pair[0].take(), pair[1].take()),
  )
  whole = merged(halves[0].keys.take(), halves[1].keys.take())
  moves = parallel.filled_by(4, part => {
    halves[part / 2].moves[part % 2].map(rank => whole.moves[part / 2][rank])
  })

  (whole.keys, moves)
}

fn renumber_quarters(edit ranks: [u32], moves: [List<u32>]) {
  require moves.size == 4
  proved require every at, rank in ranks { rank < moves[quarter_of(at, ranks.size)].size }
  claim every at, rank in old ranks { ranks[at] == moves[quarter_of(at, ranks.size)][rank] }

  bounds = quarter_bounds(ranks.size)
  parallel.parts(edit ranks, bounds, (part, edit own) => renumber(edit own, moves[part]))
}

// Ranks some cells' keys among themselves, and returns those keys in order.
fn number_part<K: Key + Ordered + Copy + Owned, T>(
  edit ranks: [u32],
  cells: [T],
  key_of: pure fn(T) -> read K,
) -> List<K> {
  require ranks.size == cells.size
  claim ascend(result)
  claim every at in 0..cells.size { is_rank(result, ranks[at], key_of(cells[at])) }

  var seen = Map<K, ()>()
  for at, cell in cells {
    invariant every i in 0..at {
      ranks[i] < seen.size and seen.entry_list()[ranks[i]].key == key_of(cells[i])
    }

    ranks[at] = as_rank(seen.position_or_insert(key_of(cell), ()))
  }

  (keys, new_ranks) = in_order(seen)
  renumber(edit ranks, new_ranks)
  keys
}

// Returns a map's keys in order, and the rank of the key at each of its positions.
pub fn in_order<K: Key + Ordered + Copy + Owned>(take seen: Map<K, ()>) -> (List<K>, List<u32>) {
  spec entries = (old seen).entry_list()

  claim ascend(result.0) and result.0.size == entries.size and result.1.size == entries.size
  claim every at in 0..entries.size { is_rank(result.0, result.1[at], entries[at].key) }

  var found = List<(K, u32)>()
  found.reserve(seen.size)
  for key, _ in take seen {
    invariant every i in 0..found.size {
      i < entries.size and found[i].0 == entries[i].key and found[i].1 == i
    }

    found.push((key, as_rank(found.size)))
  }

  found.sort_with((a, b) => a.0 < b.0)
  spec pairs = found

  var keys = List<K>(), ranks = List.filled(found.size, u32(0))
  keys.reserve(found.size)
  for done, (key, position) in take found {
    invariant keys.size == done
    invariant every i in 0..done { keys[i] == pairs[i].0 and ranks[pairs[i].1] == i }

    ranks[position] = as_rank(keys.size)
    keys.push(key)
  }

  (keys, ranks)
}

internal fn renumber(edit ranks: [u32], new_ranks: [u32]) {
  proved require every rank in ranks { rank < new_ranks.size }
  claim every at in 0..ranks.size {
    (old ranks)[at] < new_ranks.size and ranks[at] == new_ranks[(old ranks)[at]]
  }

  for edit rank in ranks { rank = new_ranks[rank] }
}

// The keys of two lists, and the rank that each list's keys have moved to.
data Merge<K> { keys: List<K>, moves: [List<u32>; 2] }

// Whether `moves` has the rank in `keys` of each of the first few of `part`.
spec fn are_moved<K: Key + Ordered>(part: [K], moves: [u32], keys: [K]) -> Bool {
  moves.size <= part.size and every at in 0..moves.size { is_rank(keys, moves[at], part[at]) }
}

fn merged<K: Key + Ordered + Copy + Owned>(take first: List<K>, take second: List<K>) -> Merge<K> {
  spec firsts = old first
  spec seconds = old second

  proved require ascend(firsts), ascend(seconds)
  claim ascend(result.keys)
  claim result.moves[0].size == firsts.size and are_moved(firsts, result.moves[0], result.keys)
  claim result.moves[1].size == seconds.size and are_moved(seconds, result.moves[1], result.keys)

  var keys = List<K>(), from_first = List<u32>(), from_second = List<u32>()
  keys.reserve(first.size + second.size)
  second.reverse()
  for done, key in take first {
    invariant from_first.size == done and from_second.size + second.size == seconds.size
    invariant every i in 0..second.size { second[i] == seconds[seconds.size - 1 - i] }
    invariant ascend(keys),
      are_moved(firsts, from_first, keys),
      are_moved(seconds, from_second, keys)
    invariant if done < firsts.size {
      every each in keys { each < firsts[done] }
    }

    invariant if second.size > 0 {
      every each in keys { each < seconds[from_second.size] }
    }

    while second.last() is some(next) and not (key < next) {
      // A key that both lists have gets the rank that `key` is about to take.
      invariant every i in 0..from_second.size {
        is_rank(keys, from_second[i], seconds[i])
          or (from_second[i] == keys.size and seconds[i] == key)
      }

      invariant if second.size > 0 {
        every each in keys { each < seconds[from_second.size] }
      }

      from_second.push(as_rank(keys.size))
      least = second.pop() else never
      if least != key { keys.push(least) }
    }

    from_first.push(as_rank(keys.size))
    keys.push(key)
  }

  while second.pop() is some(key) {
    invariant if second.size > 0 {
      every each in keys { each < seconds[from_second.size] }
    }

    from_second.push(as_rank(keys.size))
    keys.push(key)
  }

  Merge { keys, moves: [from_first, from_second] }
}
