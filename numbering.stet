// Gives each cell's key a number, so that cells can be put in order without comparing their keys.
import parallel

// The keys that a list of cells has along one axis.
pub data Numbering<K> {
  keys: List<K>,     // Each of them once, in ascending order.
  ranks: List<u32>,  // For each cell, where its key is in `keys`.
}

// Cells whose keys have all been numbered, in any order.
pub data Numbered<A, B, V> { outer: Numbering<A>, inner: Numbering<B>, values: List<V> }

// Below this many cells, a job takes less time than it would to share it among threads.
pub const min_parallel_cells = 2048

// Numbers each quarter of the cells on a thread of its own, and then merges their keys. Each part
// sorts all the keys that it meets, so more parts would mostly add work.
pub fn Numbering.of<K: Key + Ordered + Copy + Owned, T>(
  cells: [T],
  key_of: pure fn(T) -> read K,
) -> Numbering<K> {
  var ranks = List.filled(cells.size, u32(0))
  if cells.size < min_parallel_cells {
    keys = number_part<K, T>(edit ranks, cells, key_of)
    return Numbering { keys, ranks }
  }

  bounds = List.filled_by(5, part => cells.size * part / 4)
  var quarters = parallel.map_parts(edit ranks, bounds, (part, edit own) => {
    number_part<K, T>(edit own, cells[bounds[part]..bounds[part + 1]], key_of)
  })

  var halves = parallel.map_parts(
    edit quarters,
    [0, 2, 4],
    (_, edit pair) => merged(pair[0].take(), pair[1].take()),
  )
  Merge { keys, moves } = merged(halves[0].keys.take(), halves[1].keys.take())
  parallel.parts(edit ranks, bounds, (part, edit own) => {
    renumber(edit own, halves[part / 2].moves[part % 2].map(rank => moves[part / 2][rank]))
  })

  Numbering { keys, ranks }
}

// Ranks some cells' keys among themselves, and returns those keys in order.
fn number_part<K: Key + Ordered + Copy + Owned, T>(
  edit ranks: [u32],
  cells: [T],
  key_of: pure fn(T) -> read K,
) -> List<K> {
  var seen = Map<K, ()>()
  for at, cell in cells { ranks[at] = u32(seen.position_or_insert(key_of(cell), ())) }
  (keys, new_ranks) = in_order(seen)
  renumber(edit ranks, new_ranks)
  keys
}

// Returns a map's keys in order, and the rank of the key at each of its positions.
pub fn in_order<K: Key + Ordered + Copy + Owned>(take seen: Map<K, ()>) -> (List<K>, List<u32>) {
  var found = List<(K, u32)>()
  found.reserve(seen.size)
  for key, _ in take seen { found.push((key, u32(found.size))) }
  found.sort_with((a, b) => a.0 < b.0)

  var keys = List<K>(), ranks = List.filled(found.size, u32(0))
  keys.reserve(found.size)
  for (key, position) in take found {
    ranks[position] = u32(keys.size)
    keys.push(key)
  }

  (keys, ranks)
}

pub fn renumber(edit ranks: [u32], new_ranks: [u32]) {
  for edit rank in ranks { rank = new_ranks[rank] }
}

// The keys of two lists, and the rank that each list's keys have moved to.
data Merge<K> { keys: List<K>, moves: [List<u32>; 2] }

fn merged<K: Key + Ordered + Copy + Owned>(take first: List<K>, take second: List<K>) -> Merge<K> {
  var keys = List<K>(), from_first = List<u32>(), from_second = List<u32>()
  keys.reserve(first.size + second.size)
  second.reverse()
  for key in take first {
    while second.last() is some(next) and not (key < next) {
      from_second.push(u32(keys.size))
      least = second.pop() else panic("it has a last key")
      if least != key { keys.push(least) }
    }

    from_first.push(u32(keys.size))
    keys.push(key)
  }

  while second.pop() is some(key) {
    from_second.push(u32(keys.size))
    keys.push(key)
  }

  Merge { keys, moves: [from_first, from_second] }
}
