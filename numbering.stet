// Gives each cell's key a number, so that cells can be put in order without comparing their keys.
import parallel

// The keys that a list of cells has along one axis.
pub data Numbering<K> {
  keys: List<K>,     // Each of them once, in ascending order.
  ranks: List<u32>,  // For each cell, where its key is in `keys`.
}

// Cells whose keys have all been numbered, in any order.
pub data Numbered<A, B, V> { outer: Numbering<A>, inner: Numbering<B>, values: List<V> }

// Below this many cells, a job takes less time than it would to share it among threads.
pub const min_parallel_cells = 2048

// Each part sorts all the keys that it meets, so more parts than cores only add work.
const part_count = 4

pub fn Numbering.of<K: Key + Ordered + Copy + Owned, T>(
  cells: [T],
  key_of: pure fn(T) -> read K,
) -> Numbering<K> {
  var ranks = List.filled(cells.size, u32(0))
  if cells.size < min_parallel_cells {
    keys = number_part<K, T>(edit ranks, cells, key_of)
    return Numbering { keys, ranks }
  }

  bounds = List.filled_by(part_count + 1, part => cells.size * part / part_count)
  parts = parallel.map_parts(edit ranks, bounds, (part, edit own) => {
    number_part<K, T>(edit own, cells[bounds[part]..bounds[part + 1]], key_of)
  })

  (keys, new_ranks) = merged(parts)
  parallel.parts(edit ranks, bounds, (part, edit own) => renumber(edit own, new_ranks[part]))
  Numbering { keys, ranks }
}

// Ranks some cells' keys among themselves, and returns those keys in order.
fn number_part<K: Key + Ordered + Copy + Owned, T>(
  edit ranks: [u32],
  cells: [T],
  key_of: pure fn(T) -> read K,
) -> List<K> {
  var seen = Map<K, ()>()
  for at, cell in cells { ranks[at] = u32(seen.position_or_insert(key_of(cell), ())) }
  (keys, new_ranks) = in_order(seen)
  renumber(edit ranks, new_ranks)
  keys
}

// Returns a map's keys in order, and the rank of the key at each of its positions.
pub fn in_order<K: Key + Ordered + Copy + Owned>(take seen: Map<K, ()>) -> (List<K>, List<u32>) {
  var found = List<(K, u32)>()
  found.reserve(seen.size)
  for key, _ in take seen { found.push((key, u32(found.size))) }
  found.sort_with((a, b) => a.0 < b.0)

  var keys = List<K>(), ranks = List.filled(found.size, u32(0))
  keys.reserve(found.size)
  for (key, position) in take found {
    ranks[position] = u32(keys.size)
    keys.push(key)
  }

  (keys, ranks)
}

pub fn renumber(edit ranks: [u32], new_ranks: [u32]) {
  for edit rank in ranks { rank = new_ranks[rank] }
}

// Merges ascending lists of keys. Also returns, for each list, where its keys went.
fn merged<K: Key + Ordered + Copy + Owned>(
  take parts: List<List<K>>,
) -> (List<K>, List<List<u32>>) {
  var keys = List<K>(), new_ranks = List.filled(parts.size, List<u32>())
  for edit part in parts { part.reverse() }
  loop {
    var least: Int? = none
    for at, part in parts {
      if part.is_empty() { continue }
      if least is some(other) and not (part[part.size - 1] < parts[other][parts[other].size - 1]) {
        continue
      }

      least = at
    }

    from_part = least else break
    key = parts[from_part].pop() else panic("the least key's part isn't empty")
    if keys.is_empty() or keys[keys.size - 1] != key { keys.push(key) }
    new_ranks[from_part].push(u32(keys.size - 1))
  }

  (keys, new_ranks)
}
