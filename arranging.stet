// Builds all of a table's rows, or all of its columns, at once. A sorted map is filled many times
// faster in the order of its keys, and separate maps can be filled on separate threads.
import parallel
import sorted { SortedMap }
import ./numbering { Numbering, min_parallel_cells }

// A cell of a line: the rank of its key there, and its position in the list of all cells.
data Member { rank: u32, at: Int }

// How many cells ahead to ask for a value, so that it has come from memory when it's needed.
const prefetch_distance = 16

// Returns a line for each of `outer`'s keys. Of two cells with the same keys, it keeps the later.
pub fn arranged<A, B: Key + Ordered + Copy + Owned, V: Copy + Owned, T>(
  outer: Numbering<A>,
  inner: Numbering<B>,
  cells: [T],
  value_of: pure fn(T) -> read V,
) -> List<SortedMap<B, V>> {
  var (members, starts) = by_line(outer, inner)
  if cells.size < min_parallel_cells {
    return List.filled_by(outer.keys.size, line => {
      line_of<B, V, T>(edit members[starts[line]..starts[line + 1]], inner.keys, cells, value_of)
    })
  }

  parallel.map_parts(
    edit members,
    starts,
    (_, edit own) => line_of<B, V, T>(edit own, inner.keys, cells, value_of),
  )
}

// Sorts the cells by their lines, and otherwise keeps their order. Also returns where each line
// starts, and then where the last one ends.
fn by_line<A, B>(outer: Numbering<A>, inner: Numbering<B>) -> (List<Member>, List<Int>) {
  var starts = List.filled(outer.keys.size + 1, 0), total = 0
  for line in outer.ranks { starts[line] += 1 }
  for edit start in starts {
    total += start
    start = total
  }

  // Each start is at its line's end now, and moves back as the line is filled.
  var members = List.filled(total, Member { rank: 0, at: 0 })
  for at, line in reverse outer.ranks {
    starts[line] -= 1
    members[starts[line]] = Member { rank: inner.ranks[at], at }
  }

  (members, starts)
}

fn line_of<B: Key + Ordered + Copy + Owned, V: Copy + Owned, T>(
  edit members: [Member],
  keys: [B],
  cells: [T],
  value_of: pure fn(T) -> read V,
) -> SortedMap<B, V> {
  for member in members.first_items(prefetch_distance) { cells.prefetch(member.at) }
  if not members.is_sorted_by(member => member.rank) { members.sort_by_int(member => member.rank) }

  var line = SortedMap<B, V>.new()
  for at, member in members {
    if members.get(at + prefetch_distance) is some(later) {
      cells.prefetch(later.at)
      keys.prefetch(later.rank)
    }

    _ = line.put(keys[member.rank], value_of(cells[member.at]))
  }

  line
}
