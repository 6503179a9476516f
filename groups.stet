// Gathers lines into groups, and combines the cells that meet.
import ./lines { Lines }
import ./numbering { Numbered, Numbering, in_order, renumber }

// Remembers which result is at each place, which is a group and an inner rank. A group's lines
// usually come one after another. For as long as they do, a place can only have been fed if it's
// the last that was fed at its inner rank, so that nothing needs hashing.
type Places {
  groups: List<u32>,                 // For each result.
  ranks: List<u32>,                  // For each result.
  latest: List<Int>,                 // The last result at each inner rank, or -1.
  run_start: Int = 0,                // The first result of the group that's being fed.
  all: Map<(u32, u32), ()>? = none,  // Every result's place, once any group has come up again.
}

// Says that the next line is in another group than the last one was.
fn Places.change_group(edit self, is_new: Bool) {
  @run_start = @groups.size
  if is_new or @all is not none { return }
  var all = Map<(u32, u32), ()>()
  for at, group in @groups { all[(group, @ranks[at])] = () }
  @all = all
}

// Returns the position of a place's result. A new place gets the next position.
inline fn Places.find(edit self, group: u32, rank: u32) -> Int {
  at = if edit @all is some(all) {
    all.position_or_insert((group, rank), ())
  } else {
    if @latest[rank] < @run_start { @latest[rank] = @groups.size }
    @latest[rank]
  }

  if at == @groups.size {
    @groups.push(group)
    @ranks.push(rank)
  }

  at
}

// `size` is the number of cells in `lines`.
pub fn regrouped<A: Key + Ordered + Copy + Owned, B: Key + Ordered + Copy + Owned, V: Copy + Owned, K: Key + Ordered + Copy + Owned, E>(
  lines: Lines<A, B, V>,
  size: Size,
  key_of: fn(A) -> K fails E,
  combine: fn(take V, V) -> V fails E,
) -> Numbered<K, B, V> fails E {
  cells = lines.entries(size)
  Numbering { keys, ranks } = Numbering<B>.of(cells, cell => cell.key)

  var seen = Map<K, ()>(), values = List<V>(), done = 0, last_group = -1
  var places = Places { groups: [], ranks: [], latest: List.filled(keys.size, -1) }
  for line in lines.by_key.iter() {
    group_count = seen.size
    group = seen.position_or_insert(key_of(line.key), ())
    if group != last_group { places.change_group(is_new: group == group_count) }
    last_group = group

    for at in done..done + line.value.size {
      value = cells[at].value
      if edit values.get(places.find(u32(group), ranks[at])) is some(stored) {
        // The result so far is moved out, since copying one that grows would take quadratic time.
        so_far = replace(edit stored, value)
        stored = combine(so_far, value)
      } else {
        values.push(value)
      }
    }

    done += line.value.size
  }

  (group_keys, group_ranks) = in_order(seen)
  renumber(edit places.groups, group_ranks)
  Numbered {
    outer: Numbering { keys: group_keys, ranks: places.groups },
    inner: Numbering { keys, ranks: places.ranks },
    values,
  }
}
