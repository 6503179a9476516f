// Regroups lines under new keys, and combines the cells that meet.
import sorted { Entry, SortedMap }
import ./feeding { can_feed, combine_into, fed }
import ./lines { Lines }
import ./lists { ascend, last_index }
import ./numbering { Numbered, Numbering, as_rank, in_order, is_rank, rank_of, renumber }
import ./regrouping { after_regrouping, can_regroup }
import ./walks { has_reached, is_done, is_next }

// Remembers which result is at each place, which is a group and an inner rank. A group's lines
// usually come one after another. For as long as they do, a place can only have been fed if it's
// the last that was fed at its inner rank, so that nothing needs hashing.
type Places {
  groups: List<u32>,                 // For each result.
  ranks: List<u32>,                  // For each result.
  latest: List<Int>,                 // The last result at each inner rank, or -1.
  group: u32 = 0,                    // The group that's being fed.
  run_start: Size = 0,               // That group's first result.
  all: Map<(u32, u32), ()>? = none,  // Every result's place, once any group has come up again.
}
  claim @groups.size == @ranks.size and every rank in @ranks { rank < @latest.size }
  // No two results have the same place.
  claim every j in 0..@groups.size {
    every i in 0..j { @groups[i] != @groups[j] or @ranks[i] != @ranks[j] }
  }
  claim if @all is some(all) {
    all.size == @groups.size
      and every at in 0..all.size { all.entry_list()[at].key == (@groups[at], @ranks[at]) }
  }
  claim if @all is none {
    @run_start <= @groups.size
      and (every at in 0..@groups.size { (@groups[at] == @group) == (at >= @run_start) })
      and (every at in @run_start..@groups.size {
        @ranks[at] < @latest.size and @latest[@ranks[at]] == at
      })
      and every rank, at in @latest {
        at < @groups.size and (at < @run_start or @ranks[at] == rank)
      }
  }

// The position of a place's result, or -1.
spec fn position(groups: [u32], ranks: [u32], group: Int, rank: Int) -> Int {
  last_index(
    0,
    groups.size,
    at => 0 <= at < min(groups.size, ranks.size) and groups[at] == group and ranks[at] == rank,
  )
}

// A place's result, or none.
spec fn Places.result<V>(self, values: [V], group: Int, rank: Int) -> V? {
  at = position(@groups, @ranks, group, rank)
  if 0 <= at < values.size { some(values[at]) } else { none }
}

// Says which group the next line is in.
fn Places.start_line(edit self, group: u32, is_new: Bool) {
  proved require if is_new {
    every each in @groups { each != group }
  }

  claim @group == group

  if group == @group { return }
  @group = group
  @run_start = @groups.size
  if is_new or @all is not none { return }
  var all = Map<(u32, u32), ()>()
  for done, each in @groups { all[(each, @ranks[done])] = () }

  @all = all
}

// Returns the position of the group's result at a rank. A new place gets the next position.
inline fn Places.find(edit self, rank: u32) -> Int {
  spec known = position(old @groups, old @ranks, old @group, rank)

  proved require rank < @latest.size
  claim if known >= 0 {
    result == known and @groups == old @groups and @ranks == old @ranks
  } else {
    result == old @groups.size
      and @groups == old @groups + [@group]
      and @ranks == old @ranks + [rank]
  }

  at = if edit @all is some(all) {
    all.position_or_insert((@group, rank), ())
  } else {
    if @latest[rank] < @run_start { @latest[rank] = @groups.size }
    @latest[rank]
  }

  if at == @groups.size {
    @groups.push(@group)
    @ranks.push(rank)
  }

  at
}

// Feeds a value into the group's result at a rank.
inline fn Places.feed<V: Copy + Owned, E>(
  edit self,
  edit values: List<V>,
  rank: u32,
  value: V,
  combine: fn(take V, V) -> V fails E,
) fails E {
  proved require values.size == @groups.size, rank < @latest.size
  claim succeeds == can_feed((old self).result(old values, old @group, rank), some(value), combine)
  claim if succeeds { values.size == @groups.size and @has_only_fed(old self) }
  claim if succeeds {
    every g: Int, r: Int {
      so_far = (old self).result(old values, g, r)
      identical(
        @result(values, g, r),
        if g == @group and r == rank { fed(so_far, some(value), combine) } else { so_far },
      )
    }
  }

  if edit values.get(@find(rank)) is some(stored) {
    combine_into(edit stored, value, combine)
  } else {
    values.push(value)
  }
}

// Whether it has gained results in no other group than the one that's being fed.
spec fn Places.has_only_fed(self, before: Places) -> Bool {
  @group == before.group
    and @latest.size == before.latest.size
    and @groups.size >= before.groups.size
    and every at, each in @groups {
      each == if at < before.groups.size { before.groups[at] } else { @group }
    }
}

// Feeds each of a line's cells into the group's result at its rank among `_keys`. It reads
// them from a flat list, since walking a short line again would wait for memory. Only the proof
// needs `_line` and `_keys`.
inline fn Places.feed_line<B: Key + Ordered + Copy + Owned, V: Copy + Owned, E>(
  edit self,
  edit values: List<V>,
  listed: [read Entry<B, V>],
  ranks: [u32],
  _line: SortedMap<B, V>,
  _keys: [B],
  combine: fn(take V, V) -> V fails E,
) fails E {
  spec cells = _line.entries()

  proved require values.size == @groups.size, _line.is_valid()
  proved require ascend(_keys), @latest.size == _keys.size
  proved require listed.size == cells.size
    and every at, cell in listed { identical(cell, cells[at]) }
  proved require ranks.size == cells.size
    and every at, cell in cells { is_rank(_keys, ranks[at], cell.key) }
  claim succeeds == every b: B {
    so_far = (old self).result(old values, old @group, rank_of(_keys, b))
    can_feed(so_far, _line.value_of(b), combine)
  }

  claim if succeeds { values.size == @groups.size and @has_only_fed(old self) }
  claim if succeeds {
    every g: Int, b: B {
      so_far = (old self).result(old values, g, rank_of(_keys, b))
      identical(
        @result(values, g, rank_of(_keys, b)),
        if g == @group { fed(so_far, _line.value_of(b), combine) } else { so_far },
      )
    }
  }

  for done, cell in listed {
    invariant values.size == @groups.size, @has_only_fed(old self)
    invariant every g: Int, b: B {
      so_far = (old self).result(old values, g, rank_of(_keys, b))
      is_fed = g == @group and is_done(cells, done, b)
      identical(
        @result(values, g, rank_of(_keys, b)),
        if is_fed { fed(so_far, _line.value_of(b), combine) } else { so_far },
      )
    }

    invariant every b: B {
      so_far = (old self).result(old values, old @group, rank_of(_keys, b))
      if is_done(cells, done, b) { can_feed(so_far, _line.value_of(b), combine) }
    }

    prove is_next(cells, done, cell)
    prove every b: B { (rank_of(_keys, b) == ranks[done]) == (b == cell.key) }
    @feed(edit values, ranks[done], cell.value, combine)
  }
}

// `size` is the number of cells in `lines`.
pub fn regrouped<A: Key + Ordered + Copy + Owned, B: Key + Ordered + Copy + Owned, V: Copy + Owned, K: Key + Ordered + Copy + Owned, E>(
  lines: Lines<A, B, V>,
  size: Size,
  key_of: fn(A) -> K fails E,
  combine: fn(take V, V) -> V fails E,
) -> Numbered<K, B, V> fails E {
  spec entries = lines.by_key.entries()

  claim succeeds == can_regroup(entries, entries.size, key_of, combine)
  claim if succeeds {
    result.is_valid() and every k: K, b: B {
      identical(result.at(k, b), after_regrouping(entries, entries.size, k, b, key_of, combine))
    }
  }

  cells = lines.entries(size)
  Numbering { keys, ranks } = Numbering<B>.of(cells, cell => cell.key)

  spec var fed_count = 0
  var seen = Map<K, ()>(), values = List<V>(), start = 0
  var places = Places { groups: [], ranks: [], latest: List.filled(keys.size, -1) }
  for done, line in lines.by_key.iter() {
    invariant has_reached(_rest, entries, done),
      start == lines.start(done),
      values.size == places.groups.size
    invariant every group in places.groups { group < seen.size }
    invariant places.latest.size == keys.size, fed_count == done
    invariant _rest.is_valid(), not _rest.is_reversed()
    invariant can_regroup(entries, done, key_of, combine)
    invariant every k: K, b: B {
      identical(
        places.result(values, seen.position(k) else -1, rank_of(keys, b)),
        after_regrouping(entries, done, k, b, key_of, combine),
      )
    }

    prove is_next(entries, done, line)
    group_count = seen.size
    group = seen.position_or_insert(key_of(line.key), ())
    places.start_line(as_rank(group), is_new: group == group_count)
    end = start + line.value.size
    places.feed_line(edit values, cells[start..end], ranks[start..end], line.value, keys, combine)
    start = end
    spec fed_count += 1
  }

  prove fed_count == entries.size
  prove every k: K, b: B {
    identical(
      places.result(values, seen.position(k) else -1, rank_of(keys, b)),
      after_regrouping(entries, entries.size, k, b, key_of, combine),
    )
  }

  places.numbered(seen, keys, values)
}

// Gives each result its keys. `seen` has each group's key, at that group's position.
fn Places.numbered<K: Key + Ordered + Copy + Owned, B: Key + Ordered + Copy + Owned, V: Copy + Owned>(
  take self,
  take seen: Map<K, ()>,
  take keys: List<B>,
  take values: List<V>,
) -> Numbered<K, B, V> {
  proved require values.size == @groups.size, @latest.size == keys.size, ascend(keys)
  proved require every group in @groups { group < seen.size }
  claim result.is_valid()
  claim every k: K, b: B {
    identical(result.at(k, b), @result(values, seen.position(k) else -1, rank_of(keys, b)))
  }

  var Places { groups, ranks, .. } = take self
  (group_keys, group_ranks) = in_order(seen)
  renumber(edit groups, group_ranks)
  Numbered {
    outer: Numbering { keys: group_keys, ranks: groups },
    inner: Numbering { keys, ranks },
    values,
  }
}
