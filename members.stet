// Makes the lines of one batch, by sorting its cells by line and then by rank.
import sorted { SortedMap }
import ./lists { ascend, joined }
import ./numbering { rank_of, sum_of_counts }

// A cell, with its line's position in its batch and its key's rank in that line.
pub data Member<V> { line: u32, rank: u32, value: read V }

pub spec fn in_line<V>(members: [Member<V>], line: Int) -> [Member<V>] {
  members.filter(member => member.line == line)
}

// The value of the last member that has this rank, or none.
pub spec fn last_of_rank<V>(members: [Member<V>], rank: Int) -> V? {
  tied = members.filter(member => member.rank == rank)
  if tied.size == 0 { none } else { some(tied[tied.size - 1].value) }
}

// The value of the last member that has this line and rank, or none.
pub spec fn last_at<V>(members: [Member<V>], line: Int, rank: Int) -> V? {
  opaque
  last_of_rank(in_line(members, line), rank)
}

pub proof fn later_members_win<V>(earlier: [Member<V>], later: [Member<V>], line: Int, rank: Int) {
  claim identical(
    last_at(earlier + later, line, rank),
    last_at(later, line, rank) else last_at(earlier, line, rank),
  )
}

// Whether each member has one of the batch's lines and one of the keys.
pub spec fn are_in_range<V>(members: [Member<V>], line_count: Int, key_count: Int) -> Bool {
  every member in members { member.line < line_count and member.rank < key_count }
}

// Returns `line_count` lines. Of two members with the same line and rank, it keeps the later.
internal fn lines_of<B: Key + Ordered + Copy + Owned, V: Copy + Owned>(
  pieces: [[Member<V>]],
  line_count: Size,
  keys: [B],
) -> List<SortedMap<B, V>> {
  spec all = joined(pieces, pieces.size)

  proved require ascend(keys), every piece in pieces { are_in_range(piece, line_count, keys.size) }
  claim result.size == line_count
  claim every at, line in result {
    line.is_valid() and every b: B {
      identical(line.value_of(b), last_at(all, at, rank_of(keys, b)))
    }
  }

  prove every count in 0..pieces.size + 1 {
    are_in_range(joined(pieces, count), line_count, keys.size)
  }

  var (members, bounds) = sorted_by_line(pieces, line_count)
  spec by_line = members
  var lines = List<SortedMap<B, V>>()
  lines.reserve_exact(line_count)
  for done in 0..line_count {
    invariant lines.size == done and members.size == by_line.size

    // Sorting one line leaves the later ones' members alone.
    invariant every at in start(all, done)..members.size { identical(members[at], by_line[at]) }

    prove identical(members[bounds[done]..bounds[done + 1]], in_line(all, done))
    lines.push(line_of<B, V>(edit members[bounds[done]..bounds[done + 1]], keys))
  }

  lines
}

// The number of members in the lines before this one.
spec fn start<V>(all: [Member<V>], line: Int) -> Int {
  decreases line
  claim result >= 0

  if line <= 0 { 0 } else { start(all, line - 1) + in_line(all, line - 1).size }
}

proof fn lines_are_apart<V>(all: [Member<V>], line: Int) {
  decreases line
  claim every earlier in 0..line {
    start(all, earlier) + in_line(all, earlier).size <= start(all, line)
  }

  if line > 0 { lines_are_apart(all, line - 1) }
}

// A stable counting sort. It also returns where each line starts, and where the last one ends.
fn sorted_by_line<V>(pieces: [[Member<V>]], line_count: Size) -> (List<Member<V>>, List<Int>) {
  spec all = joined(pieces, pieces.size)

  proved require every piece in pieces {
    every member in piece { member.line < line_count }
  }

  claim result.1.size == line_count + 1 and are_placed(all, all, result.0, result.1)
  claim every line in 0..line_count + 1 {
    result.1[line] == start(all, line) and result.1[line] <= result.0.size
  }

  // Each line's end is at its start for now, and moves on as the line is filled.
  var (bounds, total) = empty_bounds(pieces, line_count)
  var members = List<Member<V>>()
  for done, piece in pieces {
    // Each line has its members so far, in the order that they came. That makes the sort stable.
    invariant bounds.size == line_count + 1, are_placed(joined(pieces, done), all, members, bounds)

    if piece.first() is some(filler) { members.grow_to(total, filler) }
    for at, member in piece {
      // The same, partway through a piece.
      invariant bounds.size == line_count + 1,
        are_placed(joined(pieces, done) + piece[..at], all, members, bounds)

      spec placed = joined(pieces, done) + piece[..at]
      prove every line in 0..line_count {
        in_line(placed + [member], line).size <= in_line(all, line).size
      } by {
        part_has_fewer(pieces, pieces.size, done, at + 1, line)
      }

      spec (members_before, bounds_before) = (members, bounds)
      edit end = bounds[Int(member.line) + 1]
      members[end] = member
      end += 1
      proof one_more_is_placed(placed, member, all, members_before, bounds_before, members, bounds)
    }
  }

  (members, bounds)
}

// Whether each line has its share of `placed` at its start, and its bound is just after those.
spec fn are_placed<V>(
  placed: [Member<V>],
  all: [Member<V>],
  members: [Member<V>],
  bounds: [Int],
) -> Bool {
  bounds.size > 0 and bounds[0] == 0 and every line in 0..bounds.size - 1 {
    own = in_line(placed, line)
    bounds[line + 1] == start(all, line) + own.size and every at in 0..own.size {
      start(all, line) + at < members.size and identical(members[start(all, line) + at], own[at])
    }
  }
}

proof fn one_more_is_placed<V>(
  placed: [Member<V>],
  member: Member<V>,
  all: [Member<V>],
  members: [Member<V>],
  bounds: [Int],
  new_members: [Member<V>],
  new_bounds: [Int],
) {
  require are_placed(placed, all, members, bounds), member.line + 1 < bounds.size
  require every line in 0..bounds.size - 1 {
    in_line(placed + [member], line).size <= in_line(all, line).size
  }

  require 0 <= bounds[member.line + 1] < members.size
  require identical(new_members, members.with_item_at(bounds[member.line + 1], member))
  require new_bounds == bounds.with_item_at(member.line + 1, bounds[member.line + 1] + 1)

  claim are_placed(placed + [member], all, new_members, new_bounds)

  lines_are_apart(all, member.line)
  prove every line in member.line + 1..bounds.size - 1 {
    bounds[member.line + 1] < start(all, line)
  }
}

proof fn part_has_fewer<V>(pieces: [[Member<V>]], count: Int, done: Int, at: Int, line: Int) {
  require 0 <= done < count <= pieces.size, 0 <= at <= pieces[done].size
  decreases count

  claim in_line(joined(pieces, done) + pieces[done][..at], line).size
    <= in_line(joined(pieces, count), line).size

  if done + 1 < count { part_has_fewer(pieces, count - 1, done, at, line) }
  filter_join(pieces[done][..at], pieces[done][at..], member => member.line == line)
}

// Returns 0 and then each line's start, and the number of members.
fn empty_bounds<V>(pieces: [[Member<V>]], line_count: Size) -> (List<Int>, Int) {
  spec all = joined(pieces, pieces.size)

  proved require every piece in pieces {
    every member in piece { member.line < line_count }
  }

  claim result.0.size == line_count + 1 and result.0[0] == 0
  claim every line in 0..line_count { result.0[line + 1] == start(all, line) }
  claim result.1 == start(all, line_count)

  var bounds = List.filled(line_count + 1, 0), total: Size = 0
  for done, piece in pieces {
    for at, member in piece {
      invariant every line in 0..line_count {
        bounds[line + 1]
          == in_line(joined(pieces, done), line).size + in_line(piece[..at], line).size
      }

      bounds[Int(member.line) + 1] += 1
    }
  }

  for done in 0..line_count {
    invariant bounds[0] == 0 and total == start(all, done)
    invariant every line in 0..line_count {
      bounds[line + 1] == if line < done { start(all, line) } else { in_line(all, line).size }
    }

    size = bounds[done + 1]
    bounds[done + 1] = total
    total = sum_of_counts(total, size)
  }

  (bounds, total)
}

// How many cells ahead to ask for a key, so that it has come from memory when it's needed.
const prefetch_distance = 16

fn line_of<B: Key + Ordered + Copy + Owned, V: Copy + Owned>(
  edit members: [Member<V>],
  keys: [B],
) -> SortedMap<B, V> {
  proved require ascend(keys), every member in members { member.rank < keys.size }
  claim result.is_valid()
  claim every b: B {
    identical(result.value_of(b), last_of_rank(old members, rank_of(keys, b)))
  }

  sort_by_rank(edit members)
  var line = SortedMap<B, V>.new()
  for at, member in members {
    invariant line.is_valid()
    invariant every b: B {
      identical(line.value_of(b), last_of_rank(members[..at], rank_of(keys, b)))
    }

    if members.get(at + prefetch_distance) is some(later) { keys.prefetch(later.rank) }
    _ = line.put(keys[member.rank], member.value)
  }

  line
}

inline fn sort_by_rank<V>(edit members: [Member<V>]) {
  // The later of two cells with the same keys is still the later.
  claim every rank: Int {
    identical(last_of_rank(members, rank), last_of_rank(old members, rank))
  }

  if members.is_sorted_by(member => member.rank) { return }
  members.sort_by_int(member => member.rank)
  prove every rank: Int {
    identical(last_of_rank(members, rank), last_of_rank(old members, rank))
  } by {
    last_stays_last(members, old members, rank)
  }
}

// Where the last member that has this rank is, or -1.
spec fn last_position<V>(members: [Member<V>], rank: Int) -> Int {
  decreases members.size
  claim -1 <= result < members.size
    and every at in result + 1..members.size { members[at].rank != rank }
  claim if result >= 0 { members[result].rank == rank }
  claim identical(
    last_of_rank(members, rank),
    if result < 0 { none } else { some(members[result].value) },
  )

  last = members.size - 1
  if last < 0 or members[last].rank == rank { last } else { last_position(members[..last], rank) }
}

proof fn last_stays_last<V>(after: [Member<V>], before: [Member<V>], rank: Int) {
  require keeps_ties(after, before, (a, b) => a.rank < b.rank)

  claim identical(last_of_rank(after, rank), last_of_rank(before, rank))

  (i, j) = (last_position(before, rank), last_position(after, rank))
  permutation_has_same_items(after, before)
  prove if i >= 0 { identical(after[j], before[i]) }
}
