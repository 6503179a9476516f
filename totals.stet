// Totals the lines of a dense body, in which none is a gap.
import ./feeding { can_feed, fed }

// The total of the first `count` places. Each cell is fed in once, in order, and a gap isn't.
pub spec fn folded<V: Copy + Owned, E>(
  places: [V?],
  count: Int,
  combine: fn(take V, V) -> V fails E,
) -> V? {
  decreases count
  claim if count <= places.size {
    every at in 0..count { places[at] is none or result is not none }
  }

  claim if result is not none {
    any at in 0..min(count, places.size) { places[at] is not none }
  }

  if not (0 < count <= places.size) { return none }
  fed(folded(places, count - 1, combine), places[count - 1], combine)
}

// Whether each cell in the first `count` places can be fed in. `folded` leaves out any that can't.
pub spec fn can_fold<V: Copy + Owned, E>(
  places: [V?],
  count: Int,
  combine: fn(take V, V) -> V fails E,
) -> Bool {
  opaque
  every at in 0..min(count, places.size) {
    can_feed(folded(places, at, combine), places[at], combine)
  }
}

spec fn is_total<V: Copy + Owned, E>(
  total: V?,
  places: [V?],
  count: Int,
  combine: fn(take V, V) -> V fails E,
) -> Bool {
  can_fold(places, count, combine) and identical(total, folded(places, count, combine))
}

// One column's places, from top to bottom.
pub spec fn column_at<V>(body: [List<V?>], at: Int) -> [V?] { body.map(row => place_at(row, at)) }

spec fn place_at<V>(row: [V?], at: Int) -> V? {
  if 0 <= at < row.size { row[at] } else { none }
}

// This moves the total out as `combine_into` does, but it can leave a none in its place. That call
// would copy each value to leave there.
inline fn feed<V: Copy + Owned, E>(edit total: V?, place: V?, combine: fn(take V, V) -> V fails E)
    fails E {
  claim succeeds == can_feed(old total, place, combine)
  claim if succeeds { identical(total, fed(old total, place, combine)) }

  value = place else return
  total = some(if total.take() is some(so_far) { combine(so_far, value) } else { value })
}

// Combines a line's cells in order. It returns none if the line has only gaps.
pub fn line_total<V: Copy + Owned, E>(places: [V?], combine: fn(take V, V) -> V fails E) -> V?
    fails E {
  claim succeeds == can_fold(places, places.size, combine)
  claim if succeeds { identical(result, folded(places, places.size, combine)) }

  var total: V? = none
  for done, place in places {
    invariant is_total(total, places, done, combine)

    feed(edit total, place, combine)
  }

  total
}

// Totals all the columns at once, so that the body is read in the order that it lies in memory.
internal fn column_totals<V: Copy + Owned, E>(
  body: [List<V?>],
  width: Size,
  combine: fn(take V, V) -> V fails E,
) -> List<V?> fails E {
  proved require every row in body { row.size == width }
  claim succeeds == every at in 0..width { can_fold(column_at(body, at), body.size, combine) }
  claim if succeeds {
    result.size == width and every at, total in result {
      identical(total, folded(column_at(body, at), body.size, combine))
    }
  }

  var totals = List<V?>.filled(width, none)
  for done, row in body {
    invariant totals.size == width
    invariant every j in 0..width { is_total(totals[j], column_at(body, j), done, combine) }

    for at, place in row {
      invariant totals.size == width
      invariant every j in 0..width {
        is_total(totals[j], column_at(body, j), if j < at { done + 1 } else { done }, combine)
      }

      prove identical(column_at(body, at)[done], place)
      feed(edit totals[at], place, combine)
    }
  }

  totals
}
