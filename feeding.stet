// Feeding a value into a cell, which is the step that adding, gathering, regrouping and totals
// share.

// What a cell holds once `value`, if there is one, has been fed into it.
pub spec fn fed<V: Copy + Owned, E>(
  so_far: V?,
  value: V?,
  combine: fn(take V, V) -> V fails E,
) -> V? {
  if so_far is none { return value }
  if so_far is some(a) and value is some(b) and combine(a, b) returns combined {
    return some(combined)
  }

  so_far
}

// Whether `combine` returns, if feeding `value` into a cell has to call it.
pub spec fn can_feed<V: Copy + Owned, E>(
  so_far: V?,
  value: V?,
  combine: fn(take V, V) -> V fails E,
) -> Bool {
  if so_far is some(a) and value is some(b) { combine(a, b) returns _ }
}

// Makes `cell` into `combine(cell, value)`. The result so far is moved out, since copying one that
// grows would take quadratic time. A failure loses it, so `cell` mustn't be one of a table's own.
pub inline fn combine_into<V: Copy + Owned, E>(
  edit cell: V,
  value: V,
  combine: fn(take V, V) -> V fails E,
) fails E {
  claim succeeds == can_feed(some(old cell), some(value), combine)
  claim if succeeds {
    identical(some(cell), fed(some(old cell), some(value), combine))
  }

  so_far = replace(edit cell, value)
  cell = combine(so_far, value)
}
