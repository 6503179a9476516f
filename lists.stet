// The terms in which proofs describe plain lists. Nothing here is compiled.

// Whether each key is above all those before it.
pub spec fn ascend<K: Key + Ordered>(keys: [K]) -> Bool {
  every j in 0..keys.size {
    every i in 0..j { keys[i] < keys[j] }
  }
}

// The last index in `first..end` that passes a test, or -1.
pub spec fn last_index(first: Int, end: Int, passes: fn(Int) -> Bool) -> Int {
  opaque

  decreases end - first
  claim result == -1 or (first <= result < end and passes(result))
  claim every at in first..end { at <= result or not passes(at) }

  if end <= first { return -1 }
  if passes(end - 1) { end - 1 } else { last_index(first, end - 1, passes) }
}

// The items of the first `count` lists, in order.
pub spec fn joined<T: Exact>(lists: [[T]], count: Int) -> [T] {
  decreases count

  if 0 < count <= lists.size { joined(lists, count - 1) + lists[count - 1] } else { [] }
}

// Each list's items come straight after those of the lists before it.
pub proof fn list_is_in_joined<T: Exact>(lists: [[T]], count: Int, at: Int) {
  spec start = joined(lists, at).size

  require 0 <= at < count <= lists.size
  decreases count

  claim start + lists[at].size <= joined(lists, count).size
    and every i, item in lists[at] { identical(joined(lists, count)[start + i], item) }

  if at + 1 < count { list_is_in_joined(lists, count - 1, at) }
}
