// A hash table that usually finds a value in one trip to memory, where a Map takes two.

// A key, which is never 0.
pub type Tag = u64

const bucket_size = 7

// A free slot has the tag 0. `spilled` counts the tags that belong here and didn't fit.
type Bucket<V> { tags: [Tag; bucket_size], spilled: Int, values: [V?; bucket_size] }

// It only grows when asked. Whatever doesn't fit its bucket goes in a Map, so that it's still right
// when it's overfull, and tags that were chosen to collide can't make it slow.
pub type Buckets<V: Copy + Owned> { buckets: List<Bucket<V>>, spill: Map<Tag, V> }

// With five tags to a bucket, about one in twenty is spilled.
const usual_fill = 5

pub fn Buckets.new(capacity: Size) -> Buckets<V> {
  empty = Bucket<V> { tags: [0; bucket_size], spilled: 0, values: [none; bucket_size] }
  Buckets { buckets: List.filled(capacity / usual_fill + 1, empty), spill: Map() }
}

// The number of values that it was made for.
pub fn Buckets.capacity(self) -> Int { @buckets.size * usual_fill }

inline fn Buckets.home(self, tag: Tag) -> Int {
  mixed = tag *% 0x9e37_79b9_7f4a_7c15
  Int(((mixed ^ (mixed >> 32)) *% 0xd6e8_feb8_6659_fd93).mul_high(u64(@buckets.size)))
}

// Returns `bucket_size` if no slot has the tag. It has no branches, since a wrong guess at one
// would throw away the processor's work on the next lookup.
inline fn Bucket.slot_of(self, tag: Tag) -> Int {
  var found = u32(1) << bucket_size
  for slot in 0..bucket_size { found |= u32(Int(@tags[slot] == tag)) << slot }
  found.trailing_zeros()
}

pub inline fn Buckets.prefetch(self, tag: Tag) { @buckets.prefetch(@home(tag)) }

pub inline fn Buckets.get(self, tag: Tag) -> read V? {
  at = @home(tag)
  @buckets.prefetch(at)
  bucket = @buckets[at]
  slot = bucket.slot_of(tag)
  if slot < bucket_size { return try bucket.values[slot] }
  if bucket.spilled == 0 { return none }
  @spill.get(tag)
}

pub fn Buckets.put(edit self, tag: Tag, take value: V) {
  edit bucket = @buckets[@home(tag)]
  var slot = bucket.slot_of(tag)
  if slot == bucket_size and not (bucket.spilled > 0 and @spill.has(tag)) {
    slot = bucket.slot_of(0)
  }

  if slot < bucket_size {
    bucket.tags[slot] = tag
    bucket.values[slot] = value
  } else if @spill.put(tag, value) is none {
    bucket.spilled += 1
  }
}

pub fn Buckets.remove(edit self, tag: Tag) {
  edit bucket = @buckets[@home(tag)]
  slot = bucket.slot_of(tag)
  if slot < bucket_size {
    bucket.tags[slot] = 0
    bucket.values[slot] = none
  } else if bucket.spilled > 0 and @spill.swap_remove(tag) is not none {
    bucket.spilled -= 1
  }
}

// A tag's home keeps its order among the others, so this reads and writes memory in order.
pub fn Buckets.grow(edit self, capacity: Size) {
  var Buckets { buckets, spill } = replace(edit self, Buckets.new(capacity))
  for edit bucket in buckets {
    for slot, tag in bucket.tags {
      if bucket.values[slot].take() is some(value) { @put(tag, value) }
    }
  }

  for tag, value in take spill { @put(tag, value) }
}
