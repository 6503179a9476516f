// A hash table that usually finds a value in one trip to memory, where a Map takes two.

// A key, which is never 0.
pub type Tag = u64

const bucket_size = 7

// A free slot has the tag 0. `spilled` counts the tags that belong here and didn't fit.
type Bucket<V> { tags: [Tag; bucket_size], spilled: Int, values: [V?; bucket_size] }

// It only grows when asked. Whatever doesn't fit its bucket goes in a Map, so that it's still right
// when it's overfull, and tags that were chosen to collide can't make it slow.
pub type Buckets<V: Copy + Owned> { buckets: List<Bucket<V>>, spill: Map<Tag, V> }
  where buckets.size > 0
  claim every at, bucket in @buckets { bucket.is_sound(at, @buckets.size, @spill) }
  claim every at, bucket in @buckets {
    bucket.spilled == @spill.entry_list().count(entry => home(entry.key, @buckets.size) == at)
  }
  claim not @spill.has(0)

// A slot has a value just if it has a tag. That tag belongs in this bucket, and is nowhere else.
spec fn Bucket.is_sound(self, at: Int, count: Size, spill: Map<Tag, V>) -> Bool {
  every slot in 0..bucket_size {
    tag = @tags[slot]
    (tag == 0) == (@values[slot] is none)
      and if tag != 0 {
        home(tag, count) == at
          and not spill.has(tag)
          and every other in 0..slot { @tags[other] != tag }
      }
  }
}

// The value that's stored under a tag, or none.
pub spec fn Buckets.at(self, tag: Tag) -> V? {
  opaque
  bucket = @buckets[home(tag, @buckets.size)]
  slot = slot_of(bucket.tags, tag)
  if slot < bucket_size { bucket.values[slot] } else { @spill.get(tag) }
}

pub type Capacity = Int where it >= 0

// With five tags to a bucket, about one in twenty is spilled.
const usual_fill = 5

pub fn Buckets.new(capacity: Capacity) -> Buckets<V> {
  claim every tag: Tag { result.at(tag) is none }

  empty = Bucket<V> { tags: [0; bucket_size], spilled: 0, values: [none; bucket_size] }
  Buckets { buckets: List.filled(capacity / usual_fill + 1, empty), spill: Map() }
}

// The number of values that it was made for.
pub fn Buckets.capacity(self) -> Int { @buckets.size * usual_fill }

// Which of `count` buckets a tag belongs in.
inline fn home(tag: Tag, count: Size) -> Int {
  claim if count > 0 { 0 <= result < count }

  mixed = tag *% 0x9e37_79b9_7f4a_7c15
  scaled((mixed ^ (mixed >> 32)) *% 0xd6e8_feb8_6659_fd93, count)
}

// Takes the same share of `count` as `hash` is of 2^64.
pub inline fn scaled(hash: u64, count: Size) -> Int {
  claim if count > 0 { 0 <= result < count }

  Int(hash.mul_high(u64(count)))
}

// Returns `bucket_size` if no slot has the tag. It has no branches, since a wrong guess at one
// would throw away the processor's work on the next lookup.
inline fn slot_of(tags: [Tag; bucket_size], tag: Tag) -> Int {
  claim 0 <= result <= bucket_size
  claim result == bucket_size or tags[result] == tag
  claim every slot in 0..result { tags[slot] != tag }

  var found = u32(1) << bucket_size
  for slot in 0..bucket_size { found |= u32(Int(tags[slot] == tag)) << slot }
  found.trailing_zeros()
}

pub inline fn Buckets.prefetch(self, tag: Tag) { @buckets.prefetch(home(tag, @buckets.size)) }

pub inline fn Buckets.get(self, tag: Tag) -> read V? {
  claim identical(result, @at(tag))

  at = home(tag, @buckets.size)
  @buckets.prefetch(at)
  bucket = @buckets[at]
  slot = slot_of(bucket.tags, tag)
  if slot < bucket_size { return try bucket.values[slot] }
  if bucket.spilled == 0 { return none }
  @spill.get(tag)
}

internal fn Buckets.put(edit self, tag: Tag, take value: V) {
  proved require tag != 0
  claim every other: Tag {
    identical(@at(other), if other == tag { some(old value) } else { (old self).at(other) })
  }

  edit bucket = @buckets[home(tag, @buckets.size)]
  var slot = slot_of(bucket.tags, tag)
  if slot == bucket_size and not (bucket.spilled > 0 and @spill.has(tag)) {
    slot = slot_of(bucket.tags, 0)
  }

  if slot < bucket_size {
    bucket.tags[slot] = tag
    bucket.values[slot] = value
  } else if @spill.put(tag, value) is none {
    bucket.spilled += 1
  }
}

pub fn Buckets.remove(edit self, tag: Tag) {
  claim every other: Tag {
    identical(@at(other), if other == tag { none } else { (old self).at(other) })
  }

  edit bucket = @buckets[home(tag, @buckets.size)]
  slot = slot_of(bucket.tags, tag)
  if slot < bucket_size {
    bucket.tags[slot] = 0
    bucket.values[slot] = none
  } else if bucket.spilled > 0 and @spill.swap_remove(tag) is not none {
    bucket.spilled -= 1
  }
}

// How many tags ahead to ask for a bucket, so that it has come from memory when it's needed.
pub const prefetch_distance = 16

pub fn Buckets.remove_all(edit self, tags: [Tag]) {
  claim every tag: Tag {
    identical(@at(tag), if tags.has(tag) { none } else { (old self).at(tag) })
  }

  for tag in tags.first_items(prefetch_distance) { @prefetch(tag) }
  for done, tag in tags {
    invariant every other: Tag {
      identical(@at(other), if tags[..done].has(other) { none } else { (old self).at(other) })
    }

    if tags.get(done + prefetch_distance) is some(later) { @prefetch(later) }
    @remove(tag)
  }
}

// A tag's home keeps its order among the others, so this reads and writes memory in order.
pub fn Buckets.grow(edit self, capacity: Capacity) {
  claim @capacity() >= capacity
  claim every tag: Tag { identical(@at(tag), (old self).at(tag)) }

  spec before = self
  var Buckets { buckets, spill } = replace(edit self, Buckets.new(capacity))
  spec count = buckets.size
  for at, bucket in take buckets {
    invariant every tag: Tag {
      is_moved = home(tag, count) < at and not spill.has(tag)
      identical(@at(tag), if is_moved { before.at(tag) } else { none })
    }

    @put_all(bucket)
  }

  while spill.size > 0 {
    invariant not spill.has(0)
    invariant every tag: Tag { identical(spill.get(tag) else @at(tag), before.at(tag)) }

    tag = spill.key_at(spill.size - 1)
    @put(tag, spill.swap_remove(tag) else never)
  }
}

fn Buckets.put_all(edit self, take bucket: Bucket<V>) {
  proved require every slot in 0..bucket_size {
    (bucket.tags[slot] == 0) == (bucket.values[slot] is none) and every other in 0..slot {
      bucket.tags[slot] == 0 or bucket.tags[other] != bucket.tags[slot]
    }
  }

  claim every tag: Tag {
    slot = slot_of((old bucket).tags, tag)
    identical(
      @at(tag),
      if tag != 0 and slot < bucket_size { (old bucket).values[slot] } else { (old self).at(tag) },
    )
  }

  for done in 0..bucket_size {
    invariant every tag: Tag {
      slot = slot_of(bucket.tags, tag)
      identical(
        @at(tag),
        if tag != 0 and slot < done { (old bucket).values[slot] } else { (old self).at(tag) },
      )
    }

    if bucket.values[done].take() is some(value) { @put(bucket.tags[done], value) }
  }
}
