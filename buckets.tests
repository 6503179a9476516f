type Step = put(u8) | remove(u8) | grow(u8)

// With one bucket or a few, most of the tags are spilled.
test "any edits leave a Map's values" (capacity: u8, steps: [Step]) {
  var buckets = Buckets<Text>.new(capacity % 16), model = Map<Tag, Text>()
  for tag in 1..=20 {
    buckets.put(u64(tag), "start")
    model[u64(tag)] = "start"
  }

  for at, step in steps {
    match step {
      :put(n) => {
        buckets.put(u64(n % 32 + 1), "{at}")
        model[u64(n % 32 + 1)] = "{at}"
      }
      :grow(n) => buckets.grow(n % 64)
      :remove(n) => {
        buckets.remove(u64(n % 32 + 1))
        model.swap_remove(u64(n % 32 + 1))
      }
    }

    for tag in 1..=32 { expect buckets.get(u64(tag)) == model.get(u64(tag)) }
    expect buckets.buckets.sum(bucket => bucket.spilled) == buckets.spill.size
  }
}
