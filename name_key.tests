fn key_of(name: [u8]) -> NameKey { Hasher.new(0).key(0, name) }

test "every byte of a name affects its hash" {
  size = each(1..=50)
  name = List.filled(size, u8('a'))
  for at in 0..size {
    var other = copy name
    other[at] = 'b'
    expect key_of(other).hash != key_of(name).hash
  }
}

test "every byte of a short name is in its key, whatever the hash" {
  size = each(1..=max_exact_size)
  name = List.filled(size, u8('a'))
  for at in 0..size {
    var other = copy name
    other[at] = 'b'
    expect NameKey { ..key_of(other), hash: 0 } != NameKey { ..key_of(name), hash: 0 }
  }
}

test "the size, the namespace and the seed each affect the hash" {
  expect key_of([1]).hash != key_of([1, 0]).hash
  expect Hasher.new(0).key(1, "x").hash != key_of("x").hash
  expect Hasher.new(1).key(0, "x").hash != key_of("x").hash
}

test "numbered names spread over a table as random ones would" {
  prefix = each("", "t", "temporary_", "a_long_generated_name_")
  suffix = each("", "_with_a_long_ending")
  var slots = Set<u32>()
  for n in 0..4096 { slots.add(key_of("{prefix}{n}{suffix}").hash % 8192) }

  // Random hashes would take 3,223 of the slots, with a standard deviation of 21.
  expect slots.size > 3120
}
