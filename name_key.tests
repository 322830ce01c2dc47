fn key_of(name: [u8]) -> NameKey { Hasher.new(0).key(0, name) }

fn hash_of(name: [u8], namespace: u32 = 0, seed: u64 = 0) -> u32 {
  hasher = Hasher.new(seed)
  hasher.hash(hasher.key(namespace, name))
}

test "every byte of a name affects its hash" {
  size = each(1..=100)
  name = List.filled(size, u8('a'))
  for at in 0..size {
    var other = copy name
    other[at] = 'b'
    expect hash_of(other) != hash_of(name)
  }
}

test "a short name's key is its bytes, then zeros, and then its size" (bytes: [u8; 15]) {
  for size in 1..=max_short_size {
    var expected = [u8(0); 16]
    expected[..size].copy_from(bytes[..size])
    expected[15] = u8(size)
    expect key_of(bytes[..size]).bytes() == expected
  }
}

test "a key gives back a name that's short and ASCII, and no other" {
  name = "abcdefghijklmno"[..each(1..=max_short_size)]
  expect key_of(name).ascii_text() == name
  expect key_of(each("", "é", "abcdefghijklmnop")).ascii_text() is none
}

test "the size, the namespace and the seed each affect the hash" {
  expect hash_of([1]) != hash_of([1, 0]) and hash_of([0; 16]) != hash_of([0; 17])
  expect hash_of("x", namespace: 1) != hash_of("x")
  expect hash_of("x", seed: 1) != hash_of("x")
}

test "numbered names spread over a table as random ones would" {
  prefix = each("", "t", "temporary_", "a_long_generated_name_")
  suffix = each("", "_with_a_long_ending")
  var slots = Set<u32>()
  for n in 0..4096 { slots.add(hash_of("{prefix}{n}{suffix}") % 8192) }

  // Random hashes would take 3,223 of the slots, with a standard deviation of 21.
  expect slots.size > 3120
}

test "one name in many namespaces spreads over a table" {
  shift = each(0, 10, 20)
  var slots = Set<u32>()
  for n in 0..4096 { slots.add(hash_of("new", u32(n << shift)) % 16_384) }

  // These are evenly spaced and not random, and some spacings share more slots than others.
  expect slots.size > 2048
}

// Someone who knows either mask can make a product zero, whatever the other one is.
test "each bit of the seed changes both masks, and a long name's digest" {
  (known, seeded) = (Hasher.new(0), Hasher.new(u64(1) << each(0..64)))
  expect seeded.low_mask != known.low_mask and seeded.high_mask != known.high_mask

  var one = [u8(1); 16], other = [u8(2); 16]
  one.store_le64(0, known.low_mask)
  other.store_le64(0, known.low_mask)
  expect known.digest(one) == known.digest(other) and seeded.digest(one) != seeded.digest(other)
}
