fn key_with_seed(seed: u64, name: Str) -> MemberKey {
  Modules<Int>.new(Hasher.new(seed), 0).key(0, Namespace(0), name)
}

test "every bit of the seed changes the keys of members" {
  name = each("x", "a_name_too_long_for_a_key")
  for bit in 0..64 {
    expect key_with_seed(u64(1) << bit, name) != key_with_seed(0, name)
  }
}
