test "every bit of the seed changes the keys of members" {
  name = each("x", "a_name_too_long_for_a_key")
  known = Modules<Int>.new(0).key(Module { number: 0 }, Namespace(0), name)
  for bit in 0..64 {
    expect Modules<Int>.new(u64(1) << bit).key(Module { number: 0 }, Namespace(0), name) != known
  }
}
