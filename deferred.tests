import ./name_key { short_key }

test "a function's uses take no room but their own, once it has closed" {
  var names = NameTable<Int>.new(0), deferred = DeferredUses.new()
  outer = if each(false, true) { some(deferred.function_start()) } else { none }
  for _ in 0..3 {
    start = deferred.function_start()
    for site in 0..100 {
      deferred.add_unlinked(edit names, short_key(0, "f{site % 5}"), site, 2, start)
      expect deferred.unlinked.size < max_unlinked
    }

    deferred.link(edit names, start)
    expect deferred.leave_function(start, outer, (_, site) => site) == [0, 1, 2, 3, 4]

    // A function around it keeps one use of each name.
    expect deferred.earliest.size == if outer is none { 0 } else { 5 }
  }
}
