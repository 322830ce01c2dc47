import random

// Gives a name a binding, so that it isn't idle.
fn keep(edit table: NameTable<Int>, name: Str, namespace: u32 = 0) -> ignorable NameNumber {
  number = table.add(table.find(namespace, name), name)
  table.binding_of(number) = Binding { value: 0, depth: 0 }
  number
}

test "idle names give their room back" {
  prefix = each("name", "a_name_too_long_for_a_key")
  var table = NameTable<Int>.new(0)
  for n in 0..10_000 {
    idle = keep(edit table, "{prefix}{n}")
    table.binding_of(idle) = Binding {}
  }

  expect table.capacity == first_capacity
  expect table.names.size <= first_capacity and table.long_texts.size <= first_capacity
}

test "a name that a deferred use waits for isn't idle" {
  var table = NameTable<Int>.new(0)
  number = keep(edit table, "awaited")
  table.newest_use_of(number) = 0
  table.binding_of(number) = Binding {}
  for n in 0..1000 {
    idle = keep(edit table, "name{n}")
    table.binding_of(idle) = Binding {}
  }

  expect table.find(0, "awaited").name_number == number
}

// Real hashes almost never collide in full. But a word that equals its mask makes a product zero,
// so in a crowded table, names that begin with these eight bytes all hash alike.
const crowding_prefix = "crowding"

fn crowded_table() -> NameTable<Int> {
  NameTable {
    ..NameTable<Int>.new(0),
    hasher: Hasher { low_mask: crowding_prefix.bytes.load_le64(0), high_mask: 1 },
  }
}

test "names with the same hash are told apart" {
  names: List<(u32, Str)> = [
    (0, ""),
    (0, "\0"),
    (0, "x"),
    (1, "x"),
    (0, "x\0"),
    (0, "é"),
    (0, "crowding"),
    (0, "crowding\0"),
    (0, "crowdinga"),
    (0, "crowdingb"),
    (0, "crowdingé"),
    (0, "crowdingaaaaaaa"),
    (0, "crowdingaaaaaaaa"),
    (0, "crowdingaaaaaaab"),
    (1, "crowdingaaaaaaab"),
    (0, "crowdingaaaaaaabcrowdingaaaaaaab"),
  ]

  var table = crowded_table()
  expect table.hasher.long_key(0, "crowdingaaaaaaaa")
    == table.hasher.long_key(0, "crowdingaaaaaaab")
  numbers = names.map(((namespace, name)) => {
    expect table.find(namespace, name).name_number == unknown
    keep(edit table, name, namespace)
  })

  for at, (namespace, name) in names {
    expect table.find(namespace, name).name_number == numbers[at]
    expect table.text_of(numbers[at]) == name and table.namespace_of(numbers[at]) == namespace
  }
}

test "a probe tells the namespaces apart" {
  name = each("", "x", "a_name_too_long_for_a_key")
  var table = NameTable<Int>.new(0)
  numbers = List.filled_by(500, n => keep(edit table, name, u32(n * n * n)))
  expect Set.of(numbers).size == 500
}

// Both kinds collide, so they form one run of slots. The namespace decides where that starts, and
// for some it wraps around the table's end.
fn crowded_name(n: Int) -> Text {
  if n % 2 == 0 { "{crowding_prefix}{n}" } else { "{crowding_prefix}{n.zero_pad(8)}" }
}

test "a crowded table agrees with a Map as it grows and forgets" (seed: u16) {
  var rng = random.new(seed), table = crowded_table(), model = Map<Int, NameNumber>()
  namespace = u32(rng.below(64))
  for _ in 0..4 {
    for _ in 0..rng.below(100) {
      n = rng.below(120)
      number = keep(edit table, crowded_name(n), namespace)
      expect model.get_or_insert(n, number) == number
    }

    for n in model.keys() {
      if rng.chance(0.6) {
        table.binding_of(model.swap_remove(n) else unknown) = Binding {}
      }
    }

    for n in 0..120 {
      found = table.find(namespace, crowded_name(n)).name_number
      expect (if table.names[found].is_idle() { none } else { found }) == model.get(n)
      if found != unknown { expect table.text_of(found) == crowded_name(n) }
    }
  }
}

test "a table that has had 8,192 names stays large, which tests/model.tests relies on" {
  var table = NameTable<Int>.new(0)
  numbers = List.filled_by(8192, n => keep(edit table, "filler", u32(n)))
  for number in numbers { table.binding_of(number) = Binding {} }
  expect table.is_large() and not NameTable<Int>.new(0).is_large()
}

test "names that were chosen to collide are scattered by a change to any bit of the seed" {
  prefix = each("", "8_bytes_", "a_name_too_long_for_a_key", "long".repeat(20))
  known = NameTable<Int>.new(0)
  names = List.filled_by(3000, n => "{prefix}{n}").filter(name => known.find(0, name).slot == 0)
  expect names.size >= 32

  // Random hashes would put 32 names in about 25 of the 64 slots, with a standard deviation of 2.
  for bit in 0..64 {
    table = NameTable<Int>.new(u64(1) << bit)
    expect Set.of(names[..32].map(name => table.find(0, name).slot)).size >= 16
  }
}
