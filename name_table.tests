import random

// Gives a name a binding, so that it isn't idle.
fn NameTable.keep(edit self, name: Str, namespace: u32 = 0) -> ignorable u32 {
  number = @add(@find(namespace, name), name)
  @at(number).binding = 0
  number
}

test "idle names give their room back" {
  prefix = each("name", "a_name_too_long_for_a_key")
  var table = NameTable.new(0)
  for n in 0..10_000 { table.at(table.keep("{prefix}{n}")).binding = nothing }
  expect table.slots.size == initial_slots
  expect table.names.size <= initial_slots and table.long_texts.size <= initial_slots
}

test "a name that a deferred use waits for isn't idle" {
  var table = NameTable.new(0)
  number = table.keep("awaited")
  table.names[number] = Name { key: table.names[number].key, newest_use: 0 }
  for n in 0..1000 { table.at(table.keep("name{n}")).binding = nothing }
  expect table.find(0, "awaited").number == number
}

// Real hashes almost never collide in full. But a word that equals its mask makes a product zero,
// so in a crowded table, names that begin with these eight bytes all hash alike.
const crowding_prefix = "crowding"

fn crowded_table() -> NameTable {
  NameTable {
    ..NameTable.new(0),
    hasher: Hasher { low_mask: crowding_prefix.bytes.load_le64(0), high_mask: 1 },
  }
}

test "names with the same hash are told apart" {
  names: List<(u32, Str)> = [
    (0, ""),
    (0, "\0"),
    (0, "x"),
    (1, "x"),
    (0, "x\0"),
    (0, "é"),
    (0, "crowding"),
    (0, "crowding\0"),
    (0, "crowdinga"),
    (0, "crowdingb"),
    (0, "crowdingé"),
    (0, "crowdingaaaaaaa"),
    (0, "crowdingaaaaaaaa"),
    (0, "crowdingaaaaaaab"),
    (1, "crowdingaaaaaaab"),
    (0, "crowdingaaaaaaabcrowdingaaaaaaab"),
  ]

  var table = crowded_table()
  expect table.hasher.key(0, "crowdingaaaaaaaa") == table.hasher.key(0, "crowdingaaaaaaab")
  numbers = names.map(((namespace, name)) => {
    expect table.find(namespace, name).number == unknown
    table.keep(name, namespace)
  })

  for at, (namespace, name) in names {
    expect table.find(namespace, name).number == numbers[at]
    expect table.text_of(numbers[at]) == name and table.namespace_of(numbers[at]) == namespace
  }
}

test "a probe tells the namespaces apart" {
  name = each("", "x", "a_name_too_long_for_a_key")
  var table = NameTable.new(0)
  numbers = List.filled_by(500, n => table.keep(name, u32(n * n * n)))
  expect Set.of(numbers).size == 500
}

// Both kinds collide, so they form one run of slots. The namespace decides where that starts, and
// for some it wraps around the table's end.
fn crowded_name(n: Int) -> Text {
  if n % 2 == 0 { "{crowding_prefix}{n}" } else { "{crowding_prefix}{n.zero_pad(8)}" }
}

test "a crowded table agrees with a Map as it grows and forgets" (seed: u16) {
  var rng = random.new(seed), table = crowded_table(), model = Map<Int, u32>()
  namespace = u32(rng.below(64))
  for _ in 0..4 {
    for _ in 0..rng.below(100) {
      n = rng.below(120)
      number = table.keep(crowded_name(n), namespace)
      expect model.get_or_insert(n, number) == number
    }

    for n in model.keys() {
      if rng.chance(0.6) {
        table.at(model.swap_remove(n) else unknown).binding = nothing
      }
    }

    for n in 0..120 {
      found = table.find(namespace, crowded_name(n)).number
      expect (if table.at(found).is_idle() { none } else { found }) == model.get(n)
      if found != unknown { expect table.text_of(found) == crowded_name(n) }
    }
  }
}
