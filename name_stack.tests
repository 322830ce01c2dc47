import random

fn NameStack.add(edit self, name: Str, take value: T) { @push(@find(0, name), name, value) }

test "the newest entry hides the others until it's popped" {
  var stack = NameStack<Int>.new(0)
  for n, name in ["x", "y", "x"] { stack.add(name, n * 10) }
  expect stack.find(0, "x").newest() == 2 and stack.at(2) == 20 and stack.name_at(2) == "x"
  stack.truncate(1)
  expect stack.find(0, "x").newest() == 0 and stack.find(0, "y").newest() is none
}

test "popped names give their room back" {
  var stack = NameStack<Int>.new(0)
  for n in 0..1000 {
    stack.add("name{n}", n)
    stack.truncate(0)
  }

  expect stack.slots.size == initial_slots and stack.text == "" and stack.name_count == 0
}

// Real hashes almost never collide in full, so these tests choose their own.
fn NameStack.find_with_hash(self, namespace: u32, name: Str, hash: u32) -> Place {
  @probe(@hasher.key(namespace, name), hash, name)
}

test "names with the same hash are told apart" {
  names: List<(u32, Str)> = [
    (0, ""),
    (0, "\0"),
    (0, "x"),
    (1, "x"),
    (0, "x\0"),
    (0, "é"),
    (0, "aaaaaaaa"),
    (0, "aaaaaaaaa"),
    (0, "aaaaaaaaaa"),
    (0, "aaaaaaaaab"),
    (0, "12345678a12345678"),
    (0, "12345678b12345678"),
    (1, "12345678b12345678"),
  ]

  var stack = NameStack<Int>.new(0)
  for (namespace, name) in names {
    place = stack.find_with_hash(namespace, name, 7)
    expect place.newest() is none
    stack.push(place, name, 0)
  }

  for position, (namespace, name) in names {
    expect stack.find_with_hash(namespace, name, 7).newest() == u32(position)
    expect stack.name_at(position) == name and stack.namespace_at(position) == namespace
  }
}

// All of these start in the last few slots, so they form one run that wraps around the table's end.
fn crowded_hash(number: Int) -> u32 { u32.max_value() - u32(number % 5) }

test "a crowded table agrees with a list as it grows and shrinks" (seed: u16) {
  var rng = random.new(seed), stack = NameStack<Int>.new(0), model = List<Int>()
  for _ in 0..4 {
    for _ in 0..rng.below(100) {
      number = rng.below(120)
      name = "n{number}"
      stack.push(stack.find_with_hash(0, name, crowded_hash(number)), name, number)
      model.push(number)
    }

    size = rng.below(model.size + 1)
    stack.truncate(size)
    model.truncate(size)
    for number in 0..120 {
      found = stack.find_with_hash(0, "n{number}", crowded_hash(number)).newest()
      expect found.map(position => Int(position)) == model.find_last(number)
      if found is some(position) { expect stack.name_at(position) == "n{number}" }
    }
  }
}
