// What's always true inside a NameTable, and why a probe finds a name exactly if it's there.

part of name_table

spec fn is_power_of_two(n: Int) -> Bool { 0 < n <= 1 << 56 and u64(n) & u64(n - 1) == 0 }

// Replaces an item, or adds one at the end.
spec fn put<Item: Exact>(items: [Item], at: Int, item: Item) -> [Item] {
  if 0 <= at < items.size { items.with_item_at(at, item) } else { items + [item] }
}

// A name's record has its key, and leads to its text if it's long.
spec fn is_stored<T: Owned>(id: NameId?, name: Name<T>, texts: [Text]) -> Bool {
  key = name.key()
  if id is some(stored) {
    stored.key == key.without_position()
      and if key.is_long() {
        key.text_position() < texts.size and texts[key.text_position()] == stored.text
      } else {
        stored.text == []
      }
  } else {
    true
  }
}

// No two of the first `count` names share a text, so each can move its own.
spec fn have_own_texts<T: Owned>(ids: [NameId?], names: [Name<T>], count: Int) -> Bool {
  count <= ids.size and count <= names.size and every n in 0..count {
    every m in 0..n {
      if ids[n] is not none and ids[m] is not none and names[n].key().is_long() {
        names[n].high != names[m].high
      }
    }
  }
}

spec fn are_stored<T: Owned>(ids: [NameId?], names: [Name<T>], texts: [Text]) -> Bool {
  ids.size == names.size
    and names.size <= 1 << 32
    and (every n in 0..ids.size { is_stored(ids[n], names[n], texts) })
    and have_own_texts(ids, names, ids.size)
}

// No name has two numbers.
spec fn are_distinct(ids: [NameId?]) -> Bool {
  every n in 0..ids.size {
    every m in 0..ids.size { n == m or ids[n] is none or ids[n] != ids[m] }
  }
}

// Apart from `unknown`, the numbers that no name has are those that are free, once each.
spec fn are_free(ids: [NameId?], free: [NameNumber]) -> Bool {
  ids.size > 0
    and ids[0] is none
    and (every at in 0..free.size { 0 < free[at] < ids.size and ids[free[at]] is none })
    and (every n in 1..ids.size {
      ids[n] is not none or any number in free { number == n }
    })
    and every j in 0..free.size {
      every i in 0..j { free[i] != free[j] }
    }
}

// The slot where a probe begins.
spec fn home(hasher: Hasher, slot_count: Int, key: NameKey) -> Int {
  opaque

  Int(hasher.hash(key)) & (slot_count - 1)
}

spec fn taken_count(slots: [NameNumber]) -> Int { slots.count(number => number != unknown) }

// How far a probe has to go from here to the table's first empty slot. It may stop sooner.
spec fn steps_to_gap(slots: [NameNumber], slot: Int) -> Int {
  gap = slots.find(unknown) else 0
  if slot <= gap { gap - slot } else { gap + slots.size - slot }
}

// Whether a probe that goes from one slot to another passes over `at`. It may wrap around.
spec fn is_on_way(from: Int, at: Int, to: Int) -> Bool {
  if from <= to { from <= at < to } else { from <= at or at < to }
}

spec fn is_full_between(slots: [NameNumber], from: Int, to: Int) -> Bool {
  every at in 0..slots.size {
    if is_on_way(from, at, to) { slots[at] != unknown }
  }
}

// No empty slot stops a probe for this key before it gets to `slot`.
spec fn is_reached(hasher: Hasher, slots: [NameNumber], key: NameKey, slot: Int) -> Bool {
  0 <= slot < slots.size and is_full_between(slots, home(hasher, slots.size, key), slot)
}

// The slots have just the names that are numbered below `count`, each where a probe will reach it.
spec fn are_reachable(
  ids: [NameId?],
  count: Int,
  hasher: Hasher,
  slots: [NameNumber],
  slot_of: [Size],
) -> Bool {
  count <= ids.size
    and slot_of.size == ids.size
    and (every at in 0..slots.size {
      slots[at] == unknown or (slots[at] < count and ids[slots[at]] is not none)
    })
    and every n in 0..count {
      if ids[n] is some(id) {
        is_reached(hasher, slots, id.key, slot_of[n]) and slots[slot_of[n]] == n
      }
    }
}

// Putting a name in the empty slot that its probe reached leaves all the others reachable.
proof fn placing(
  ids: [NameId?],
  count: Int,
  hasher: Hasher,
  slots: [NameNumber],
  slot_of: [Size],
  id: NameId,
  number: NameNumber,
  slot: Size,
) {
  require are_reachable(ids, count, hasher, slots, slot_of), 0 < number <= count, ids[0] is none
  require is_reached(hasher, slots, id.key, slot), slots[slot] == unknown
  claim are_reachable(
    put(ids, number, some(id)),
    max(count, number + 1),
    hasher,
    slots.with_item_at(slot, number),
    put(slot_of, number, slot),
  )
}
